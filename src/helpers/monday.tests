// Two scenes that begin on Monday at 21:00, once the mail about their questions has gone.
import calls { ExportCall }
import server/scenarios { TestClient }
import ../../share/details { Details, UndoHours }
import ../main { play }
import ../nights { Report }
import ../people { id_of }
import ./cast { Team, high_street }
import ./samples { pipe_details }
import ./times { tonight, wait_until }

pub const monday_at_nine = tonight - 1h

// The usual team, and two of Fay's questions. Q1 was due at 20:00, and Q2 is due at 22:00.
pub data QuietMonday { team: Team, q1: Text, q2: Text }

fn ask_pipe_and_trim(trim_hours: UndoHours = 2) -> QuietMonday {
  team = high_street()
  (q1, q2) = (team.ask_about("Pipe", 6, tonight - 2h), team.ask_about("Trim", trim_hours, tonight))
  QuietMonday { team, q1, q2 }
}

pub fn play_quiet_monday(scene: fn(QuietMonday), trim_hours: UndoHours = 2) {
  play(() => {
    monday = ask_pipe_and_trim(trim_hours)
    wait_until(monday_at_nine)
    scene(monday)
  })
}

// The same, with a second foreman, Flo, who has asked Q3. Frank and Dana work at Quayside too.
pub data Monday {
  team: Team,
  flo: TestClient,
  quayside: Team,
  q1: Text,
  q2: Text,
  q3: Text,
  grout: Text,  // Quayside's Q1
}

pub fn play_monday(scene: fn(Monday)) {
  play(() => {
    QuietMonday { team, q1, q2 } = ask_pipe_and_trim()
    (quayside, fay_id) = (team.at_quayside(), id_of(team.manager, "fay"))
    quayside.change_shop(setup => setup.team.retain(id => id != fay_id))

    flo = team.hire("flo", :foreman)
    q3 = flo.send(team.asking(Details {
      ..pipe_details(tonight + 4h),
      title: "Safe",
      undo_hours: 40,
    }))

    grout = team.frank.send(quayside.asking(Details {
      ..pipe_details(tonight + 14h),
      title: "Grout",
      undo_hours: 3,
    }))

    wait_until(monday_at_nine)
    scene(Monday { team, flo, quayside, q1, q2, q3, grout })
  })
}

pub fn Monday.putting_off(self, until: Moment) -> ExportCall<Report> {
  Server.nights.put_off(@team.shop_id, until)
}

pub fn Monday.ids(self) -> List<Text> { [copy @q1, copy @q2, copy @q3, copy @grout] }

pub fn Monday.deadlines(self) -> List<Moment> { @ids().map(id => @team.card(id).details.deadline) }

// How many edits and messages each question's history has.
pub fn Monday.history_sizes(self) -> List<Int> { @ids().map(id => Int(@team.history(id).size)) }
