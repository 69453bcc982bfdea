// The scene that the tests of sending back share. It begins on Monday at 15:00, with Fay's
// question.
import test_tabs { BrowserTab }
import server/scenarios { TestClient, wait }
import ../share/details { Details, Option }
import ../share/objection { Objection }
import ./cast { Team, high_street, tonight }
import ./main { play }
import ./people { invited }

pub const oak = 1
pub const ash = 2

pub const monday_at_three = tonight - 7h
pub const tuesday_night = tonight + 24h

pub const steel = Objection { note: "Neither is fire rated", option: "Painted steel" }
pub const gap = Objection { note: "How wide is the gap?", deadline: tuesday_night }

// The usual team, with a second fitter and a second designer, and the question's id.
pub data Trim { team: Team, fin: TestClient, dirk: TestClient, id: Text }

pub fn which_trim(woods: [Str] = ["Oak", "Ash"]) -> Details {
  options = List.filled_by(woods.size, i => Option { id: i + 1, text: woods[i] })
  Details { title: "Which trim?", options, fallback: oak, deadline: tonight, undo_hours: 6 }
}

pub fn play_trim(scene: fn(Trim), details: Details = which_trim()) {
  play(() => {
    team = high_street()
    ((fin, fin_id), (dirk, dirk_id)) = (invited("fin", :fitter), invited("dirk", :designer))
    team.change_shop(setup => setup.team.extend([copy fin_id, copy dirk_id]))
    wait_until(monday_at_three)
    id = team.ask(details)
    wait(10s)  // for its mail to go
    scene(Trim { team, fin, dirk, id })
  })
}

pub fn wait_until(at: Moment) { wait(at - Clock.now()) }

// How often some words are on the screen, which includes any notice.
pub fn times_said(tab: BrowserTab, words: Str) -> Int {
  tab.screen().split_text(words).list().size - 1
}
