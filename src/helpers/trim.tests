// The scene that the tests of sending back share. It begins on Monday at 15:00, with Fay's
// question.
import server/scenarios { TestClient, wait }
import ../../share/details { Details }
import ../main { play }
import ./cast { Team, high_street }
import ./samples { which_trim }
import ./times { tonight, wait_until }

pub const monday_at_three = tonight - 7h

// The usual team, with a second fitter and a second designer, and the question's id.
pub data Trim { team: Team, fin: TestClient, dirk: TestClient, id: Text }

pub fn play_trim(scene: fn(Trim), details: Details = which_trim()) {
  play(() => {
    team = high_street()
    (fin, dirk) = (team.hire("fin", :fitter), team.hire("dirk", :designer))
    wait_until(monday_at_three)
    id = team.ask(details)
    wait(10s)  // for its mail to go
    scene(Trim { team, fin, dirk, id })
  })
}
