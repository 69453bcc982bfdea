// Putting off a store's night, which gives the designers until the crew is back. It's one change,
// so it goes by the questions as they stand, and they all move or none does.
import calls
import server/backend { Tx, User }
import ./access
import ./state { State }
import ./upkeep { save_edit }

const longest_absence = 336h  // 14 days

// These are questions' numbers, from the oldest on. Those that are `held` would have moved, but
// have an open send-back.
pub data Report { moved: List<Int> = [], held: List<Int> = [] }

export mutation put_off(
  user: User,
  edit db: State,
  edit tx: Tx,
  shop_id: Text,
  until: Moment,
) -> Report {
  viewer = access.shop(db, user, shop_id)
  viewer.permit(:put_off)
  if until <= tx.now {
    fail calls.invalid("Choose a time that's still to come.", field: "until")
  }

  if until > tx.now + longest_absence {
    fail calls.invalid("Choose a time at most 14 days from now.", field: "until")
  }

  var report = Report {}
  for (id, saved) in access.questions(db, viewer, :open) {
    if saved.put_off(until) is some(moved) {
      save_edit(edit db, edit tx, viewer, id, saved, moved)
      report.moved.push(saved.number)
    } else if saved.falls_due_before(until) {
      report.held.push(saved.number)
    }
  }

  report
}
