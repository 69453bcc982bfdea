// The edits and messages in a question's history. Its other steps happen only once, and are on its
// card.
import server/backend { User }
import ./access
import ./card { Event, event }
import ./changes { Changes }
import ./state { HistoryStep, Message, State }

// One with no message is an edit. Its `changes` are empty only if it's from before they were kept.
pub data Entry { event: Event, changes: Changes, message: Message?, is_after_go_ahead: Bool }

// The oldest comes first.
export query entries(user: User, db: State, id: Text) -> List<Entry> {
  claim succeeds == (access.open_to(db, user, id, :read) is not none)
  claim if succeeds {
    every position: Int {
      if access.step_at(db, id, position) is some(saved) {
        any entry in result {
          entry.event.at == saved.stamp.at
            and entry.changes == saved.changes
            and entry.message == saved.message
            and entry.is_after_go_ahead == saved.is_after_go_ahead
        }
      }
    }
  }

  access.history(db, user, id).map(it => {
    HistoryStep { stamp, changes, message, is_after_go_ahead } = it
    Entry { event: event(db, stamp), changes, message, is_after_go_ahead }
  })
}
