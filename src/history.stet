// The edits in a question's history. Its other steps happen only once, and are on its card.
import server/backend { User }
import ./access
import ./card { Event, event }
import ./changes { Changes }
import ./state { State }

// `changes` is empty only for an edit that was saved before the history kept them.
pub data Entry { event: Event, changes: Changes }

// The oldest comes first.
export query edits(user: User, db: State, id: Text) -> List<Entry> {
  claim succeeds == (access.open_to(db, user, id, :read) is not none)
  claim if succeeds {
    every position: Int {
      if access.revision_at(db, id, position) is some(saved) {
        any entry in result {
          entry.event.at == saved.stamp.at and entry.changes == saved.changes
        }
      }
    }
  }

  access.revisions(db, user, id)
    .map(it => Entry { event: event(db, it.stamp), changes: it.changes })
}
