// The edits and messages in a question's history. Its other steps happen only once, and are on its
// card.
import server/backend { Tx, User }
import server/private_rows { Private }
import ./access { Viewer }
import ./card { Event, event }
import ./changes { Changes }
import ./news_mail { Topic, announce }
import ./question { Question }
import ./state { HistoryStep, Message, State }

// One with no message is an edit. Its `changes` are empty only if it's from before they were kept.
pub data Entry { event: Event, changes: Changes, message: Message?, is_after_go_ahead: Bool }

// The oldest comes first.
export query entries(user: User, db: State, id: Text) -> List<Entry> {
  claim succeeds == (access.open_to(db, user, id, :read) is not none)
  claim if succeeds {
    every position: Int {
      if access.step_at(db, id, position) is some(saved) {
        any entry in result {
          entry.event.at == saved.stamp.at
            and entry.changes == saved.changes
            and entry.message == saved.message
            and entry.is_after_go_ahead == saved.is_after_go_ahead
        }
      }
    }
  }

  access.history(db, user, id).map(it => {
    HistoryStep { stamp, changes, message, is_after_go_ahead } = it
    Entry { event: event(db, stamp), changes, message, is_after_go_ahead }
  })
}

// Saves a changed question, adds the step to its history, and mails the other shift. `State.rules`
// checks the step against `step_between`, so this mustn't use that.
pub fn save_step(
  edit db: State,
  edit tx: Tx,
  viewer: Viewer,
  id: Text,
  was: Question,
  new: Question,
  message: Message? = none,
) {
  step = HistoryStep {
    stamp: state.stamp(tx),
    changes: changes.between(was.details, new.details),
    message,
    is_after_go_ahead: was.built is not none,
  }

  key = db.next_step_key(id)
  db.questions.put(id, Private(viewer.shop_id(), new))
  db.history.insert(key, Private(viewer.shop_id(), step))
  announce(edit tx, topic_of(message), viewer.shop, id, new, position: message.map(_ => key.1))
}

table topic_of(message: Message?) -> Topic {
  none                => :edited
  some(:sent_back(_)) => :sent_back
  some(:replied(_))   => :replied
}
