// What people say about a question. Unlike a send-back, a comment mails nobody and stops nothing.
import server/backend { Tx, User }
import server/private_rows { Private }
import ./access
import ./card { Event, event }
import ./state { State, stamp }

pub type CommentText = state.CommentText

pub data Comment { key id: Text, event: Event, text: Text }

export query list(user: User, db: State, id: Text) -> List<Comment> {
  access.comments(db, user, id).map(((comment_id, saved)) => {
    Comment { id: comment_id, event: event(db, saved.stamp), text: saved.text }
  })
}

export mutation add(user: User, edit db: State, edit tx: Tx, id: Text, text: CommentText) {
  (viewer, _) = access.question(db, user, id, :discuss)
  comment = state.Comment { stamp: stamp(tx), text }
  db.comments.insert((id, tx.new_id()), Private(viewer.shop_id(), comment))
}
