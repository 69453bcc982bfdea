// A designer's sending a question back, and the crew's turn after it. Like the decisions, each is
// checked against what its sender saw.
import server/backend { Tx, User }
import server/private_rows { Private }
import ../share/details { Terms }
import ../share/objection { Note, Objection }
import ./access
import ./history { save_step }
import ./news_mail { announce }
import ./question { Reply }
import ./refusals { explain }
import ./state { State, stamp }

export mutation send(
  user: User,
  edit db: State,
  edit tx: Tx,
  id: Text,
  seen: Terms,
  objection: Objection,
) {
  (viewer, saved) = access.question(db, user, id, :send_back)
  sent = saved.with_send_back(seen, objection, stamp(tx)) catch why {
    fail explain(db, saved.details, why)
  }

  save_step(edit db, edit tx, viewer, id, saved, sent, message: :sent_back(objection))
}

export mutation reply(
  user: User,
  edit db: State,
  edit tx: Tx,
  id: Text,
  seen: Terms,
  text: Note,
  grants_time: Bool,
) {
  (viewer, saved) = access.question(db, user, id, :respond)
  replied = saved.with_reply(seen, Reply { stamp: stamp(tx), text }, grants_time) catch why {
    fail explain(db, saved.details, why)
  }

  save_step(edit db, edit tx, viewer, id, saved, replied, message: :replied(text))
}

export mutation accept(user: User, edit db: State, edit tx: Tx, id: Text, seen: Terms) {
  (viewer, saved) = access.question(db, user, id, :respond)
  answered = saved.with_acceptance(seen, stamp(tx)) catch why {
    fail explain(db, saved.details, why)
  }

  db.questions.put(id, Private(viewer.shop_id(), answered))
  announce(edit tx, :accepted, viewer.shop, id, answered)
  announce(edit tx, :answered, viewer.shop, id, answered)
}
