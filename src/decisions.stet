// The designer's answer and the foreman's go-ahead. Changes are saved one at a time, and each of
// these checks the saved question against what its sender saw, so only the first of two can win.
import server/backend { Tx, User }
import server/private_rows { Private }
import ../share/details { Remark, Terms }
import ../share/objection { Note }
import ./access
import ./news_mail { announce }
import ./question { Answer }
import ./refusals { explain }
import ./state { State, stamp }

export mutation answer(
  user: User,
  edit db: State,
  edit tx: Tx,
  id: Text,
  seen: Terms,
  choice: Int,
  remark: Remark,
) {
  (viewer, saved) = access.question(db, user, id, :answer)
  given = Answer { stamp: stamp(tx), choice, remark }
  answered = saved.with_answer(seen, given) catch why { fail explain(db, saved.details, why) }
  db.questions.put(id, Private(viewer.shop_id(), answered))
  announce(edit tx, :answered, viewer.shop, id, answered)
}

export mutation go_ahead(
  user: User,
  edit db: State,
  edit tx: Tx,
  id: Text,
  seen: Terms,
  reason: Note?,
) {
  (viewer, saved) = access.question(db, user, id, :go_ahead)
  built = saved.with_go_ahead(seen, reason, stamp(tx)) catch why {
    fail explain(db, saved.details, why)
  }

  db.questions.put(id, Private(viewer.shop_id(), built))
  announce(edit tx, :built, viewer.shop, id, built)
}
