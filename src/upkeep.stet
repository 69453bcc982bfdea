// How the crew keeps its list true, by editing, withdrawing and ticking off questions.
import calls { Edit }
import server/backend { Tx, User }
import server/private_rows { Private }
import ../share/details { Details }
import ./access
import ./history { save_step }
import ./refusals { explain }
import ./state { State, stamp }

export mutation revise(
  user: User,
  edit db: State,
  edit tx: Tx,
  id: Text,
  change: Edit<Details>,
) -> Details {
  (viewer, saved) = access.question(db, user, id, :revise)
  details = change.over(saved.details)
  edited = saved.with_details(details, stamp(tx)) catch why { fail explain(db, saved.details, why) }
  if edited == saved { return saved.details }

  save_step(edit db, edit tx, viewer, id, saved, edited)
  edited.details
}

export mutation withdraw(user: User, edit db: State, edit tx: Tx, id: Text, seen: Details) {
  (viewer, saved) = access.question(db, user, id, :revise)
  closed = saved.with_withdrawal(seen, stamp(tx)) catch why { fail explain(db, saved.details, why) }
  db.questions.put(id, Private(viewer.shop_id(), closed))
}

// An answer never changes, so this needn't ask what its sender saw.
export mutation finish(user: User, edit db: State, edit tx: Tx, id: Text) {
  (viewer, saved) = access.question(db, user, id, :finish)
  finished = saved.with_tick(stamp(tx)) catch why { fail explain(db, saved.details, why) }
  db.questions.put(id, Private(viewer.shop_id(), finished))
}
