// Putting off a store's night, which gives the designers until the crew is back. It's one change,
// so it goes by the questions as they stand, and they all move or none does.
import calls
import server/backend { Tx, User }
import ../share/roles
import ./access { Viewer }
import ./history { save_step }
import ./night_proofs { is_held, is_kept, is_kept_or_edited, is_moved_or_kept, moves }
import ./question { Question }
import ./question_rules { Actor }
import ./shelf_proofs { question_at, questions_at }
import ./state { State, stamp }

const longest_absence = 336h  // 14 days

// These are questions' numbers, from the oldest on. Those that are `held` would have moved, but
// have an open send-back.
pub data Report { moved: List<Int> = [], held: List<Int> = [] }

export mutation put_off(
  user: User,
  edit db: State,
  edit tx: Tx,
  shop_id: Text,
  until: Moment,
) -> Report {
  spec now = (old tx).now
  claim succeeds
    == (access.works_at(old db, user, shop_id)
      and roles.with_rank(user.role) is :foreman
      and now < until <= now + 14 * 24h)

  // This is about every question, at every store.
  claim if succeeds {
    every id: Text {
      is_moved_or_kept(old db, db, shop_id, id, until, stamp(old tx))
    }
  }

  // The proof of `State.rules` rests on this.
  spec actor = Actor { stamp: stamp(old tx), role: :foreman }
  claim if succeeds {
    every id: Text { is_kept_or_edited(old db, db, shop_id, id, actor) }
  }

  // The foreman is told exactly the questions that moved.
  spec all = questions_at(old db, shop_id)
  claim if succeeds {
    result.moved == all.filter(row => moves(row.1, until)).map(row => row.1.number)
      and result.held == all.filter(row => is_held(row.1, until)).map(row => row.1.number)
  }

  viewer = access.shop(db, user, shop_id)
  viewer.permit(:put_off)
  if until <= tx.now {
    fail calls.invalid("Choose a time that's still to come.", field: "until")
  }

  if until > tx.now + longest_absence {
    fail calls.invalid("Choose a time at most 14 days from now.", field: "until")
  }

  var report = Report {}
  on_desk = access.questions(db, viewer, :desk)
  proof shelf_proofs.a_shelf_has_each_once(db, shop_id, :desk)
  proof night_proofs.the_desk_shelf_is_enough(all, until)
  for done, (id, saved) in on_desk {
    invariant stamp(tx) == stamp(old tx)
    invariant every other: Text {
      if any i in 0..done { on_desk[i].0 == other } {
        is_moved_or_kept(old db, db, shop_id, other, until, stamp(tx))
      } else {
        is_kept(old db, db, other)
      }
    }

    invariant report.moved
      == on_desk[..done].filter(row => moves(row.1, until)).map(row => row.1.number)
    invariant report.held
      == on_desk[..done].filter(row => is_held(row.1, until)).map(row => row.1.number)

    spec before = db
    prove is_kept(old db, db, id)
    prove identical(question_at(old db, shop_id, id), some(saved))
    has_moved = move(edit db, edit tx, viewer, id, saved, until)
    proof night_proofs.one_more_question(old db, before, db, shop_id, id, until, stamp(tx))
    if has_moved {
      report.moved.push(saved.number)
    } else if saved.falls_due_before(until) {
      report.held.push(saved.number)
    }
  }

  prove every id: Text { is_kept_or_edited(old db, db, shop_id, id, actor) } by {
    night_proofs.a_move_is_an_edit(old db, db, shop_id, id, until, actor)
  }

  report
}

// Returns whether the question moved.
fn move(
  edit db: State,
  edit tx: Tx,
  viewer: Viewer,
  id: Text,
  saved: Question,
  until: Moment,
) -> Bool {
  proved require identical(question_at(db, viewer.shop_id(), id), some(saved))
  claim result == moves(saved, until)
  claim is_moved_or_kept(old db, db, viewer.shop_id(), id, until, stamp(old tx))
  claim every other: Text { other == id or is_kept(old db, db, other) }
  claim stamp(tx) == stamp(old tx)

  moved = saved.put_off(until) else return false
  save_step(edit db, edit tx, viewer, id, saved, moved)
  prove moved.details.fallback_text() == saved.details.fallback_text()
  prove identical(question_at(db, viewer.shop_id(), id), some(moved))
  true
}
