// A server that refused everything would keep `State.rules`. So these functions call the mutations
// themselves, and claim which requests are accepted and what's then saved. Nothing runs them.
import calls { Edit }
import server/backend { Tx, User }
import server/private_rows { Private }
import ../share/details { Details, Remark, Terms }
import ../share/objection { Note, Objection }
import ../share/roles
import ./access { Action }
import ./comments
import ./decisions
import ./question { Answer, Question, Reply, Stamp }
import ./questions { NewQuestion }
import ./send_backs
import ./state { CommentText, State }
import ./upkeep

// Each call that changes a saved question, with its arguments. Add a case for a new one.
pub type Request =
  | answer(seen: Terms, choice: Int, remark: Remark)
  | go_ahead(seen: Terms, reason: Note?)
  | send_back(seen: Terms, objection: Objection)
  | reply(seen: Terms, text: Note, grants_time: Bool)
  | accept(seen: Terms)
  | revise(change: Edit<Details>)
  | withdraw(seen: Details)
  | finish

pub fn changing(user: User, edit db: State, edit tx: Tx, id: Text, request: Request) {
  spec wanted = outcome(old db, user, id, request, state.stamp(old tx))
  claim succeeds == (wanted is not none)
  claim if wanted is some(new) and (old db).questions.row(id) is some(was) {
    db.questions.row(id) == Private(was.owner, new)
  }

  claim db.questions.differs_only_at((old db).questions, id)

  match request {
    :answer(seen, choice, remark) =>
      decisions.answer(user, edit db, edit tx, id, seen, choice, remark)
    :go_ahead(seen, reason) => decisions.go_ahead(user, edit db, edit tx, id, seen, reason)
    :send_back(seen, objection) => send_backs.send(user, edit db, edit tx, id, seen, objection)
    :reply(seen, text, grants_time) =>
      send_backs.reply(user, edit db, edit tx, id, seen, text, grants_time)
    :accept(seen) => send_backs.accept(user, edit db, edit tx, id, seen)
    :revise(change) => _ = upkeep.revise(user, edit db, edit tx, id, change)
    :withdraw(seen) => upkeep.withdraw(user, edit db, edit tx, id, seen)
    :finish => upkeep.finish(user, edit db, edit tx, id)
  }
}

// The question that a request should leave, or none if it should be refused. The claims in
// question.stet say when each of these methods succeeds, and what it returns.
spec fn outcome(db: State, user: User, id: Str, request: Request, stamp: Stamp) -> Question? {
  was = try access.open_to(db, user, id, action_of(request))
  {
    match request {
      :answer(seen, choice, remark) => was.with_answer(seen, Answer { stamp, choice, remark })
      :go_ahead(seen, reason) => was.with_go_ahead(seen, reason, stamp)
      :send_back(seen, objection) => was.with_send_back(seen, objection, stamp)
      :reply(seen, text, grants_time) => was.with_reply(seen, Reply { stamp, text }, grants_time)
      :accept(seen) => was.with_acceptance(seen, stamp)
      :revise(change) => was.with_details(change.over(was.details), stamp)
      :withdraw(seen) => was.with_withdrawal(seen, stamp)
      :finish => was.with_tick(stamp)
    }
  } catch _ {
    return none
  }
}

spec fn action_of(request: Request) -> Action {
  match request {
    :answer(_, _, _) => :answer
    :go_ahead(_, _) => :go_ahead
    :send_back(_, _) => :send_back
    :reply(_, _, _) | :accept(_) => :respond
    :revise(_) | :withdraw(_) => :revise
    :finish => :finish
  }
}

pub fn asking(user: User, edit db: State, edit tx: Tx, shop_id: Text, details: Details) -> Text {
  claim succeeds
    == (access.works_at(old db, user, shop_id)
      and roles.with_rank(user.role) is :fitter | :foreman
      and (old db).shops.row(shop_id)?.is_handed_over == false
      and (old tx).now < details.deadline
      and not question.has_lookalikes(details))
  claim if succeeds { db.questions.row(result)?.owner == shop_id }
  claim if succeeds { access.open_to(db, user, result, :read)?.details == details }

  questions.ask(user, edit db, edit tx, NewQuestion { shop_id, details })
}

pub fn commenting(user: User, edit db: State, edit tx: Tx, id: Text, text: CommentText) {
  claim succeeds == (access.open_to(old db, user, id, :read) is not none)

  comments.add(user, edit db, edit tx, id, text)
}
