// What putting off a night has to do, and the lemmas that prove it. This doesn't call
// `Question.put_off`, so a slip there can't change it too.
import server/private_rows { Private }
import ../share/details { Details }
import ./changes { Change, Changes }
import ./question { Question, Stamp }
import ./question_rules { Actor, changes_properly, has_open_send_back }
import ./shelf_proofs { belongs_on, question_at }
import ./state { HistoryStep, State }
import ./state_rules { step_between }

pub spec fn is_due_before(saved: Question, until: Moment) -> Bool {
  saved.answer is none
    and saved.built is none
    and saved.withdrawn is none
    and saved.details.deadline < until
}

pub spec fn moves(saved: Question, until: Moment) -> Bool {
  is_due_before(saved, until) and not has_open_send_back(saved)
}

pub spec fn is_held(saved: Question, until: Moment) -> Bool {
  is_due_before(saved, until) and has_open_send_back(saved)
}

// Whether a question and its history are as they were.
pub spec fn is_kept(before: State, after: State, id: Text) -> Bool {
  opaque
  identical(after.questions.row(id), before.questions.row(id))
    and after.history.count_in(:under(id)) == before.history.count_in(:under(id))
    and every position: Int {
      identical(after.history.row((id, position)), before.history.row((id, position)))
    }
}

// Whether a question moved if it had to, by one edit of its deadline alone, and was otherwise kept.
pub spec fn is_moved_or_kept(
  before: State,
  after: State,
  shop_id: Text,
  id: Text,
  until: Moment,
  stamp: Stamp,
) -> Bool {
  opaque
  was = question_at(before, shop_id, id) else return is_kept(before, after, id)
  if not moves(was, until) { return is_kept(before, after, id) }

  new = question_at(after, shop_id, id) else return false
  changes = Changes { deadline: Change { was: was.details.deadline, became: until } }
  new.details == Details { ..was.details, deadline: until }
    and new.edit_count == was.edit_count + 1
    and new == Question { ..was, details: new.details, edit_count: new.edit_count }
    and adds_to_history(before, after, id, Private(shop_id, HistoryStep { stamp, changes }))
}

spec fn adds_to_history(
  before: State,
  after: State,
  id: Text,
  entry: Private<HistoryStep>,
) -> Bool {
  next = before.history.count_in(:under(id))
  0 <= next <= Int.max_value() and every position: Int {
    (was, new) = (before.history.row((id, position)), after.history.row((id, position)))
    if position == next { was is none and new == entry } else { identical(new, was) }
  }
}

// Dealing with one more question leaves the others as they were, dealt with or not.
pub proof fn one_more_question(
  start: State,
  before: State,
  after: State,
  shop_id: Text,
  id: Text,
  until: Moment,
  stamp: Stamp,
) {
  require is_kept(start, before, id), is_moved_or_kept(before, after, shop_id, id, until, stamp)
  require every other: Text { other == id or is_kept(before, after, other) }
  claim is_moved_or_kept(start, after, shop_id, id, until, stamp)
  claim every other: Text {
    if other != id and is_kept(start, before, other) { is_kept(start, after, other) }
  }

  claim every other: Text {
    if other != id and is_moved_or_kept(start, before, shop_id, other, until, stamp) {
      is_moved_or_kept(start, after, shop_id, other, until, stamp)
    }
  }
}

// What `is_moved_or_kept` comes to, in the terms that `State.rules` uses.
pub spec fn is_kept_or_edited(
  before: State,
  after: State,
  shop_id: Text,
  id: Text,
  actor: Actor,
) -> Bool {
  is_kept(before, after, id)
    or (question_at(before, shop_id, id) is some(was)
      and question_at(after, shop_id, id) is some(new)
      and (if changes_properly(was, new, actor) returns is_proper { is_proper })
      and step_between(before.questions.row(id), after.questions.row(id), actor) is some(entry)
      and adds_to_history(before, after, id, entry))
}

pub proof fn a_move_is_an_edit(
  before: State,
  after: State,
  shop_id: Text,
  id: Text,
  until: Moment,
  actor: Actor,
) {
  require actor.role is :foreman, actor.stamp.at < until
  require is_moved_or_kept(before, after, shop_id, id, until, actor.stamp)
  claim is_kept_or_edited(before, after, shop_id, id, actor)
}

// This is why a night only needs the one shelf.
pub proof fn the_desk_shelf_is_enough(all: [(Text, Question)], until: Moment) {
  spec on_desk = all.filter(row => belongs_on(:desk, row.1))
  claim identical(
    on_desk.filter(row => moves(row.1, until)),
    all.filter(row => moves(row.1, until)),
  )
  claim identical(
    on_desk.filter(row => is_held(row.1, until)),
    all.filter(row => is_held(row.1, until)),
  )

  if all.size > 0 { the_desk_shelf_is_enough(all[..all.size - 1], until) }
}
