// A question as the page gets it, with names in place of user ids.
import ../share/details { Details }
import ../share/hours { Hours }
import ../share/objection { Note, Objection }
import ../share/status { Status }
import ./access { Action, Viewer }
import ./account
import ./question { Question, Stamp }
import ./question_rules { has_open_send_back }
import ./shelf_proofs { shelved }
import ./state { Shelf, State }

pub data Event { by: Text, at: Moment }

// If it's the designer's own option, it has no `choice`, and `accepted` says who accepted it.
pub data Verdict { event: Event, choice: Int?, text: Text, remark: Text, accepted: Event? }

pub data Replied { event: Event, text: Text }
pub data SentBack { event: Event, objection: Objection, reply: Replied?, is_open: Bool }

pub data Card {
  key id: Text,
  shop_id: Text,
  shop_name: Text,
  number: Int,
  details: Details,
  status: Status,
  rework: Hours,
  asked: Event,
  withdrawn: Event?,
  built: Event?,
  reason: Text?,  // for going ahead
  answer: Verdict?,
  finished: Event?,
  send_back: SentBack?,  // the latest
  edit_count: Int,
  message_count: Int,
  comment_count: Int,
  photo_count: Int,
  allowed: List<Action>,  // what this person's role lets them do, if the status does too
}

pub fn Card.new(db: State, viewer: Viewer, id: Str, saved: Question, now: Moment) -> Card {
  claim result.shows(id, saved, now)

  Card {
    id,
    shop_id: viewer.shop_id(),
    shop_name: viewer.shop.name,
    number: saved.number,
    details: saved.details,
    status: status_of(saved, now),
    rework: saved.rework(),
    asked: event(db, saved.asked),
    withdrawn: saved.withdrawn.map(stamp => event(db, stamp)),
    built: saved.built.map(stamp => event(db, stamp)),
    reason: saved.reason,
    answer: saved.answer.map(given => {
      Verdict {
        event: event(db, given.stamp),
        choice: given.choice,
        text: given.text(saved.details),
        remark: given.remark,
        accepted: given.accepted.map(it => event(db, it.stamp)),
      }
    }),
    finished: saved.finished.map(stamp => event(db, stamp)),
    send_back: saved.send_back.map(sent => SentBack {
      event: event(db, sent.stamp),
      objection: sent.objection,
      reply: sent.reply.map(it => Replied { event: event(db, it.stamp), text: it.text }),
      is_open: saved.open_send_back() is not none,
    }),
    edit_count: saved.edit_count,
    message_count: saved.message_count,
    comment_count: db.comments.count_under(id),
    photo_count: db.photos.count_under(id),
    allowed: viewer.allowed(saved),
  }
}

// Whether a card has a question's details, status and rework, and says what was built and chosen.
// It has the latest send-back whole, beside the counts that a decision is sent with.
pub spec fn Card.shows(self, id: Str, saved: Question, now: Moment) -> Bool {
  opaque
  @id == id
    and @details == saved.details
    and describes(@status, saved, now)
    and @rework == saved.rework()
    and (@built is none) == (saved.built is none)
    and @answer?.choice == saved.answer?.choice
    and (if saved.answer?.accepted is some(own) { @answer?.text == own.option })
    and @reason == saved.reason
    and @send_back?.objection == saved.send_back?.objection
    and @send_back?.reply?.text == saved.send_back?.reply?.text
    and (@send_back?.is_open == true) == has_open_send_back(saved)
    and @edit_count == saved.edit_count
    and @message_count == saved.message_count
}

pub fn on_shelf(db: State, viewer: Viewer, shelf: Shelf, now: Moment) -> List<Card> {
  spec rows = shelved(db, viewer.shop_id(), shelf)
  claim result.size == rows.size
  claim every i in 0..rows.size { result[i].shows(rows[i].0, rows[i].1, now) }

  access.questions(db, viewer, shelf).map(((id, saved)) => Card(db, viewer, id, saved, now))
}

pub fn event(db: State, stamp: Stamp) -> Event {
  Event { by: account.name_of(db, stamp.by), at: stamp.at }
}

fn status_of(saved: Question, now: Moment) -> Status {
  claim every status: Status { (result == status) == describes(status, saved, now) }

  // The crew is never sent to take out what the designer chose, or to build the same answer twice.
  claim if result is :to_redo { saved.answer?.choice != saved.details.fallback }
  claim if saved.finished is not none { result is not :to_build | :to_redo }

  // Whatever they're told that they can do, the server lets them record.
  claim every stamp: Stamp {
    (result is :to_build | :to_redo) == (saved.with_tick(stamp) returns _)
  }

  claim every by: Text, reason: Note {
    (result is :overdue)
      == (saved.with_go_ahead(saved.terms(), reason, Stamp { by, at: now }) returns _)
  }

  if saved.withdrawn is not none { return :withdrawn }
  if saved.is_undecided() {
    return if now < saved.details.deadline { :waiting } else { :overdue }
  }

  if saved.answer is none { return :built }
  if not saved.has_work() { return :confirmed }
  work_status(is_rework: saved.has_rework(), is_finished: saved.finished is not none)
}

// What each status means. This only reads fields, so a slip in `has_work` can't change it too.
spec fn describes(status: Status, saved: Question, now: Moment) -> Bool {
  (is_built, is_answered) = (saved.built is not none, saved.answer is not none)
  is_undecided = saved.withdrawn is none and not is_built and not is_answered
  picks_fallback = saved.answer?.choice == saved.details.fallback
  is_ticked = saved.finished is not none
  match status {
    :waiting => is_undecided and now < saved.details.deadline
    :overdue => is_undecided and now >= saved.details.deadline
    :built => is_built and not is_answered
    :to_build => is_answered and not is_built and not is_ticked
    :finished => is_answered and not is_built and is_ticked
    :confirmed => is_answered and is_built and picks_fallback
    :to_redo => is_answered and is_built and not picks_fallback and not is_ticked
    :redone => is_answered and is_built and not picks_fallback and is_ticked
    :withdrawn => saved.withdrawn is not none
  }
}

table work_status(is_rework: Bool, is_finished: Bool) -> Status {
  false | false => :to_build
  false | true  => :finished
  true  | false => :to_redo
  true  | true  => :redone
}
