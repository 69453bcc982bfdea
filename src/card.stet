// A question as the page gets it, with names in place of user ids.
import ../share/details { Details }
import ../share/hours { Hours }
import ../share/status { Status }
import ./access { Action, Viewer }
import ./account
import ./question { Question, Stamp }
import ./state { Shelf, State }

pub data Event { by: Text, at: Moment }
pub data Verdict { event: Event, choice: Int, remark: Text }

pub data Card {
  key id: Text,
  shop_id: Text,
  shop_name: Text,
  number: Int,
  details: Details,
  status: Status,
  rework: Hours,
  asked: Event,
  edited: Event?,
  withdrawn: Event?,
  built: Event?,
  answer: Verdict?,
  finished: Event?,
  comment_count: Int,
  photo_count: Int,
  allowed: List<Action>,  // what this person's role lets them do, if the status does too
}

pub fn Card.new(db: State, viewer: Viewer, id: Str, saved: Question, now: Moment) -> Card {
  Card {
    id,
    shop_id: viewer.shop_id(),
    shop_name: viewer.shop.name,
    number: saved.number,
    details: saved.details,
    status: status_of(saved, now),
    rework: saved.rework(),
    asked: event(db, saved.asked),
    edited: saved.edited.map(stamp => event(db, stamp)),
    withdrawn: saved.withdrawn.map(stamp => event(db, stamp)),
    built: saved.built.map(stamp => event(db, stamp)),
    answer: saved.answer.map(given => {
      Verdict { event: event(db, given.stamp), choice: given.choice, remark: given.remark }
    }),
    finished: saved.finished.map(stamp => event(db, stamp)),
    comment_count: db.comments.count_under(id),
    photo_count: db.photos.count_under(id),
    allowed: viewer.allowed(saved),
  }
}

pub fn on_shelf(db: State, viewer: Viewer, shelf: Shelf, now: Moment) -> List<Card> {
  access.questions(db, viewer, shelf).map(((id, saved)) => Card(db, viewer, id, saved, now))
}

pub fn event(db: State, stamp: Stamp) -> Event {
  Event { by: account.name_of(db, stamp.by), at: stamp.at }
}

fn status_of(saved: Question, now: Moment) -> Status {
  if saved.withdrawn is not none { return :withdrawn }
  if saved.is_undecided() {
    return if now < saved.details.deadline { :waiting } else { :overdue }
  }

  if saved.answer is none { return :built }
  if not saved.has_work() { return :confirmed }
  work_status(is_rework: saved.has_rework(), is_finished: saved.finished is not none)
}

table work_status(is_rework: Bool, is_finished: Bool) -> Status {
  false | false => :to_build
  false | true  => :finished
  true  | false => :to_redo
  true  | true  => :redone
}
