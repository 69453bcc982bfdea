// A saved question, and each thing that can happen to it. access.stet says who may do them.
import server/store
import ../share/details { Details, OptionText, Remark, Terms }
import ../share/hours { Hours }
import ../share/objection { Note, Objection }
import ./changes
import ./reading { as_read }

// Who did something, by their user id, and when.
pub data Stamp { by: Text, at: Moment }

// A designer's own option, and who accepted it.
pub data Acceptance { option: OptionText, stamp: Stamp }

// It's either one of the question's options, by its id, or else the designer's own.
pub data Answer { stamp: Stamp, choice: Int?, remark: Remark = "", accepted: Acceptance? = none }
  where (choice is none) == (accepted is not none)

pub data Reply { stamp: Stamp, text: Note }

pub data SendBack {
  stamp: Stamp,
  objection: Objection,
  is_after_go_ahead: Bool,
  reply: Reply? = none,
}

// Nobody can go ahead once there's an answer, so if a question has both, the go-ahead came first.
pub data Question {
  number: Int,  // from 1 at each store
  details: Details,
  asked: Stamp,
  // from before `State.history` kept each edit, and never set now
  undetailed_edit: Stamp? = none,
  withdrawn: Stamp? = none,
  built: Stamp? = none,  // when the foreman went ahead with the fallback
  reason: Note? = none,  // and why, which they have to give if it was sent back
  answer: Answer? = none,
  finished: Stamp? = none,      // when the crew had built the answer
  send_back: SendBack? = none,  // only the latest, since `State.history` keeps them all

  // These tell whether anything has happened since someone saw it, even an edit that was undone.
  edit_count: Int = 0,     // leaves out any that an earlier release saved
  message_count: Int = 0,  // send-backs and replies
}
  where withdrawn is none or (built is none and answer is none),
    built is not none or send_back?.is_after_go_ahead != true

pub Question is store.Row { undetailed_edit as "edited" }

pub type Refusal =
  | was_withdrawn
  | was_answered(Answer)
  | was_built(Stamp)
  | was_edited
  | was_finished(Stamp)
  | was_sent_back(Stamp)
  | was_replied_to(Stamp)
  | not_an_option
  | lookalike_options
  | not_due
  | deadline_passed
  | deadline_brought_forward
  | nothing_to_build
  | awaits_reply
  | option_offered
  | deadline_not_later
  | deadline_too_far
  | deadline_after_go_ahead
  | needs_reason
  | not_sent_back
  | no_own_option
  | no_time_asked
  | too_late_to_grant

const longest_wait = 336h  // A designer may ask for up to 14 days from now.

pub fn Answer.text(self, details: Details) -> Text {
  if @choice is some(id) { return details.option_text(id) }
  @accepted?.option else panic("an answer has one or the other")
}

pub fn Question.is_undecided(self) -> Bool { @awaits_answer() and @built is none }
pub fn Question.awaits_answer(self) -> Bool { @answer is none and @withdrawn is none }

pub fn Question.terms(self) -> Terms {
  Terms {
    details: @details,
    is_built: @built is not none,
    edit_count: @edit_count,
    message_count: @message_count,
  }
}

// The send-back that the crew has yet to deal with. A reply closes it, and so does any
// decision since it was sent.
pub fn Question.open_send_back(self) -> SendBack? {
  latest = try @send_back
  is_decided_since = not @awaits_answer() or latest.is_after_go_ahead != (@built is not none)
  if is_decided_since or latest.reply is not none { none } else { latest }
}

// Whether the question awaits an answer, and nothing has happened to it since someone saw it.
pub spec fn Question.stands_as(self, seen: Terms) -> Bool {
  @answer is none
    and @withdrawn is none
    and seen.details == @details
    and seen.is_built == (@built is not none)
    and seen.edit_count == @edit_count
    and seen.message_count == @message_count
}

pub fn Question.has_rework(self) -> Bool {
  @built is not none and @answer is some(given) and given.choice != @details.fallback
}

// Whether the answer asks for something other than a fallback that's already there.
pub fn Question.has_work(self) -> Bool { @has_rework() or (@answer is not none and @built is none) }

pub fn Question.rework(self) -> Hours {
  claim if @built is none or @answer is none { result == 0 }
  claim if @built is not none and @answer is some(given) {
    if given.choice == @details.fallback { result == 0 } else { result == @details.undo_hours }
  }

  if @has_rework() { @details.undo_hours } else { 0 }
}

// Whether two of the options read the same, so that picking one over the other would count as
// rework for nothing. This isn't part of Details' type, which has to go on reading saved questions.
pub fn has_lookalikes(details: Details) -> Bool {
  Set.of(details.options.map(option => as_read(option.text))).size < details.options.size
}

pub fn reads_like_an_option(details: Details, text: Str) -> Bool {
  details.options.any(option => as_read(option.text) == as_read(text))
}

pub fn ask(number: Int, details: Details, stamp: Stamp) -> Question {
  claim succeeds == (stamp.at < details.deadline and not has_lookalikes(details))
  claim if succeeds { result == Question { number, details, asked: stamp } }

  if details.deadline <= stamp.at { fail Refusal.deadline_passed }
  if has_lookalikes(details) { fail Refusal.lookalike_options }
  Question { number, details, asked: stamp }
}

pub fn Question.with_answer(self, seen: Terms, given: Answer) -> Question {
  claim succeeds
    == (@stands_as(seen) and any option in @details.options { option.id == given.choice })
  claim if succeeds { result == Question { ..self, answer: given } }

  // A designer who was shown that nothing was built never causes rework, and any other causes no
  // more than they were shown.
  claim if succeeds and not seen.is_built { result.rework() == 0 }
  claim if succeeds { result.rework() <= seen.details.undo_hours }

  @check_stands_as(seen)
  if not (given.choice is some(id) and @details.has_option(id)) { fail Refusal.not_an_option }
  Question { ..self, answer: given }
}

pub fn Question.with_go_ahead(self, seen: Terms, reason: Note?, stamp: Stamp) -> Question {
  claim succeeds
    == (@stands_as(seen)
      and @built is none
      and stamp.at >= @details.deadline
      and (reason is not none or @open_send_back() is none))
  claim if succeeds { result == Question { ..self, built: stamp, reason } }

  // Going ahead never turns an answer that came in time into rework.
  claim if succeeds { result.rework() == 0 }

  @check_undecided()
  @check_stands_as(seen)
  if stamp.at < @details.deadline { fail Refusal.not_due }
  if reason is none and @open_send_back() is not none { fail Refusal.needs_reason }
  Question { ..self, built: stamp, reason }
}

pub fn Question.with_send_back(self, seen: Terms, objection: Objection, stamp: Stamp) -> Question {
  claim succeeds
    == (@stands_as(seen)
      and @open_send_back() is none
      and not (objection.option is some(own) and reads_like_an_option(@details, own))
      and if objection.deadline is some(wanted) {
        @built is none and wanted > @details.deadline and stamp.at < wanted <= stamp.at + 14 * 24h
      })

  claim if succeeds {
    result == Question {
      ..self,
      send_back: SendBack { stamp, objection, is_after_go_ahead: seen.is_built },
      message_count: @message_count + 1,
    }
  }

  @check_stands_as(seen)
  if @open_send_back() is not none { fail Refusal.awaits_reply }
  if objection.option is some(own) and reads_like_an_option(@details, own) {
    fail Refusal.option_offered
  }

  if objection.deadline is some(wanted) {
    if @built is not none { fail Refusal.deadline_after_go_ahead }
    if wanted <= @details.deadline { fail Refusal.deadline_not_later }
    if wanted <= stamp.at { fail Refusal.deadline_passed }
    if wanted > stamp.at + longest_wait { fail Refusal.deadline_too_far }
  }

  send_back = SendBack { stamp, objection, is_after_go_ahead: @built is not none }
  Question { ..self, send_back, message_count: @message_count + 1 }
}

// The answer is the designer's, as of when they sent it back, with their note as its remark.
pub fn Question.with_acceptance(self, seen: Terms, stamp: Stamp) -> Question {
  claim succeeds == (@stands_as(seen) and @open_send_back()?.objection.option is not none)
  claim if succeeds and @send_back is some(sent) and sent.objection.option is some(option) {
    result == Question {
      ..self,
      answer: Answer {
        stamp: sent.stamp,
        choice: none,
        remark: sent.objection.note,
        accepted: Acceptance { option, stamp },
      },
    }
  }

  // It causes rework only if the designer and whoever accepts both knew that the fallback was
  // built.
  claim if succeeds and result.rework() > 0 {
    seen.is_built and @send_back?.is_after_go_ahead == true
  }

  @check_stands_as(seen)
  sent = @open_send_back() else fail Refusal.not_sent_back
  option = sent.objection.option else fail Refusal.no_own_option
  accepted = Acceptance { option, stamp }
  Question {
    ..self,
    answer: Answer { stamp: sent.stamp, choice: none, remark: sent.objection.note, accepted },
  }
}

// Granting the time is an edit of the deadline alone.
pub fn Question.with_reply(self, seen: Terms, reply: Reply, grants_time: Bool) -> Question {
  spec wanted = @open_send_back()?.objection.deadline
  claim succeeds
    == (@stands_as(seen)
      and @open_send_back() is not none
      and (not grants_time or (wanted is some(time) and time > reply.stamp.at)))
  claim if succeeds and @send_back is some(sent) {
    result == Question {
      ..self,
      send_back: SendBack { ..sent, reply },
      message_count: @message_count + 1,
      details: if grants_time and wanted is some(deadline) {
        Details { ..@details, deadline }
      } else {
        @details
      },
      edit_count: if grants_time { @edit_count + 1 } else { @edit_count },
    }
  }

  @check_stands_as(seen)
  sent = @open_send_back() else fail Refusal.not_sent_back
  replied = Question {
    ..self,
    send_back: SendBack { ..sent, reply },
    message_count: @message_count + 1,
  }

  if not grants_time { return replied }

  deadline = sent.objection.deadline else fail Refusal.no_time_asked
  if deadline <= reply.stamp.at { fail Refusal.too_late_to_grant }
  if @built is not none or deadline <= @details.deadline {
    panic("only a later time is asked for, and nothing changes while a send-back is open")
  }

  Question { ..replied, details: Details { ..@details, deadline }, edit_count: @edit_count + 1 }
}

// An edit has to leave the deadline in the future, or the crew could swap an overdue question's
// fallback and build it at once. There's no shortest notice.
pub fn Question.with_details(self, details: Details, stamp: Stamp) -> Question {
  spec changes_nothing = changes.between(@details, details).is_empty()
  claim succeeds
    == (@answer is none
      and @withdrawn is none
      and @built is none
      and @open_send_back() is none
      and (changes_nothing
        or (details.deadline >= @details.deadline
          and details.deadline > stamp.at
          and not has_lookalikes(details))))
  claim if succeeds and not changes_nothing {
    result == Question { ..self, details, edit_count: @edit_count + 1 }
  }

  // Saving a form that wasn't changed doesn't count as an edit.
  claim if succeeds and (details == @details or changes_nothing) { result == self }

  @check_undecided()
  if @open_send_back() is not none { fail Refusal.awaits_reply }
  if changes.between(@details, details).is_empty() { return self }
  if details.deadline < @details.deadline { fail Refusal.deadline_brought_forward }
  if details.deadline <= stamp.at { fail Refusal.deadline_passed }
  if has_lookalikes(details) { fail Refusal.lookalike_options }
  Question { ..self, details, edit_count: @edit_count + 1 }
}

pub fn Question.falls_due_before(self, until: Moment) -> Bool {
  @is_undecided() and @details.deadline < until
}

// The question with its deadline put back, or none if it stays as it is. Like any edit, this waits
// for an open send-back to be closed. It leaves the options alone, so it doesn't judge them again.
pub fn Question.put_off(self, until: Moment) -> Question? {
  if not @falls_due_before(until) or @open_send_back() is not none { return none }
  Question { ..self, details: Details { ..@details, deadline: until }, edit_count: @edit_count + 1 }
}

pub fn Question.with_withdrawal(self, seen: Details, stamp: Stamp) -> Question {
  claim succeeds == (@answer is none and @withdrawn is none and @built is none and seen == @details)
  claim if succeeds { result == Question { ..self, withdrawn: stamp } }

  @check_undecided()
  if seen != @details { fail Refusal.was_edited }
  Question { ..self, withdrawn: stamp }
}

pub fn Question.with_tick(self, stamp: Stamp) -> Question {
  claim succeeds
    == (@finished is none
      and @answer is some(given)
      and (@built is none or given.choice != @details.fallback))
  claim if succeeds { result == Question { ..self, finished: stamp } }

  // Doing the rework doesn't take it out of the total.
  claim if succeeds { result.rework() == @rework() }

  if @finished is some(earlier) { fail Refusal.was_finished(earlier) }
  if not @has_work() { fail Refusal.nothing_to_build }
  Question { ..self, finished: stamp }
}

// Nobody can build a new fallback in the moment that they write it, or act on what it replaced.
pub proof fn an_edit_is_never_decided_unseen(
  was: Question,
  details: Details,
  stamp: Stamp,
  later: Answer,
  reason: Note?,
) {
  claim if was.with_details(details, stamp) returns edited and edited != was {
    not (edited.with_go_ahead(edited.terms(), reason, stamp) returns _)
      and not (edited.with_go_ahead(was.terms(), reason, later.stamp) returns _)
      and not (edited.with_answer(was.terms(), later) returns _)
  }
}

// A send-back stops a go-ahead from before it, but never one by a foreman who has seen it and gives
// a reason. Nor does it move the deadline.
pub proof fn a_send_back_is_seen_but_is_no_veto(
  was: Question,
  seen: Terms,
  objection: Objection,
  stamp: Stamp,
  reason: Note,
  later: Stamp,
) {
  claim if was.with_send_back(seen, objection, stamp) returns sent {
    sent.details == was.details
      and not (sent.with_go_ahead(seen, reason, later) returns _)
      and not (sent.with_go_ahead(sent.terms(), none, later) returns _)
      and (sent.with_go_ahead(sent.terms(), reason, later) returns _)
        == (was.built is none and later.at >= was.details.deadline)
  }
}

// The designers really get the time, a retry does nothing more, and nobody acts on the old
// deadline.
pub proof fn a_question_that_is_put_off_waits(
  was: Question,
  until: Moment,
  seen: Terms,
  reason: Note?,
  later: Answer,
) {
  claim if was.put_off(until) is some(moved) {
    moved.details.deadline > was.details.deadline
      and moved.put_off(until) is none
      and not (later.stamp.at < until and moved.with_go_ahead(seen, reason, later.stamp) returns _)
      and not (moved.with_go_ahead(was.terms(), reason, later.stamp) returns _)
      and not (moved.with_answer(was.terms(), later) returns _)
  }
}

fn Question.check_awaits_answer(self) {
  if @withdrawn is not none { fail Refusal.was_withdrawn }
  if @answer is some(given) { fail Refusal.was_answered(given) }
}

fn Question.check_stands_as(self, seen: Terms) {
  @check_awaits_answer()
  if @built is some(stamp) and not seen.is_built { fail Refusal.was_built(stamp) }
  if seen.message_count != @message_count and @send_back is some(latest) {
    if latest.reply is some(reply) { fail Refusal.was_replied_to(reply.stamp) }
    fail Refusal.was_sent_back(latest.stamp)
  }

  if seen != @terms() { fail Refusal.was_edited }
}

fn Question.check_undecided(self) {
  @check_awaits_answer()
  if @built is some(stamp) { fail Refusal.was_built(stamp) }
}
