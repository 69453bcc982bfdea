// How a saved question may change, which `State.rules` asks after every mutation. These only
// compare fields, and don't call the functions that make the changes, so that one slip can't alter
// both.
import ../share/details { Details }
import ../share/roles { Role }
import ./changes
import ./question { Question, SendBack, Stamp, has_lookalikes, reads_like_an_option }

// Who is making a change, and when.
pub data Actor { stamp: Stamp, role: Role }

pub fn starts_properly(new: Question, actor: Actor) -> Bool {
  actor.role is :fitter | :foreman
    and actor.stamp.at < new.details.deadline
    and not has_lookalikes(new.details)
    and new == Question { number: new.number, details: new.details, asked: actor.stamp }
}

pub fn changes_properly(was: Question, new: Question, actor: Actor) -> Bool {
  keeps_the_record(was, new)
    and is_answered_properly(was, new, actor)
    and goes_ahead_properly(was, new, actor)
    and is_edited_properly(was, new, actor)
    and is_withdrawn_properly(was, new, actor)
    and is_finished_properly(was, new, actor)
    and is_sent_back_or_replied_to_properly(was, new, actor)
}

// Whatever a mutation does within these rules, only a designer's answer can change a question's
// rework, and only if the fallback had been built before. It's then the hours given at that time.
// If the answer is their own option, they had to send it after the go-ahead.
pub proof fn only_a_late_answer_causes_rework(was: Question, new: Question, actor: Actor) {
  claim if changes_properly(was, new, actor) and new.rework() != was.rework() {
    (if new.answer?.accepted is none {
      actor.role is :designer
    } else {
      was.send_back?.is_after_go_ahead == true
    })
      and was.built is not none
      and was.answer is none
      and new.answer?.choice != was.details.fallback
      and new.rework() == was.details.undo_hours
  }
}

// Within these rules, a question's history never blames the wrong person or gives the wrong time,
// and every step is stamped. An edit's stamp is in `State.history`, which has rules of its own.
pub proof fn the_history_is_true(was: Question, new: Question, actor: Actor) {
  claim if changes_properly(was, new, actor) {
    every stamp: Stamp {
      if has_stamp(new, stamp) { has_stamp(was, stamp) or stamp == actor.stamp }
    }
  }

  spec only_edited = Question { ..was, details: new.details, edit_count: new.edit_count }
  claim if changes_properly(was, new, actor) and new != only_edited { has_stamp(new, actor.stamp) }
}

// Within these rules, the crew is never told to build something that no designer chose, or that one
// chose for a question which has since changed or been built.
pub proof fn an_own_option_is_taken_as_it_was_sent(was: Question, new: Question, actor: Actor) {
  spec is_step = changes_properly(was, new, actor)
  spec is_as_it_stood = new.details == was.details and new.built == was.built

  // A send-back only opens as its designer sends it, and whatever happens next closes it.
  claim if is_step and has_open_send_back(new) and new != was {
    not has_open_send_back(was)
      and actor.role is :designer
      and new.send_back?.stamp == actor.stamp
      and is_as_it_stood
  }

  claim if is_step
      and was.answer is none
      and new.answer is some(given)
      and not new.details.options.any(it => it.id == given.choice) {
    has_open_send_back(was)
      and (actor.role is :foreman or actor.stamp.by == was.asked.by)
      and was.send_back?.objection.option is some(option)
      and given.accepted?.option == option
      and given.stamp == was.send_back?.stamp
      and is_as_it_stood
  }
}

// Within these rules, terms that are out of date never come true again. So whoever's terms match
// has seen the question's latest edit, send-back and reply.
pub proof fn the_counts_miss_nothing(was: Question, new: Question, actor: Actor) {
  claim if changes_properly(was, new, actor) {
    new.edit_count == was.edit_count + (if new.details == was.details { 0 } else { 1 })
      and new.message_count
        == was.message_count + (if new.send_back == was.send_back { 0 } else { 1 })
  }
}

// These rules and the mutations agree on when a send-back is open. `Card.shows` says that the page
// does too.
pub proof fn open_means_one_thing(saved: Question) {
  claim has_open_send_back(saved) == (saved.open_send_back() is not none)
}

spec fn has_stamp(saved: Question, stamp: Stamp) -> Bool {
  saved.asked == stamp
    or saved.undetailed_edit == stamp
    or saved.withdrawn == stamp
    or saved.built == stamp
    or saved.answer?.stamp == stamp
    or saved.answer?.accepted?.stamp == stamp
    or saved.finished == stamp
    or saved.send_back?.stamp == stamp
    or saved.send_back?.reply?.stamp == stamp
}

fn keeps_the_record(was: Question, new: Question) -> Bool {
  new.number == was.number
    and new.asked == was.asked
    and new.undetailed_edit == was.undetailed_edit
    and (was.withdrawn is none or new == was)
    and (was.built is none or new.built == was.built)
    and (was.answer is none or new.answer == was.answer)
    and (was.finished is none or new.finished == was.finished)
}

fn is_answered_properly(was: Question, new: Question, actor: Actor) -> Bool {
  if new.answer == was.answer { return true }
  given = new.answer else return false
  if given.accepted is not none { return is_accepted_properly(was, new, actor) }
  actor.role is :designer
    and given.stamp == actor.stamp
    and new.details.options.any(option => option.id == given.choice)
}

fn is_accepted_properly(was: Question, new: Question, actor: Actor) -> Bool {
  is_asker_or_foreman(was, actor)
    and has_open_send_back(was)
    and was.send_back is some(sent)
    and new.answer is some(given)
    and given.accepted?.option == sent.objection.option
    and given.accepted?.stamp == actor.stamp
    and given.stamp == sent.stamp
    and given.remark == sent.objection.note
    and new == Question { ..was, answer: given }
}

fn goes_ahead_properly(was: Question, new: Question, actor: Actor) -> Bool {
  if new.built == was.built { return new.reason == was.reason }
  actor.role is :foreman
    and new.built == actor.stamp
    and actor.stamp.at >= was.details.deadline
    and (new.reason is not none or not has_open_send_back(was))
    and new.answer is none
}

fn is_edited_properly(was: Question, new: Question, actor: Actor) -> Bool {
  if new.details == was.details { return new.edit_count == was.edit_count }
  may_revise(new, actor)
    and new.edit_count == was.edit_count + 1
    and not changes.between(was.details, new.details).is_empty()
    and new.details.deadline >= was.details.deadline
    and new.details.deadline > actor.stamp.at
    and if has_open_send_back(was) {
      grants_the_time(was, new)
    } else {
      not has_lookalikes(new.details) or foreman_moves_only_the_deadline(was, new, actor)
    }
}

// An earlier release may have saved two options that read the same, which mustn't hold up a night.
fn foreman_moves_only_the_deadline(was: Question, new: Question, actor: Actor) -> Bool {
  actor.role is :foreman
    and new.details == Details { ..was.details, deadline: new.details.deadline }
}

fn grants_the_time(was: Question, new: Question) -> Bool {
  new.send_back?.reply is not none
    and was.send_back?.objection.deadline is some(deadline)
    and new.details == Details { ..was.details, deadline }
}

fn is_withdrawn_properly(was: Question, new: Question, actor: Actor) -> Bool {
  if new.withdrawn == was.withdrawn { return true }
  may_revise(new, actor) and new.withdrawn == actor.stamp
}

fn may_revise(new: Question, actor: Actor) -> Bool {
  is_asker_or_foreman(new, actor) and new.answer is none and new.built is none
}

fn is_asker_or_foreman(saved: Question, actor: Actor) -> Bool {
  actor.role is :foreman or (actor.role is :fitter and saved.asked.by == actor.stamp.by)
}

// An answer that confirms a fallback which is already built leaves nothing to tick off.
fn is_finished_properly(was: Question, new: Question, actor: Actor) -> Bool {
  if new.finished == was.finished { return true }
  actor.role is :fitter | :foreman
    and new.finished == actor.stamp
    and was.answer is some(given)
    and (was.built is none or given.choice != was.details.fallback)
}

// The rules' own test of what `Question.open_send_back` finds.
pub fn has_open_send_back(saved: Question) -> Bool {
  saved.send_back is some(sent)
    and sent.reply is none
    and saved.answer is none
    and saved.withdrawn is none
    and sent.is_after_go_ahead == (saved.built is not none)
}

fn is_sent_back_or_replied_to_properly(was: Question, new: Question, actor: Actor) -> Bool {
  if new.send_back == was.send_back { return new.message_count == was.message_count }
  new.message_count == was.message_count + 1
    and if has_open_send_back(was) {
      is_replied_to_properly(was, new, actor)
    } else {
      is_sent_back_properly(was, new, actor)
    }
}

fn is_replied_to_properly(was: Question, new: Question, actor: Actor) -> Bool {
  sent = was.send_back else return false
  reply = new.send_back?.reply else return false
  is_asker_or_foreman(was, actor)
    and reply.stamp == actor.stamp
    and new.send_back == SendBack { ..sent, reply }
    and new.answer is none
    and new.withdrawn is none
    and new.built == was.built
}

fn is_sent_back_properly(was: Question, new: Question, actor: Actor) -> Bool {
  sent = new.send_back else return false
  actor.role is :designer
    and sent.stamp == actor.stamp
    and has_open_send_back(new)
    and new == Question { ..was, send_back: sent, message_count: new.message_count }
    and not (sent.objection.option is some(own) and reads_like_an_option(was.details, own))
    and (sent.objection.deadline is none or asks_for_time_properly(was, sent))
}

fn asks_for_time_properly(was: Question, sent: SendBack) -> Bool {
  sent.objection.deadline is some(wanted)
    and was.built is none
    and wanted > was.details.deadline
    and sent.stamp.at < wanted <= sent.stamp.at + 14 * 24h
}
