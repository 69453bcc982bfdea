import ../share/details { Option }

// The ids aren't the options' positions, and the fallback isn't the first, so that code which mixes
// those up gets a different answer.
pub const notch = 30
pub const shift = 10
pub const box_in = 20

pub fn pipe_details(deadline: Moment) -> Details {
  Details {
    title: "A pipe is in the way",
    options: [
      Option { id: notch, text: "Notch the panel" },
      Option { id: shift, text: "Shift the bay" },
      Option { id: box_in, text: "Box it in" },
    ],
    fallback: shift,
    deadline,
    undo_hours: 6.5,
  }
}

pub const due = Moment.epoch() + 10h

pub fn pipe_question() -> Question {
  Question { number: 1, details: pipe_details(due), asked: Stamp { by: "fay", at: Moment.epoch() } }
}

pub fn answer_of(choice: Int) -> Answer {
  Answer { stamp: Stamp { by: "dana", at: due + 1h }, choice }
}

fn go_ahead(question: Question, at: Moment = due) -> Question {
  question.with_go_ahead(question.details, Stamp { by: "frank", at })
}

fn answer(question: Question, choice: Int) -> Question {
  question.with_answer(question.terms(), answer_of(choice))
}

test "a deadline has to be still to come" {
  expect ask(1, pipe_details(due), Stamp { by: "fay", at: due - 1ms }).is_undecided()
  expect ask(1, pipe_details(due), Stamp { by: "fay", at: due }) fails Refusal.deadline_passed
}

test "the foreman can go ahead from the deadline on, once" {
  expect go_ahead(pipe_question(), due - 1ms) fails Refusal.not_due
  built = go_ahead(pipe_question(), due)
  expect built.rework() == 0
  expect go_ahead(built) fails Refusal.was_built(_)
}

test "a late answer costs nothing if the crew hasn't gone ahead, and then they can't" {
  answered = answer(pipe_question(), each(notch, shift))
  expect answered.rework() == 0 and answered.has_work()
  expect go_ahead(answered, due + 2h) fails Refusal.was_answered(_)
}

test "an answer costs the hours to undo only if it differs from what was built" {
  built = go_ahead(pipe_question())
  expect answer(built, notch).rework() == 6.5 and answer(built, notch).has_work()
  expect answer(built, shift).rework() == 0 and not answer(built, shift).has_work()
}

test "a designer who hasn't seen the go-ahead is stopped, even if they agree with it" {
  built = go_ahead(pipe_question())
  expect built.with_answer(
    pipe_question().terms(),
    answer_of(each(notch, shift)),
  ) fails Refusal.was_built(_)
}

test "there's one answer, which is one of the options" {
  expect answer(pipe_question(), 0) fails Refusal.not_an_option
  expect answer(answer(pipe_question(), notch), shift) fails Refusal.was_answered(_)
}
