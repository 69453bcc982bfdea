import ./helpers/samples { answer_of, due, notch, offering, pipe_details, pipe_question, shift }

fn go_ahead(question: Question, at: Moment = due) -> Question {
  question.with_go_ahead(question.terms(), none, Stamp { by: "frank", at })
}

fn answer(question: Question, choice: Int) -> Question {
  question.with_answer(question.terms(), answer_of(choice))
}

test "a deadline has to be still to come" {
  expect ask(1, pipe_details(due), Stamp { by: "fay", at: due - 1ms }).is_undecided()
  expect ask(1, pipe_details(due), Stamp { by: "fay", at: due }) fails Refusal.deadline_passed
}

test "the foreman can go ahead from the deadline on, once" {
  expect go_ahead(pipe_question(), due - 1ms) fails Refusal.not_due
  built = go_ahead(pipe_question(), due)
  expect built.rework() == 0
  expect go_ahead(built) fails Refusal.was_built(_)
}

test "a late answer costs nothing if the crew hasn't gone ahead, and then they can't" {
  answered = answer(pipe_question(), each(notch, shift))
  expect answered.rework() == 0 and answered.has_work()
  expect go_ahead(answered, due + 2h) fails Refusal.was_answered(_)
}

test "an answer costs the hours to undo only if it differs from what was built" {
  built = go_ahead(pipe_question())
  expect answer(built, notch).rework() == 6.5 and answer(built, notch).has_work()
  expect answer(built, shift).rework() == 0 and not answer(built, shift).has_work()
}

test "a designer who hasn't seen the go-ahead is stopped, even if they agree with it" {
  built = go_ahead(pipe_question())
  expect built.with_answer(
    pipe_question().terms(),
    answer_of(each(notch, shift)),
  ) fails Refusal.was_built(_)
}

test "there's one answer, which is one of the options" {
  expect answer(pipe_question(), 0) fails Refusal.not_an_option
  expect answer(answer(pipe_question(), notch), shift) fails Refusal.was_answered(_)
}

type Gap = space | two_spaces | no_break_space | tab | line_break | space_and_zero_width

table Gap.typed(self) -> Str {
  :space                => " "
  :two_spaces           => "  "
  :no_break_space       => "\u{a0}"
  :tab                  => "\t"
  :line_break           => "\r\n"
  :space_and_zero_width => " \u{200b} "
}

test "options that read the same are lookalikes, however they were typed" {
  cafe = each("caf\u{e9}", "CAFE\u{301}", "ca\u{ad}f\u{e9}", "\u{200e}Caf\u{e9}")
  typed = "{cafe}{each(Gap.all).typed()}oak\u{200b}"
  expect has_lookalikes(offering("Caf\u{e9} oak", typed, due))
}

test "options that a reader could tell apart aren't lookalikes" {
  for (first, last) in [("1 1/2 in", "11/2 in"), ("2 m\u{b2}", "2 m2"), ("Ros\u{e9}", "Rose")] {
    expect not has_lookalikes(offering(first, last, due))
  }
}

const at_five = Stamp { by: "dana", at: due - 5h }

fn sent_back(question: Question, objection: Objection, stamp: Stamp = at_five) -> Question {
  question.with_send_back(question.terms(), objection, stamp)
}

test "a designer asks for a later deadline, and for at most 14 days" {
  asking_for = Objection { note: "How wide?" }
  for deadline in [due + 1ms, at_five.at + 336h] {
    expect sent_back(pipe_question(), Objection { ..asking_for, deadline }).details.deadline == due
  }

  expect sent_back(pipe_question(), Objection {
    ..asking_for,
    deadline: due,
  }) fails Refusal.deadline_not_later

  expect sent_back(pipe_question(), Objection {
    ..asking_for,
    deadline: at_five.at + 336h + 1ms,
  }) fails Refusal.deadline_too_far
}

test "a designer's own option can't read like any of the question's" {
  option = each(" SHIFT  the bay", "Box it\u{a0}in", "Notch the pa\u{ad}nel")
  expect sent_back(pipe_question(), Objection { note: "No", option }) fails Refusal.option_offered
}

test "the time can be granted on an old question whose options read the same" {
  earlier = Question { ..pipe_question(), details: offering("Oak trim", "Oak  trim", due) }
  sent = sent_back(earlier, Objection { note: "How wide?", deadline: due + 1h })
  reply = Reply { stamp: Stamp { by: "fay", at: due }, text: "42 mm" }
  expect sent.with_reply(sent.terms(), reply, true).details.deadline == due + 1h
}

test "an old question whose options read the same is put off like any other" {
  earlier = Question { ..pipe_question(), details: offering("Oak trim", "Oak  trim", due) }
  expect earlier.put_off(due + 1h)?.details == offering("Oak trim", "Oak  trim", due + 1h)
}
