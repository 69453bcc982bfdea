// Puts each refusal into words. Whoever loses a race is told who won it, and with what.
import calls { CallError }
import ../share/details { Details }
import ../share/hours { in_hours }
import ./account { name_of }
import ./question { Refusal }
import ./state { State }

pub fn explain(db: State, details: Details, refusal: Refusal) -> CallError {
  match refusal {
    :was_withdrawn => overtaken("The crew has withdrawn this question.")
    :was_edited =>
      overtaken("This question has been edited since you saw it. Please read it again.")
    :was_answered(given) => {
      (designer, choice) = (name_of(db, given.stamp.by), given.text(details))
      if given.accepted is some(accepted) {
        crew = name_of(db, accepted.stamp.by)
        return overtaken(
          "{crew} accepted {designer}'s option “{choice}” first. That answer stands."
        )
      }

      overtaken("{designer} answered first, and chose “{choice}”. That answer stands.")
    }
    :was_built(stamp) => {
      (foreman, cost) = (name_of(db, stamp.by), in_hours(details.undo_hours))
      overtaken(
        "{foreman} has gone ahead with “{details.fallback_text()}”, which takes {cost} to undo."
      )
    }
    :was_finished(stamp) => overtaken("{name_of(db, stamp.by)} has already ticked this off.")
    :was_sent_back(stamp) => overtaken("{name_of(db, stamp.by)} has sent this question back.")
    :was_replied_to(stamp) => overtaken("{name_of(db, stamp.by)} has replied to a send-back.")
    :not_sent_back => calls.invalid("This question has no open send-back.")
    :no_own_option => calls.invalid("The designer didn't give an option to accept.")
    :no_time_asked => calls.invalid("The designer didn't ask for more time.")
    :too_late_to_grant => calls.invalid(
      "The time that was asked for has come, so it can't be granted. You can still reply."
    )
    :awaits_reply =>
      calls.invalid("This question has been sent back, and the crew has to reply first.")
    :option_offered => calls.invalid("That's already one of the options.", field: "option")
    :deadline_not_later =>
      calls.invalid("Ask for a later time than the deadline.", field: "deadline")
    :deadline_too_far => calls.invalid("Ask for at most 14 days from now.", field: "deadline")
    :deadline_after_go_ahead =>
      calls.invalid("The fallback is built, so you can't ask for more time.", field: "deadline")
    :needs_reason => calls.invalid(
      "This question has been sent back, so say why you're going ahead.",
      field: "reason",
    )
    :nothing_to_build => calls.invalid("This question has no answer to build.")
    :not_an_option => calls.invalid("Choose one of the options.")
    :lookalike_options => calls.invalid("Two of the options are the same.", field: "options")
    :not_due => calls.invalid("The designer still has time. You can go ahead after the deadline.")
    :deadline_passed => calls.invalid("Choose a deadline that's still to come.", field: "deadline")
    :deadline_brought_forward => calls.invalid(
      "A deadline can't be brought forward. Withdraw this and ask again.",
      field: "deadline",
    )
  }
}

fn overtaken(message: Str) -> CallError { calls.invalid(message).with_code("overtaken") }
