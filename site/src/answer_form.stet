// The designer's form for picking an option, and their way to send the question back instead.
import drafts
import icons { Icon }
import router
import widgets/toasts
import ../../share/hours { in_hours }
import ../../src/card { Card }
import ../../src/decisions
import ./options { OptionList, OptionText }
import ./overtaken_form { Overtaken, reading_of }
import ./parts { awaits_answer, has_open_send_back }
import ./send_back_form { SendBackForm, draft_name }

pub view AnswerForm(card: Card) {
  live reading = reading_of(card)  // for both forms, so that a change is only announced once

  // A form that's been begun stays, with what was typed, even if someone else settles the question.
  var has_begun = false
  var is_sending_back = drafts.exists(draft_name)

  // This screen stays until the desk has loaded, and mustn't say that they've overtaken themselves.
  var is_leaving = false

  fn leave(news: Str) {
    @is_leaving = true
    toasts.show(news, kind: :success)
    router.push("/")
  }

  if not @is_leaving and (awaits_answer(card) or @has_begun) {
    <form
      key={card.id}
      on.input={@has_begun = true}
      on.submit={
        // allow(unchecked-edit): The fields start blank, and an answer replaces nothing.
        await Server.decisions.answer(card.id, @reading.seen, form) catch refusal {
          return @reading.note_refusal(refusal)
        }

        leave("Your answer is with the crew.")
      }
    >
      if awaits_answer(card) { <Choices card={card}/> } else { <OptionList card={card}/> }
      <div>
        <label>"Anything to add? (optional)" <textarea name="remark" rows="2"></textarea></label>
      </div>
      if not @reading.is_overtaken {
        <div class="row">
          <button class.primary={not @is_sending_back}>"Send answer"</button>
          <small class="muted">"An answer is final."</small>
          if not @is_sending_back and not has_open_send_back(card) {
            <button type="button" class="end" on.click={@is_sending_back = true}>
              <Icon name={icons.corner_up_left}/>"Send it back instead"
            </button>
          }
        </div>
      } else if not @is_sending_back {
        <Overtaken card={card} reading={@reading}/>
      }
    </form>
  } else {
    <OptionList card={card}/>
  }
  if not @is_leaving and @is_sending_back {
    <SendBackForm
      card={card}
      reading={@reading}
      on.sent={leave("The question is back with the crew.")}
      on.cancel={@is_sending_back = false}
    />
  }
}

view Choices(card: Card) {
  <fieldset class="options" name="choice">
    <legend>"What should the crew build?"</legend>
    for position, option in card.details.options {
      is_fallback = option.id == card.details.fallback
      <label class="option" class.fallback={is_fallback}>
        <input type="radio" name="choice" value={option.id} aria-label={option.text} required/>
        <OptionText card={card} position={position} option={option}/>
        if card.built is not none and not is_fallback {
          <span class="badge danger">"{in_hours(card.details.undo_hours)} of rework"</span>
        }
      </label>
    }
  </fieldset>
}
