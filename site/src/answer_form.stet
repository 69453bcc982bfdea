// The designer's form for picking an option.
import icons { Icon }
import router
import widgets/toasts
import ../../share/details { Remark, Terms }
import ../../share/hours { in_hours }
import ../../src/card { Card }
import ../../src/decisions
import ./options { OptionText }
import ./parts { terms_of }

pub view AnswerForm(card: Card) {
  // The screen follows the crew's changes, but the designer may not notice one. So an answer is
  // sent with the terms that they last acknowledged, and the server refuses it if those are out of
  // date.
  var seen = terms_of(card)

  <form
    key={card.id}
    on.submit={
      // allow(unchecked-edit): The fields start blank, and an answer replaces nothing.
      await Server.decisions.answer(card.id, @seen, form)
      toasts.show("Your answer is with the crew.", kind: :success)
      router.push("/")
    }
  >
    <fieldset class="options" name="choice">
      <legend>"What should the crew build?"</legend>
      for position, option in card.details.options {
        is_fallback = option.id == card.details.fallback
        <label class="option" class.fallback={is_fallback}>
          <input type="radio" name="choice" value={option.id} aria-label={option.text} required/>
          <OptionText card={card} position={position} option={option}/>
          if card.built is not none and not is_fallback {
            <span class="badge danger">"{in_hours(card.details.undo_hours)} of rework"</span>
          }
        </label>
      }
    </fieldset>
    <div>
      <label>"Anything to add? (optional)" <textarea name="remark" rows="2"></textarea></label>
    </div>
    if @seen == terms_of(card) {
      <div class="row">
        <button class="primary">"Send answer"</button>
        <small class="muted">"An answer is final."</small>
      </div>
    } else {
      <Overtaken card={card} seen={@seen} on.acknowledge={@seen = terms_of(card)}/>
    }
  </form>
}

// Takes the place of Send until the designer has read what changed.
view Overtaken(card: Card, seen: Terms, on.acknowledge) {
  <div class="banner caution" role="alert">
    <Icon name={icons.triangle_alert}/>
    <div>
      if card.built is some(event) and not seen.is_built {
        <h2>"{event.by} went ahead while you were deciding"</h2>
        <p>
          "The crew has built “{card.details.fallback_text()}”. Any other answer now causes {in_hours(card.details.undo_hours)} of rework."
        </p>
      }
      if card.edit_count != seen.edit_count {
        <h2>"The crew edited this question while you were deciding"</h2>
        <p>"Read it again before you answer."</p>
      }
      <button type="button" on.click={on.acknowledge()}>"I've read this"</button>
    </div>
  </div>
}
