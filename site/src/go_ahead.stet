// The foreman's button for going ahead with a fallback, and the dialog that it opens.
import icons { Icon }
import widgets/dialog
import widgets/toasts
import ../../share/hours { in_hours }
import ../../share/objection { Note }
import ../../src/card { Card }
import ../../src/decisions
import ./exchange { Exchange }
import ./parts { terms_of }
import ./stopped { Heading, Setback, Stopped, WayOn, setback_from }

// The question as it was when the button was pressed, since that's what the foreman agrees to.
var proposed: Card? = none

// This outlasts the dialog, since an overtaken foreman may have to leave it and come back.
var typed_reason = ""
var reason_is_for = ""  // a question's id

fn propose(card: Card) {
  if @reason_is_for != card.id { @typed_reason = "" }
  @reason_is_for = card.id
  @proposed = card
}

pub view GoAheadButton(card: Card) {
  if card.status is :overdue and card.allowed.has(:go_ahead) {
    <button class="go-ahead" on.click={propose(card)}>
      <Icon name={icons.hammer}/>"Go ahead with the fallback"
    </button>
  }
}

// The layout draws this, so that it outlives its button. Otherwise an answer that arrived at the
// last moment would close it, just as if the go-ahead had been saved.
pub view GoAheadDialog() {
  if @proposed is some(card) {
    <dialog.AlertDialog aria-label="Go ahead" on.close={@proposed = none}>
      <Confirmation key={card.id} card={card}/>
    </dialog.AlertDialog>
  }
}

view Confirmation(card: Card) {
  var setback: Setback? = none

  fn record(reason: Note?) {
    await Server.decisions.go_ahead(card.id, terms_of(card), reason) catch refusal {
      @setback = await setback_from(refusal, card.id)
      return
    }

    toasts.show("The fallback is recorded as built.", kind: :success)
    @proposed = none
  }

  // allow(unchecked-edit): The field starts with what this foreman typed, and replaces nothing.
  <form on.submit={await record(form)}>
    if @setback is some(it) {
      <Stopped title="Stop: your go-ahead wasn't recorded" seen={card} setback={it}/>
    } else {
      <Proposal card={card}/>
    }

    // This stays when they're stopped, or the page would quote it in a notice.
    if card.send_back is some(sent) {
      <div>
        <label>
          "Why are you going ahead?"
          if not sent.is_open { " (optional)" }
          <textarea
            name="reason"
            rows="2"
            required={sent.is_open}
            value={edit @typed_reason}
          ></textarea>
        </label>
      </div>
    }
    if @setback is some(it) {
      <WayOn
        seen={card}
        setback={it}
        is_still_possible={it.card.status is :overdue}
        on.go_on={
          @proposed = it.card
          @setback = none
        }
        on.leave={@proposed = none}
      />
    } else {
      <footer>
        <button type="button" on.click={@proposed = none}>"Keep waiting"</button>
        <button class="go-ahead">"Record as built"</button>
      </footer>
    }
  </form>
}

view Proposal(card: Card) {
  <Heading text="Go ahead with the fallback?"/>
  <p class="muted">{card.details.title}</p>
  if card.send_back is some(sent) { <Exchange sent={sent}/> }
  <p class="option fallback">
    <strong class="option-text">{card.details.fallback_text()}</strong>
    <span class="badge hi-vis">"Fallback"</span>
  </p>
  <p>
    "This can't be taken back. If the designer later picks something else, that counts as {in_hours(card.details.undo_hours)} of rework."
  </p>
}
