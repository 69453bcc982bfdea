// The foreman's button for going ahead with a fallback, and the dialog that it opens.
import icons { Icon }
import widgets/toasts
import ../../share/hours { in_hours }
import ../../src/card { Card }
import ../../src/decisions
import ./decision_dialog { DecisionDialog }
import ./exchange { Exchange }
import ./heading { Heading }

var proposed: Card? = none

// This outlasts the dialog, since an overtaken foreman may have to leave it and come back.
var typed_reason = ""
var reason_is_for = ""  // a question's id

fn propose(card: Card) {
  if @reason_is_for != card.id { @typed_reason = "" }
  @reason_is_for = card.id
  @proposed = card
}

pub view GoAheadButton(card: Card) {
  if card.status is :overdue and card.allowed.has(:go_ahead) {
    <button class="go-ahead" on.click={propose(card)}>
      <Icon name={icons.hammer}/>"Go ahead with the fallback"
    </button>
  }
}

pub view GoAheadDialog() {
  card = @proposed else return

  <DecisionDialog
    key={card.id}
    card={card}
    label="Go ahead"
    stop_title="Stop: your go-ahead wasn't recorded"
    is_possible={latest => latest.status is :overdue}
    on.confirm={
      await Server.decisions.go_ahead(value.id, value.seen, value.reason)
      toasts.show("The fallback is recorded as built.", kind: :success)
    }
    on.acknowledge={@proposed = value}
    on.close={@proposed = none}
  >
    <Proposal card={card}/>
    view reason_field() {
      if card.send_back is some(sent) { <ReasonField is_required={sent.is_open}/> }
    }
    view buttons() {
      <button type="button" on.click={@proposed = none}>"Keep waiting"</button>
      <button class="go-ahead">"Record as built"</button>
    }
  </DecisionDialog>
}

view ReasonField(is_required: Bool) {
  <div>
    <label>
      "Why are you going ahead?"
      if not is_required { " (optional)" }
      <textarea name="reason" rows="2" required={is_required} value={edit @typed_reason}></textarea>
    </label>
  </div>
}

view Proposal(card: Card) {
  <Heading text="Go ahead with the fallback?"/>
  <p class="muted">{card.details.title}</p>
  if card.send_back is some(sent) { <Exchange sent={sent}/> }
  <p class="option fallback">
    <strong class="option-text">{card.details.fallback_text()}</strong>
    <span class="badge hi-vis">"Fallback"</span>
  </p>
  <p>
    "This can't be taken back. If the designer later picks something else, that counts as {in_hours(card.details.undo_hours)} of rework."
  </p>
}
