// The crew's button for accepting a designer's own option, and the dialog that it opens.
import icons { Icon }
import widgets/toasts
import ../../share/hours { in_hours }
import ../../src/card { Card }
import ../../src/send_backs
import ./decision_dialog { DecisionDialog }
import ./exchange { Exchange }
import ./heading { Heading }
import ./parts { has_open_send_back }

var proposed: Card? = none

fn can_accept(card: Card) -> Bool {
  card.allowed.has(:respond)
    and has_open_send_back(card)
    and card.send_back?.objection.option is not none
}

pub view AcceptButton(card: Card) {
  if can_accept(card) {
    <button class="primary" on.click={@proposed = card}>
      <Icon name={icons.check}/>"Accept the designer's option"
    </button>
  }
}

pub view AcceptDialog() {
  card = @proposed else return

  <DecisionDialog
    key={card.id}
    card={card}
    label="Accept"
    stop_title="Stop: your acceptance wasn't recorded"
    is_possible={can_accept}
    on.confirm={
      await Server.send_backs.accept(value.id, value.seen)
      toasts.show("The designer's option is the answer.", kind: :success)
    }
    on.acknowledge={@proposed = value}
    on.close={@proposed = none}
  >
    <Proposal card={card}/>
    view buttons() {
      <button type="button" on.click={@proposed = none}>"Not now"</button>
      <button class="primary">"Accept it"</button>
    }
  </DecisionDialog>
}

view Proposal(card: Card) {
  <Heading text="Accept the designer's option?"/>
  <p class="muted">{card.details.title}</p>
  if card.send_back is some(sent) { <Exchange sent={sent}/> }
  <p>
    "It becomes the answer, which is final. "
    if card.built is none {
      "There's no rework."
    } else {
      <strong>
        "“{card.details.fallback_text()}” is built, so that counts as {in_hours(card.details.undo_hours)} of rework."
      </strong>
    }
  </p>
}
