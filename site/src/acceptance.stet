// The crew's button for accepting a designer's own option, and the dialog that it opens.
import icons { Icon }
import widgets/dialog
import widgets/toasts
import ../../share/hours { in_hours }
import ../../src/card { Card }
import ../../src/send_backs
import ./exchange { Exchange }
import ./parts { has_open_send_back, terms_of }
import ./stopped { Heading, Setback, Stopped, WayOn, setback_from }

// The question as it was when the button was pressed, since that's the option that they agree to.
var proposed: Card? = none

fn can_accept(card: Card) -> Bool {
  card.allowed.has(:respond)
    and has_open_send_back(card)
    and card.send_back?.objection.option is not none
}

pub view AcceptButton(card: Card) {
  if can_accept(card) {
    <button class="primary" on.click={@proposed = card}>
      <Icon name={icons.check}/>"Accept the designer's option"
    </button>
  }
}

// The layout draws this, so that it outlives its button, as the go-ahead's does.
pub view AcceptDialog() {
  if @proposed is some(card) {
    <dialog.AlertDialog aria-label="Accept" on.close={@proposed = none}>
      <Confirmation key={card.id} card={card}/>
    </dialog.AlertDialog>
  }
}

view Confirmation(card: Card) {
  var setback: Setback? = none

  fn accept() {
    await Server.send_backs.accept(card.id, terms_of(card)) catch refusal {
      @setback = await setback_from(refusal, card.id)
      return
    }

    toasts.show("The designer's option is the answer.", kind: :success)
    @proposed = none
  }

  <form on.submit={await accept()}>
    if @setback is some(it) {
      <Stopped title="Stop: your acceptance wasn't recorded" seen={card} setback={it}/>
      <WayOn
        seen={card}
        setback={it}
        is_still_possible={can_accept(it.card)}
        on.go_on={
          @proposed = it.card
          @setback = none
        }
        on.leave={@proposed = none}
      />
    } else {
      <Heading text="Accept the designer's option?"/>
      <p class="muted">{card.details.title}</p>
      if card.send_back is some(sent) { <Exchange sent={sent}/> }
      <p>
        "It becomes the answer, which is final. "
        if card.built is none {
          "There's no rework."
        } else {
          <strong>
            "“{card.details.fallback_text()}” is built, so that counts as {in_hours(card.details.undo_hours)} of rework."
          </strong>
        }
      </p>
      <footer>
        <button type="button" on.click={@proposed = none}>"Not now"</button>
        <button class="primary">"Accept it"</button>
      </footer>
    }
  </form>
}
