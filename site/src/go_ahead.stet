// The foreman's button for going ahead with a fallback, and the dialog that it opens.
import icons { Icon }
import router
import widgets/dialog
import widgets/toasts
import ../../share/hours { in_hours }
import ../../src/card { Card }
import ../../src/decisions
import ./parts { terms_of }

// The question as it was when the button was pressed, since that's what the foreman agrees to.
var proposed: Card? = none

pub view GoAheadButton(card: Card) {
  if card.status is :overdue and card.allowed.has(:go_ahead) {
    <button class="go-ahead" on.click={@proposed = card}>
      <Icon name={icons.hammer}/>"Go ahead with the fallback"
    </button>
  }
}

// The layout draws this, so that it outlives its button. Otherwise an answer that arrived at the
// last moment would close it, just as if the go-ahead had been saved.
pub view GoAheadDialog() {
  if @proposed is some(card) {
    <dialog.AlertDialog aria-label="Go ahead" on.close={@proposed = none}>
      <Confirmation key={card.id} card={card}/>
    </dialog.AlertDialog>
  }
}

view Confirmation(card: Card) {
  var what_came_first: Text? = none

  fn record() {
    await Server.decisions.go_ahead(card.id, terms_of(card), none) catch refusal {
      if refusal.code != "overtaken" { fail refusal }
      @what_came_first = refusal.message
      return
    }

    toasts.show("The fallback is recorded as built.", kind: :success)
    @proposed = none
  }

  // The form stays when it's stopped. If it went, the page would repeat the refusal in a notice.
  <form on.submit={await record()}>
    if @what_came_first is some(news) {
      <Stopped id={card.id} news={news}/>
    } else {
      <h2>"Go ahead with the fallback?"</h2>
      <p class="muted">{card.details.title}</p>
      <p class="option fallback">
        <strong class="option-text">{card.details.fallback_text()}</strong>
      </p>
      <p>
        "This can't be taken back. If the designer later picks something else, that counts as {in_hours(card.details.undo_hours)} of rework."
      </p>
      <footer>
        <button type="button" on.click={@proposed = none}>"Keep waiting"</button>
        <button class="go-ahead">"Record as built"</button>
      </footer>
    }
  </form>
}

view Stopped(id: Str, news: Str) {
  <div class="banner bad" role="alert">
    <Icon name={icons.octagon_alert}/>
    <div>
      <h2>"Stop: your go-ahead wasn't recorded"</h2>
      <p>{news}</p>
      <button
        type="button"
        autofocus
        on.click={
          router.push("/questions/{id}")
          @proposed = none
        }
      >
        "See the question"
      </button>
    </div>
  </div>
}
