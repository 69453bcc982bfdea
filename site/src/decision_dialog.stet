// The dialog that confirms a go-ahead or an acceptance. If someone else's change was saved first,
// it shows that before its sender can go on. overtaken_form.stet does that for a screen's forms.
import icons { Icon }
import router
import widgets/dialog
import ../../share/details { Terms }
import ../../share/objection { Note }
import ../../src/card { Card }
import ../../src/questions
import ./exchange { Exchange }
import ./heading { Heading }
import ./parts { terms_of }

// `reason` is from the dialog's field of that name, if it has one.
pub data Decision { id: Text, seen: Terms, reason: Note? }

// What came first, in the server's words, and the question as that left it.
data Setback { news: Text, card: Card }

// `card` is the question as it was when the button was pressed, since that's what its sender agrees
// to. `on.acknowledge` gives the newer one to show, once they've read what came first.
//
// Draw this in the layout, so that it outlives its button. Otherwise an answer that arrived at the
// last moment would close it, just as if the decision had been saved.
pub view DecisionDialog(
  card: Card,
  label: Str,
  stop_title: Str,
  is_possible: fn(Card) -> Bool,
  on.confirm: Decision,
  on.acknowledge: Card,
  on.close,
  children: view(),
  reason_field: view(),
  buttons: view(),
) {
  var setback: Setback? = none

  fn confirm(reason: Note?) {
    await on.confirm(Decision { id: card.id, seen: terms_of(card), reason }) catch refusal {
      if refusal.code != "overtaken" { fail refusal }
      @setback = Setback { news: refusal.message, card: await Server.questions.one(card.id) }
      return
    }

    await on.close()
  }

  fn acknowledge(latest: Card) {
    on.acknowledge(latest)
    @setback = none
  }

  fn see_the_question() {
    router.push("/questions/{card.id}")
    on.close()
  }

  // The form and its field stay when they're stopped, or the page would repeat the refusal and
  // quote their reason in a notice.
  <dialog.AlertDialog aria-label={label} on.close={on.close()}>
    // allow(unchecked-edit): A reason starts with what its sender typed, and replaces nothing.
    <form on.submit={await confirm(form)}>
      if @setback is some(it) {
        <Stopped title={stop_title} seen={card} setback={it}/>
      } else {
        children()
      }
      reason_field()
      if @setback is some(it) {
        <footer>
          // A dialog doesn't show the whole question, so an edit has to be read on its screen.
          if is_possible(it.card) and it.card.edit_count == card.edit_count {
            <button type="button" class="primary" on.click={acknowledge(it.card)}>
              "I've read this"
            </button>
          } else {
            <button type="button" class="primary" on.click={see_the_question()}>
              "See the question"
            </button>
          }
        </footer>
      } else {
        <footer>buttons()</footer>
      }
    </form>
  </dialog.AlertDialog>
}

view Stopped(title: Str, seen: Card, setback: Setback) {
  <div class="banner bad" role="alert">
    <Icon name={icons.octagon_alert}/>
    <div><Heading text={title}/><p>{setback.news}</p></div>
  </div>
  if setback.card.message_count != seen.message_count and setback.card.send_back is some(sent) {
    <Exchange sent={sent}/>
  }
}
