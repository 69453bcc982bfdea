// The designer's form for sending a question back.
import drafts
import editing { Draft }
import ../../share/objection { Objection }
import ../../src/card { Card }
import ../../src/send_backs
import ./layout { Field }
import ./overtaken_form { Overtaken, reading_of }
import ./parts { has_open_send_back }

pub const draft_name = "send-back"

const time_label = "Ask for a later deadline (optional)"

pub view SendBackForm(card: Card, reading: reading_of, on.sent, on.cancel) {
  var draft = Draft<Objection>.blank()
  var was_built_at_first = card.built is not none

  // The field is locked once the fallback is built, but the draft would still send what it held.
  task drop_the_request {
    run while card.built is not none and @draft.deadline.is_on()

    @draft.deadline.set(none)
  }

  <form
    class="card"
    edits={edit @draft}
    key={card.id}
    on.submit={
      await Server.send_backs.send(card.id, reading.seen, form) catch refusal {
        return reading.note_refusal(refusal)
      }

      form.reset()
      on.sent()
    }
  >
    <h2>"Send it back"</h2>
    <drafts.Autosave name={draft_name}/>
    <div>
      <label>
        "Note for the crew"
        <textarea rows="3" required autofocus value={edit @draft.note}></textarea>
      </label>
    </div>
    <Field label="Your own option (optional)" value={edit @draft.option}/>

    // A kept draft isn't put back if it has changed a locked field, so the first isn't tied to it.
    // One that's locked later stays, or the page would quote its time in a notice.
    if @was_built_at_first {
      <Field label={time_label} type="datetime-local" disabled/>
    } else {
      <Field
        label={time_label}
        type="datetime-local"
        value={edit @draft.deadline}
        disabled={card.built is not none}
      />
    }
    <small class="muted">
      if card.built is none {
        "The deadline stays unless the crew grants yours, and the foreman may still go ahead."
      } else {
        "You can't ask for more time once the fallback is built."
      }
    </small>
    if reading.is_overtaken {
      <Overtaken card={card} reading={reading}/>
    } else if has_open_send_back(card) {
      <p>"You can send this once the crew has replied."</p>
    }
    <footer>
      <button
        type="button"
        on.click={
          form.reset()
          on.cancel()
        }
      >
        "Cancel"
      </button>
      if not reading.is_overtaken and not has_open_send_back(card) {
        <button class="primary">"Send it back"</button>
      }
    </footer>
  </form>
}
