// The foreman's button for putting off a store's night, and the dialogs that follow it.
import calls { CallError }
import icons { Icon }
import widgets/dialog
import widgets/toasts
import ../../src/nights { Report }
import ../../src/shops { Shop }
import ./layout { Field }
import ./parts { day_and_time }
import ./heading { Heading }

data Press { shop: Shop, until: Moment }
data Receipt { shop_name: Text, until: Moment, report: Report }

// If only its field held this, the page would quote it in a notice once the form had gone.
var typed_time: Moment? = none

var unanswered: Press? = none
var failure: CallError? = none  // the last press's
var receipt: Receipt? = none

// If the form made this call, the page would take a press after a lost response for another try at
// the earlier one, and give it that one's report. A task's call is always new.
task send {
  run while @unanswered is not none

  Press { shop, until } = @unanswered else return
  @failure = none
  _ = {
    report = await Server.nights.put_off(shop.id, until)
    @receipt = Receipt { shop_name: shop.setup.name, until, report }
  } catch error {
    @failure = error
  }

  @unanswered = none
}

// This goes at the next press. The page's own notice would stay beside that one's report.
task warn_of_doubt {
  run while @failure?.kind == :uncertain

  words = @failure?.message else return
  _ = await toasts.show_with_button(words, "OK", kind: :warning, duration: 0s)
}

pub view PutOffButton(shop: Shop) {
  var is_asking = false

  fn open_form() {
    @typed_time = none
    @is_asking = true
  }

  <button disabled={@unanswered is not none} on.click={open_form()}>
    <Icon name={icons.calendar_clock}/>"Put off the night"
  </button>
  if @is_asking {
    <dialog.Dialog aria-label="Put off the night" on.close={@is_asking = false}>
      <PutOffForm shop={shop} on.close={@is_asking = false}/>
    </dialog.Dialog>
  }
}

view PutOffForm(shop: Shop, on.close) {
  fn put_off(until: Moment) {
    @unanswered = Press { shop, until }
    await until @unanswered is none
    error = @failure else return await on.close()
    if error.kind is not :uncertain { fail error }
  }

  <form key={shop.id} on.submit={await put_off(form)}>
    <Heading text="Put off the night at {shop.setup.name}?"/>
    <Field
      label="When will the crew be back?"
      name="until"
      type="datetime-local"
      value={edit @typed_time}
      required
    />
    <p>
      "Each undecided question that's due before then moves to that time, unless it's been sent back. A deadline can't be brought forward again."
    </p>
    <footer>
      <button type="button" on.click={on.close()}>"Cancel"</button>
      <button class="primary">"Put it off"</button>
    </footer>
  </form>
}

// The layout draws this, so that the foreman is told even if they left while it was being saved.
pub view PutOffReceipt() {
  if @receipt is some(Receipt { shop_name, until, report }) {
    <dialog.AlertDialog aria-label="What moved" on.close={@receipt = none}>
      <form on.submit={@receipt = none}>
        if report.moved.is_empty() {
          <Heading text="No questions moved at {shop_name}"/>
        } else {
          <Heading text="The night is put off at {shop_name}"/>
          <p>"{listed(report.moved)} moved to {day_and_time(until)}."</p>
        }
        if not report.held.is_empty() {
          <p class="alert warning">
            "Sent back, and so not moved: {listed(report.held)}. Reply to the designer, and then put off the night again."
          </p>
        }
        <footer><button class="primary">"Done"</button></footer>
      </form>
    </dialog.AlertDialog>
  }
}

// As in "Q1, Q2 and Q5".
fn listed(numbers: [Int]) -> Text {
  var labels = numbers.map(number => "Q{number}")
  last = labels.pop() else return ""
  if labels.is_empty() { last } else { "{labels.join(", ")} and {last}" }
}
