// The foreman's button for putting off a store's night, and the dialogs that follow it.
import calls { CallError }
import icons { Icon }
import widgets/dialog
import widgets/toasts
import ../../src/nights { Report }
import ../../src/shops { Shop }
import ./heading { Heading }
import ./layout { Field }
import ./parts { day_and_time }
import ./presses { Presses }

data Press { shop: Shop, until: Moment }
data Receipt { shop_name: Text, until: Moment, report: Report }

type Progress = idle | unanswered | failed(CallError) | done(Receipt)

// If only its field held this, the page would quote it in a notice once the form had gone.
var typed_time: Moment? = none

// These outlast the form, so that the foreman is told even if they left while it was being saved.
var presses = Presses<Press> {}
var progress = Progress.idle  // of the latest press

task send {
  restart on @presses.count

  Press { shop, until } = @presses.latest else return
  report = await Server.nights.put_off(shop.id, until) catch error {
    @progress = :failed(error)

    // This goes at the next press. The page's own notice would stay beside that one's report.
    if error.kind is :uncertain {
      _ = await toasts.show_with_button(error.message, "OK", kind: :warning, duration: 0s)
    }

    return
  }

  @progress = :done(Receipt { shop_name: shop.setup.name, until, report })
}

pub view PutOffButton(shop: Shop) {
  var is_asking = false

  fn open_form() {
    @typed_time = none
    @is_asking = true
  }

  <button disabled={@progress is :unanswered} on.click={open_form()}>
    <Icon name={icons.calendar_clock}/>"Put off the night"
  </button>
  if @is_asking {
    <dialog.Dialog aria-label="Put off the night" on.close={@is_asking = false}>
      <PutOffForm shop={shop} on.close={@is_asking = false}/>
    </dialog.Dialog>
  }
}

view PutOffForm(shop: Shop, on.close) {
  fn put_off(until: Moment) {
    @progress = :unanswered
    @presses.add(Press { shop, until })
    await until @progress is not :unanswered
    :failed(error) = @progress else return await on.close()
    if error.kind is not :uncertain { fail error }
  }

  <form key={shop.id} on.submit={await put_off(form)}>
    <Heading text="Put off the night at {shop.setup.name}?"/>
    <Field
      label="When will the crew be back?"
      name="until"
      type="datetime-local"
      value={edit @typed_time}
      required
    />
    <p>
      "Each undecided question that's due before then moves to that time, unless it's been sent back. A deadline can't be brought forward again."
    </p>
    <footer>
      <button type="button" on.click={on.close()}>"Cancel"</button>
      <button class="primary">"Put it off"</button>
    </footer>
  </form>
}

// The layout draws this, on whichever screen the foreman now is.
pub view PutOffReceipt() {
  if @progress is :done(Receipt { shop_name, until, report }) {
    <dialog.AlertDialog aria-label="What moved" on.close={@progress = :idle}>
      <form on.submit={@progress = :idle}>
        if report.moved.is_empty() {
          <Heading text="No questions moved at {shop_name}"/>
        } else {
          <Heading text="The night is put off at {shop_name}"/>
          <p>"{listed(report.moved)} moved to {day_and_time(until)}."</p>
        }
        if not report.held.is_empty() {
          <p class="alert warning">
            "Sent back, and so not moved: {listed(report.held)}. Reply to the designer, and then put off the night again."
          </p>
        }
        <footer><button class="primary">"Done"</button></footer>
      </form>
    </dialog.AlertDialog>
  }
}

// As in "Q1, Q2 and Q5".
fn listed(numbers: [Int]) -> Text {
  var labels = numbers.map(number => "Q{number}")
  last = labels.pop() else return ""
  if labels.is_empty() { last } else { "{labels.join(", ")} and {last}" }
}
