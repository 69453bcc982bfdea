// The crew's form for replying to a send-back.
import widgets/toasts
import ../../src/card { Card }
import ../../src/send_backs
import ./overtaken_form { Overtaken, reading_of }
import ./parts { day_and_time, has_open_send_back }

pub view ReplyForm(card: Card) {
  // A reply that's been begun stays, with what was typed, even if someone else closes the
  // send-back.
  var has_begun = false

  if card.allowed.has(:respond) and (has_open_send_back(card) or @has_begun) {
    <Reply card={card} has_begun={edit @has_begun}/>
  }
}

view Reply(card: Card, edit has_begun: Bool) {
  live reading = reading_of(card)

  <form
    key={card.id}
    on.input={@has_begun = true}
    on.submit={
      // allow(unchecked-edit): The field starts blank, and a reply replaces nothing.
      await Server.send_backs.reply(card.id, @reading.seen, form) catch refusal {
        return @reading.note_refusal(refusal)
      }

      form.reset()
      @has_begun = false
      toasts.show("Your reply is with the designers.", kind: :success)
    }
  >
    <div>
      <label>"Your reply" <textarea name="text" rows="2" required></textarea></label>
    </div>
    if @reading.is_overtaken {
      <Overtaken card={card} reading={@reading}/>
    } else if has_open_send_back(card) {
      // These are buttons, since a ticked box would still be ticked for a later send-back's time.
      <div class="row">
        <button name="grants_time" value="false">"Send reply"</button>
        if card.send_back?.objection.deadline is some(deadline) {
          <button name="grants_time" value="true">
            "Reply and grant {day_and_time(deadline)}"
          </button>
        }
      </div>
    } else {
      <p class="muted">"The send-back is closed, so there's nothing to reply to."</p>
    }
  </form>
}
