// A question's screen follows other people's changes, but someone who is writing may not notice
// one. So its forms are sent with the terms that they last acknowledged, and the server refuses
// those if they're out of date.
import calls { CallError }
import icons { Icon }
import ../../share/details { Terms }
import ../../share/hours { in_hours }
import ../../src/card { Card }
import ./exchange { Exchange }
import ./parts { awaits_answer, terms_of }

pub helper reading_of(card: Card) {
  var acknowledged = terms_of(card)
  var refusal: Text? = none

  pub live seen: Terms = @acknowledged

  // On a slow line, a refusal comes before the card that explains it.
  pub live early_news: Text? = if @acknowledged == terms_of(card) { @refusal } else { none }

  pub live is_overtaken: Bool =
    @refusal is not none or @acknowledged != terms_of(card) or not awaits_answer(card)

  pub fn acknowledge() {
    @acknowledged = terms_of(card)
    @refusal = none
  }

  // `Overtaken` says what came first, so the form mustn't say it too. It shows any other refusal.
  pub fn note_refusal(error: CallError) {
    if error.code != "overtaken" { fail error }
    @refusal = error.message
  }
}

// Takes the place of a form's Send until its writer has read what changed.
pub view Overtaken(card: Card, reading: reading_of) {
  <div class="banner caution" role="alert">
    <Icon name={icons.triangle_alert}/>
    <div>
      if card.answer is some(given) {
        if given.accepted is some(event) {
          <h2>"{event.by} accepted {given.event.by}'s option while you were deciding"</h2>
        } else {
          <h2>"{given.event.by} answered while you were deciding"</h2>
        }
        <p>"The answer is “{given.text}”, and it stands."</p>
      } else if card.withdrawn is some(event) {
        <h2>"{event.by} withdrew this question while you were deciding"</h2>
      } else {
        if reading.early_news is some(news) { <h2>{news}</h2> }
        <News card={card} seen={reading.seen}/>
        <button type="button" on.click={reading.acknowledge()}>"I've read this"</button>
      }
    </div>
  </div>
}

view News(card: Card, seen: Terms) {
  if card.built is some(event) and not seen.is_built {
    <h2>"{event.by} went ahead while you were deciding"</h2>
    <p>
      "The crew has built “{card.details.fallback_text()}”. Any other answer now causes {in_hours(card.details.undo_hours)} of rework."
    </p>
  }
  if card.message_count != seen.message_count and card.send_back is some(sent) {
    if sent.reply is some(reply) {
      <h2>"{reply.event.by} replied while you were deciding"</h2>
    } else {
      <h2>"{sent.event.by} sent this back while you were deciding"</h2>
    }
    <Exchange sent={sent}/>
  }
  if card.edit_count != seen.edit_count {
    <h2>"The crew edited this question while you were deciding"</h2>
    <p>"Read it again before you go on."</p>
  }
}
