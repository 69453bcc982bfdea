// What a dialog shows when someone else's change was saved before its own.
import calls { CallError }
import icons { Icon }
import router
import ../../src/card { Card }
import ../../src/questions
import ./exchange { Exchange }

// What came first, in the server's words, and the question as that left it.
pub data Setback { news: Text, card: Card }

// Any other refusal is passed on, for the form to show.
pub fn setback_from(refusal: CallError, id: Str) -> Setback {
  if refusal.code != "overtaken" { fail refusal }
  Setback { news: refusal.message, card: await Server.questions.one(id) }
}

// Draw this inside the dialog's form. If that went, the page would repeat the refusal in a notice.
pub view Stopped(title: Str, seen: Card, setback: Setback) {
  <div class="banner bad" role="alert">
    <Icon name={icons.octagon_alert}/>
    <div><Heading text={title}/><p>{setback.news}</p></div>
  </div>
  if setback.card.message_count != seen.message_count and setback.card.send_back is some(sent) {
    <Exchange sent={sent}/>
  }
}

pub view WayOn(seen: Card, setback: Setback, is_still_possible: Bool, on.go_on, on.leave) {
  <footer>
    // A dialog doesn't show the whole question, so an edit has to be read on its screen.
    if is_still_possible and setback.card.edit_count == seen.edit_count {
      <button type="button" class="primary" on.click={on.go_on()}>"I've read this"</button>
    } else {
      <button
        type="button"
        class="primary"
        on.click={
          router.push("/questions/{seen.id}")
          on.leave()
        }
      >
        "See the question"
      </button>
    }
  </footer>
}

// A dialog opens at its heading, since at its first control it would scroll past a long note.
pub view Heading(text: Str) { <h2 tabindex="-1" autofocus>{text}</h2> }
