// What the designer wrote when they sent a question back, and what the crew replied.
import ../../share/objection { Objection }
import ../../src/card { Event, SentBack }
import ./parts { day_and_time }

pub view Exchange(sent: SentBack) {
  <div class="exchange">
    <div>
      <Byline event={sent.event} what="sent it back"/>
      <ObjectionText objection={sent.objection}/>
    </div>
    if sent.reply is some(reply) {
      <div><Byline event={reply.event} what="replied"/><Words text={reply.text}/></div>
    }
  </div>
}

view Byline(event: Event, what: Str) {
  <p><strong>{event.by}</strong>" {what} "<small class="muted">{day_and_time(event.at)}</small></p>
}

pub view ObjectionText(objection: Objection) {
  <Words text={objection.note}/>
  <Requests objection={objection}/>
}

// The designer's own option and the time that they asked for, if they gave either.
pub view Requests(objection: Objection) {
  if objection.option is some(option) {
    <div class="request"><span class="badge primary">"Own option"</span><span>{option}</span></div>
  }
  if objection.deadline is some(deadline) {
    <div class="request">
      <span class="badge primary">"Time asked for"</span>
      <span>"Until {day_and_time(deadline)}"</span>
    </div>
  }
}

pub view Words(text: Str) { <div class="words written">{text}</div> }
