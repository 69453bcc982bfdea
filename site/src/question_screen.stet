// One question, with all that has happened to it and whatever this person can do next.
import widgets/relative_time { RelativeTime }
import ../../share/hours { in_hours }
import ../../src/card { Card, Event }
import ../../src/comments
import ../../src/history { Entry }
import ../../src/photos
import ../../src/questions
import ./acceptance { AcceptButton }
import ./answer_form { AnswerForm }
import ./change_list { ChangeList }
import ./crew_actions { FinishButton, ReviseButtons }
import ./discussion { Discussion }
import ./exchange { Exchange, ObjectionText, Words }
import ./gallery { Gallery }
import ./go_ahead { GoAheadButton }
import ./layout { Shell }
import ./options { OptionList }
import ./outcome { Outcome }
import ./parts { StatusBadge, awaits_answer, day_and_time, reference }
import ./reply_form { ReplyForm }

view QuestionScreen(id: Text) at "/questions/{id}" in Shell {
  live card = await Server.questions.one(id)
  live entries = await Server.history.entries(id)
  live pictures = await Server.photos.list(id)
  live thread = await Server.comments.list(id)

  <title>"Q{@card.number}: {@card.details.title}"</title>
  <hgroup>
    <p class="row">
      <span class="reference">{reference(@card)}</span><StatusBadge status={@card.status}/>
    </p>
    <h1>{@card.details.title}</h1>
  </hgroup>
  <div class="question">
    <div class="stack">
      <Outcome card={@card}/>
      if awaits_answer(@card)
          and @card.send_back is some(sent)
          and (sent.is_open or sent.reply is not none) {
        <Exchange sent={sent}/>
        <div class="row actions"><AcceptButton card={@card}/></div>
      }
      <ReplyForm key={id} card={@card}/>
      if not @card.details.background.is_blank() {
        <p class="written">{@card.details.background}</p>
      }
      <Gallery key={id} id={id} pictures={@pictures}/>
      if @card.allowed.has(:answer) {
        <AnswerForm key={id} card={@card}/>
      } else {
        <OptionList card={@card}/>
      }
      <div class="row actions">
        <GoAheadButton card={@card}/>
        <FinishButton card={@card}/>
        <ReviseButtons card={@card}/>
      </div>
    </div>
    <aside class="stack">
      <Stakes card={@card}/>
      <History card={@card} entries={@entries}/>
    </aside>
    <Discussion id={id} thread={@thread}/>
  </div>
}

view Stakes(card: Card) {
  <dl class="card stakes">
    <div>
      <dt>"Deadline"</dt>
      <dd class="figure">{day_and_time(card.details.deadline)}</dd>
      if card.status is :waiting | :overdue {
        <dd class.danger={card.status is :overdue}><RelativeTime at={card.details.deadline}/></dd>
      }
    </div>
    <div>
      <dt>"Hours to undo"</dt>
      <dd class="figure">{in_hours(card.details.undo_hours)}</dd>
    </div>
  </dl>
}

view History(card: Card, entries: [Entry]) {
  <ol class="history" aria-label="History">
    <Step event={card.asked} what="asked"/>
    <Steps entries={entries.filter(it => not it.is_after_go_ahead)}/>
    if card.withdrawn is some(event) { <Step event={event} what="withdrew it"/> }
    if card.built is some(event) {
      <Step event={event} what="went ahead">
        if card.reason is some(reason) { <Words text={reason}/> }
      </Step>
    }
    <Steps entries={entries.filter(it => it.is_after_go_ahead)}/>
    if card.answer is some(given) {
      <Step event={given.event} what="answered"/>
      if given.accepted is some(event) { <Step event={event} what="accepted “{given.text}”"/> }
    }
    if card.finished is some(event) { <Step event={event} what="ticked it off"/> }
  </ol>
}

view Steps(entries: [Entry]) {
  for position, entry in entries key position {
    match entry.message {
      none => <Step event={entry.event} what="edited it">
        <ChangeList changes={entry.changes}/>
      </Step>
      some(:sent_back(objection)) => <Step event={entry.event} what="sent it back">
        <ObjectionText objection={objection}/>
      </Step>
      some(:replied(text)) => <Step event={entry.event} what="replied">
        <Words text={text}/><ChangeList changes={entry.changes}/>
      </Step>
    }
  }
}

view Step(event: Event, what: Str, children: view() = view() {}) {
  <li>
    <p><strong>{event.by}</strong>" {what}"</p><small class="muted">{day_and_time(event.at)}</small>
    children()
  </li>
}
