// One question, with all that has happened to it and whatever this person can do next.
import widgets/relative_time { RelativeTime }
import ../../share/hours { in_hours }
import ../../src/card { Card, Event }
import ../../src/changes { Changes }
import ../../src/comments
import ../../src/history { Entry }
import ../../src/photos
import ../../src/questions
import ./answer_form { AnswerForm }
import ./change_list { ChangeList }
import ./crew_actions { FinishButton, ReviseButtons }
import ./discussion { Discussion }
import ./gallery { Gallery }
import ./go_ahead { GoAheadButton }
import ./layout { Shell }
import ./options { OptionList }
import ./outcome { Outcome }
import ./parts { StatusBadge, day_and_time, reference }

view QuestionScreen(id: Text) at "/questions/{id}" in Shell {
  live card = await Server.questions.one(id)
  live edits = await Server.history.entries(id)
  live pictures = await Server.photos.list(id)
  live thread = await Server.comments.list(id)

  <title>"Q{@card.number}: {@card.details.title}"</title>
  <hgroup>
    <p class="row">
      <span class="reference">{reference(@card)}</span><StatusBadge status={@card.status}/>
    </p>
    <h1>{@card.details.title}</h1>
  </hgroup>
  <div class="question">
    <div class="stack">
      <Outcome card={@card}/>
      if not @card.details.background.is_blank() {
        <p class="written">{@card.details.background}</p>
      }
      <Gallery key={id} id={id} pictures={@pictures}/>
      if @card.allowed.has(:answer) and @card.status is :waiting | :overdue | :built {
        <AnswerForm key={id} card={@card}/>
      } else {
        <OptionList card={@card}/>
      }
      <div class="row actions">
        <GoAheadButton card={@card}/>
        <FinishButton card={@card}/>
        <ReviseButtons card={@card}/>
      </div>
    </div>
    <aside class="stack">
      <Stakes card={@card}/>
      <History card={@card} edits={@edits}/>
    </aside>
    <Discussion id={id} thread={@thread}/>
  </div>
}

view Stakes(card: Card) {
  <dl class="card stakes">
    <div>
      <dt>"Deadline"</dt>
      <dd class="figure">{day_and_time(card.details.deadline)}</dd>
      if card.status is :waiting | :overdue {
        <dd class.danger={card.status is :overdue}><RelativeTime at={card.details.deadline}/></dd>
      }
    </div>
    <div>
      <dt>"Hours to undo"</dt>
      <dd class="figure">{in_hours(card.details.undo_hours)}</dd>
    </div>
  </dl>
}

view History(card: Card, edits: [Entry]) {
  <ol class="history" aria-label="History">
    <Step event={card.asked} what="asked"/>
    for position, entry in edits key position {
      <Step event={entry.event} what="edited it" changes={entry.changes}/>
    }
    if card.withdrawn is some(event) { <Step event={event} what="withdrew it"/> }
    if card.built is some(event) { <Step event={event} what="went ahead"/> }
    if card.answer is some(given) { <Step event={given.event} what="answered"/> }
    if card.finished is some(event) { <Step event={event} what="ticked it off"/> }
  </ol>
}

view Step(event: Event, what: Str, changes: Changes = Changes {}) {
  <li>
    <p><strong>{event.by}</strong>" {what}"</p><small class="muted">{day_and_time(event.at)}</small>
    <ChangeList changes={changes}/>
  </li>
}
