// One question on the desk.
import icons { Icon }
import widgets/relative_time { RelativeTime }
import ../../share/hours { in_hours }
import ../../src/card { Card }
import ./crew_actions { FinishButton }
import ./exchange { Requests }
import ./go_ahead { GoAheadButton }
import ./parts { StatusBadge, day_and_time, has_open_send_back, reference }

pub view DeskRow(card: Card, shows_send_back: Bool) {
  <li class="desk-row is-{card.status.name}">
    <div class="subject">
      <a href="/questions/{card.id}">{card.details.title}</a>
      <small class="muted about">
        <span>{reference(card)}</span>
        if has_open_send_back(card) { <StatusBadge status={card.status}/> }
        if card.photo_count > 0 {
          <span class="extra">
            <Icon name={icons.camera}/>{card.photo_count.with_noun("photo", "photos")}
          </span>
        }
        if card.comment_count > 0 {
          <span class="extra">
            <Icon name={icons.message_square}/>{card.comment_count.with_noun("comment", "comments")}
          </span>
        }
      </small>
      if card.answer is some(given) {
        <p class="plan">
          <span class="badge primary">"Answer"</span>
          <span>{given.text}</span>
        </p>
        if not given.remark.is_blank() { <p class="muted written">"“{given.remark}”"</p> }
      } else {
        <p class="plan">
          <span class="badge hi-vis">"Fallback"</span><span>{card.details.fallback_text()}</span>
        </p>
      }
      if shows_send_back and card.send_back is some(sent) {
        <p class="note written"><strong>"{sent.event.by}: "</strong>{sent.objection.note}</p>
        <Requests objection={sent.objection}/>
      }
    </div>
    <p class="when">
      if card.answer is some(given) {
        <Done what="Answered" at={given.event.at}/>
      } else if card.built is some(event) {
        <Done what="Built" at={event.at}/>
      } else {
        <When what="Due" at={card.details.deadline} is_past={card.status is :overdue}/>
      }
    </p>
    if card.status is not :to_build {
      <p class="hours">
        <strong>{in_hours(card.details.undo_hours)}</strong>
        <small class="muted">
          if card.status is :to_redo { "of rework" } else { "to undo" }
        </small>
      </p>
    }
    <div class="buttons"><GoAheadButton card={card}/><FinishButton card={card}/></div>
  </li>
}

view When(what: Str, at: Moment, is_past: Bool) {
  <strong>"{what} " <RelativeTime at={at} is_past={is_past}/></strong>
  <small class="muted">{day_and_time(at)}</small>
}

// For its first minute `RelativeTime` says "now", and "Built now" would read as an order.
view Done(what: Str, at: Moment) {
  var is_recent = Clock.now() < at + 1m

  task grow_old {
    while Clock.now() < at + 1m { await sleep(at + 1m - Clock.now()) }
    @is_recent = false
  }

  if @is_recent {
    <strong>"{what} just now"</strong>
    <small class="muted">{day_and_time(at)}</small>
  } else {
    <When what={what} at={at} is_past={true}/>
  }
}
