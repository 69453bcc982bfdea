// Says in plain words what has been decided, and so what the crew should do.
import icons { Icon }
import ../../share/hours { in_hours }
import ../../share/status { Status }
import ../../src/card { Card, Verdict }

pub view Outcome(card: Card) {
  (fallback, cost) = (card.details.fallback_text(), in_hours(card.details.undo_hours))

  if card.answer is some(given) {
    <Answered card={card} given={given}/>
  } else if card.withdrawn is some(event) {
    <Banner status={card.status} title="Withdrawn by {event.by}">
      <p>"This no longer needs an answer."</p>
    </Banner>
  } else if card.built is some(event) {
    <Banner status={card.status} title="Built: {fallback}">
      <p>"{event.by} went ahead with the fallback. Any other answer causes {cost} of rework."</p>
      if card.reason is some(reason) { <p class="written remark">{reason}</p> }
    </Banner>
  } else if card.status is :overdue {
    <Banner status={card.status} title="The deadline has passed">
      <p>"The foreman may now go ahead with the fallback. Until then, an answer costs nothing."</p>
    </Banner>
  }
}

view Answered(card: Card, given: Verdict) {
  advice = match card.status {
    :to_build => "Build this"
    :to_redo => "Take out the fallback, and build this"
    :confirmed => "It stays as built"
    else => "Built"
  }

  <Banner status={card.status} title="{advice}: {given.text}">
    <p>
      if card.status is :to_redo | :redone {
        "{given.event.by} answered after the crew had built “{card.details.fallback_text()}”. That's {in_hours(card.rework)} of rework."
      } else {
        "{given.event.by} answered, and there's no rework."
      }
    </p>
    if given.accepted is some(event) { <p>"It's their own option, which {event.by} accepted."</p> }
    if not given.remark.is_blank() { <p class="written remark">{given.remark}</p> }
  </Banner>
}

view Banner(status: Status, title: Str, children: view()) {
  <div class="banner outcome {mood(status)}" role="status">
    <Icon name={icon_for(status)}/>
    <div><h2>{title}</h2>children()</div>
  </div>
}

table mood(status: Status) -> Literal {
  :to_build or :confirmed => "good"
  :built                  => "caution"
  :overdue or :to_redo    => "bad"
  else                    => "calm"
}

table icon_for(status: Status) -> icons.Drawing {
  :overdue   => icons.alarm_clock
  :built     => icons.hammer
  :to_redo   => icons.undo_2
  :withdrawn => icons.ban
  else       => icons.circle_check
}
