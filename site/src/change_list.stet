// The parts of a question that one edit changed, as they were and as they became.
import locale
import ../../share/hours { in_hours }
import ../../src/changes { Changes }
import ./parts { letter }

pub view ChangeList(changes: Changes) {
  if changes == (Changes {}) { return }
  <dl class="changes">
    if changes.title is some(it) { <Part name="Question" was={it.was} became={it.became}/> }
    if changes.place is some(it) { <Part name="Where" was={it.was} became={it.became}/> }
    if changes.background is some(it) {
      <Part name="What was found" was={it.was} became={it.became}/>
    }
    if changes.options is some(it) {
      <Part name="Options" was={lettered(it.was)} became={lettered(it.became)}/>
    }
    if changes.fallback is some(it) { <Part name="Fallback" was={it.was} became={it.became}/> }

    // These give the year, since that may be all that changed.
    if changes.deadline is some(it) {
      <Part name="Deadline" was={locale.date_time(it.was)} became={locale.date_time(it.became)}/>
    }
    if changes.undo_hours is some(it) {
      <Part name="Hours to undo" was={in_hours(it.was)} became={in_hours(it.became)}/>
    }
  </dl>
}

view Part(name: Str, was: Str, became: Str) {
  <div>
    <dt>{name}</dt>
    <Version label="From" text={was}/>
    <Version label="To" text={became}/>
  </div>
}

view Version(label: Str, text: Str) {
  <dd>
    <span class="muted">{label}</span>
    if text.is_blank() {
      <em class="muted">"(blank)"</em>
    } else {
      <span class="written">{text}</span>
    }
  </dd>
}

fn lettered(options: [Text]) -> Text {
  List.filled_by(options.size, position => "{letter(position)}: {options[position]}").join("\n")
}
