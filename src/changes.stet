// What an edit changed, as a person would see it. Nobody sees an option's id, so the options and
// the fallback go by their words.
import ../share/details { Details }
import ../share/hours { Hours }

pub data Change<T> { was: T, became: T }

// A part is none if it stayed as it was.
pub data Changes {
  title: Change<Text>? = none,
  place: Change<Text>? = none,
  background: Change<Text>? = none,
  options: Change<List<Text>>? = none,
  fallback: Change<Text>? = none,
  deadline: Change<Moment>? = none,
  undo_hours: Change<Hours>? = none,
}

pub fn Changes.is_empty(self) -> Bool { self == Changes {} }

pub fn between(was: Details, became: Details) -> Changes {
  claim tells(result.title, Text(was.title), Text(became.title))
    and tells(result.place, Text(was.place), Text(became.place))
    and tells(result.background, Text(was.background), Text(became.background))
    and tells(result.options, option_texts(was), option_texts(became))
    and tells(result.fallback, was.fallback_text(), became.fallback_text())
    and tells(result.deadline, was.deadline, became.deadline)
    and tells(result.undo_hours, was.undo_hours, became.undo_hours)

  // A new part of a question won't compile until it's listed here.
  Details { title, place, background, options: _, fallback: _, deadline, undo_hours } = became
  Changes {
    title: change<Text>(was.title, title),
    place: change<Text>(was.place, place),
    background: change<Text>(was.background, background),
    options: change(option_texts(was), option_texts(became)),
    fallback: change(was.fallback_text(), became.fallback_text()),
    deadline: change(was.deadline, deadline),
    undo_hours: change<Hours>(was.undo_hours, undo_hours),
  }
}

// Whether a part is listed exactly if it differs, and the right way round.
spec fn tells<T: Equal>(listed: Change<T>?, was: T, became: T) -> Bool {
  match listed {
    some(it) => it.was == was and it.became == became and was != became
    none => was == became
  }
}

fn change<T: Equal + Copy + Owned>(was: T, became: T) -> Change<T>? {
  if was == became { none } else { Change { was, became } }
}

fn option_texts(details: Details) -> List<Text> { details.options.map(option => Text(option.text)) }
