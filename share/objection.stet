// What a designer writes when they send a question back.
import ./details { OptionText }

// A send-back's note, the crew's reply, or the foreman's reason for going ahead.
pub type Note = Text
  where not it.is_blank() and it.char_count() <= 2_000, "Write from 1 to 2,000 characters."

pub data Objection {
  note: Note,
  option: OptionText? = none,  // the designer's own
  deadline: Moment? = none,    // a later one that they ask for
}
