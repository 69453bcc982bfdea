// What the crew writes in a question. A form shows the message that follows each `where`.
import unicode
import ./hours { Hours }

pub const min_options = 2
pub const max_options = 5

pub type Title = Text
  where not it.is_blank() and it.char_count() <= 160, "Ask your question in up to 160 characters."

pub type OptionText = Text
  where not it.is_blank() and it.char_count() <= 200,
    "Describe this option in up to 200 characters."

pub type Place = Text where it.char_count() <= 80, "Say where in up to 80 characters."
pub type Remark = Text where it.char_count() <= 2_000, "Keep this to 2,000 characters."
pub type UndoHours = Hours where 0 <= it <= 999, "Enter from 0 to 999 hours."

// An option keeps its id while the others are added or removed.
pub data Option { key id: Int, text: OptionText }

pub data Details {
  title: Title,
  place: Place = "",
  background: Remark = "",
  options: List<Option>,
  fallback: Int,  // an option's id
  deadline: Moment,
  undo_hours: UndoHours,
}
  where min_options <= options.size <= max_options, "Give from two to five options.",
    are_different(options), "Two of the options are the same.",
    options.any(option => option.id == fallback), "Mark one of the options as the fallback."

// What someone was shown when they decided. It's sent with their decision, which is refused if any
// of this has changed.
pub data Terms { details: Details, is_built: Bool, edit_count: Int = 0, message_count: Int = 0 }

fn are_different(options: [Option]) -> Bool {
  ids = Set.of(options.map(option => option.id))
  texts = Set.of(options.map(option => unicode.lower(unicode.trim(option.text))))
  ids.size == options.size and texts.size == options.size
}

pub fn Details.has_option(self, id: Int) -> Bool { @options.any(option => option.id == id) }

pub fn Details.option_text(self, id: Int) -> Text {
  @options.first_where(option => option.id == id)?.text
    else panic("only an offered option is saved")
}

pub fn Details.fallback_text(self) -> Text { @option_text(@fallback) }

test "options differ by more than their capitals and spaces, and by their ids" {
  oak = Option { id: 1, text: "Oak" }
  expect are_different([oak, Option { id: 2, text: "Ash" }])
  expect not are_different([oak, Option { id: 2, text: " oak " }])
  expect not are_different([oak, Option { id: 1, text: "Ash" }])
}
