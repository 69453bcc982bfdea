// Two options, or two stores' names, read the same if `as_read` gives the same for both.
import unicode

// Leaves out capitals, and what a page doesn't show: extra spaces, invisible characters and how an
// accent was typed.
pub fn as_read(text: Str) -> Text {
  var visible = ""
  for character in text.chars {
    if not unicode.is_default_ignorable(character) { visible.push_char(character) }
  }

  unicode.name_key(unicode.words(visible).join(" "))
}
