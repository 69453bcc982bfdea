// A dialog opens at its heading, since at its first control it would scroll past a long note.
pub view Heading(text: Str) { <h2 tabindex="-1" autofocus>{text}</h2> }
