// Which cells a coach would read as the same words, and which as empty.
import unicode

// Cells that a coach would read as the same words have the same key.
pub fn key_of(cell: Str) -> Text {
  var seen = ""
  for char in cell.chars {
    if char.is_space() {
      if not seen.ends_with(" ") { seen.push(' ') }
    } else if char is '’' | '‘' {
      seen.push('\'')
    } else if not is_invisible(char) {
      seen.push_char(char)
    }
  }

  unicode.name_key(seen)
}

// A mark of direction doesn't count, since it changes how the text around it reads.
fn is_invisible(char: Char) -> Bool {
  unicode.is_default_ignorable(char) and not char.is_unsafe_to_print()
}

// Whether there's nothing to see in it.
pub fn is_blank(text: Str) -> Bool {
  text.chars.all(char => char.is_space() or is_invisible(char))
}

pub fn trimmed(cell: Str) -> Str {
  if is_blank(cell) { "" } else { unicode.trim(cell) }
}
