// The characters of a text, each with the place where a person would find it.
import unicode

pub data Position { line: Int, column: Int }

pub Position is Shown {
  fn text(self) -> Text { "{@line}:{@column}" }
}

pub data Character { value: Char, position: Position, is_marked: Bool = false }

// Leaves out invisible characters such as soft hyphens, which could hide an allergen's name. Every
// kind of line ending becomes one LF.
pub fn characters(text: Str) -> List<Character> {
  var found = List<Character>(), line = 1, column = 1

  // A soft hyphen does show at the end of a line.
  for written in text.replace("\r\n", "\n").replace("\u{ad}\n", "-\n").chars {
    if unicode.is_default_ignorable(written) and not written.is_unsafe_to_print() { continue }
    value = if written is '\r' | '\u{85}' | '\u{2028}' | '\u{2029}' { '\n' } else { written }
    found.push(Character { value, position: Position { line, column } })
    if value == '\n' {
      line += 1
      column = 1
    } else {
      column += 1
    }
  }

  found
}

// An accent counts as a letter. A raised letter doesn't, since it points to a footnote.
pub fn is_letter(c: Char) -> Bool {
  match unicode.category(c) {
    :uppercase_letter | :lowercase_letter | :titlecase_letter => true
    :nonspacing_mark | :spacing_mark => true
    :other_letter => c is not 'ª' | 'º'
    else => false
  }
}

pub fn text_of(run: [Character]) -> Text {
  var text = ""
  for character in run { text.push_char(character.value) }
  text
}
