// The characters of a text, each with the place where a person would find it.
import unicode

const soft_hyphen = '\u{ad}'

pub data Position { line: Int, column: Int }

pub Position is Shown {
  fn text(self) -> Text { "{@line}:{@column}" }
}

pub data Character { value: Char, position: Position, has_supplier_marks: Bool = false }

pub spec fn values(run: [Character]) -> [Char] { run.map(character => character.value) }

pub spec fn unspaced(run: [Char]) -> [Char] { run.filter(c => not c.is_space()) }

pub spec fn chars_of(text: Str) -> [Char] { text.chars.remaining() }

pub spec fn brackets_in(run: [Char]) -> [Char] { run.filter(c => is_bracket(c)) }

spec fn is_bracket(c: Char) -> Bool {
  c is '(' | ')' | '[' | ']' | '{' | '}'
    or c is '\u{ff08}' | '\u{ff09}' | '\u{ff3b}' | '\u{ff3d}' | '\u{ff5b}' | '\u{ff5d}'
    or opens_other_bracket(c)
    or closes_other_bracket(c)
}

pub fn opens_other_bracket(c: Char) -> Bool {
  may_be_other_bracket(c) and unicode.category(c) is :open_punctuation
}

pub fn closes_other_bracket(c: Char) -> Bool {
  may_be_other_bracket(c) and unicode.category(c) is :close_punctuation
}

// A bracket such as 【 is visible, and beyond Latin-1. Unicode counts some quotes as brackets too.
fn may_be_other_bracket(c: Char) -> Bool {
  c > '\u{ff}'
    and not c.is_space()
    and not unicode.is_default_ignorable(c)
    and c is not '‚' | '„' | '⹂' | '\u{301d}' | '\u{301e}' | '\u{301f}'
}

// What a person sees of written[..end], apart from white space.
spec fn visible(written: [Char], end: Int) -> [Char] {
  c = written.get(end - 1) else return []
  before = visible(written, end - 1)
  if c == soft_hyphen and is_at_line_end(written[end..]) { return before + ['-'] }
  is_unseen = c.is_space() or (unicode.is_default_ignorable(c) and not c.is_unsafe_to_print())
  if is_unseen { before } else { before + [c] }
}

pub fn characters(text: Str) -> List<Character> {
  claim unspaced(values(result)) == visible(chars_of(text), chars_of(text).size)
  claim brackets_in(values(result)) == brackets_in(chars_of(text))

  written = text.char_list()
  var found = List<Character>(), line = 1, column = 1
  for at, c in written {
    invariant unspaced(values(found)) == visible(written, at)
    invariant brackets_in(values(found)) == brackets_in(written[..at])

    value = shown(c, written[at + 1..]) else continue
    found.push(Character { value, position: Position { line, column } })
    if value == '\n' {
      line += 1
      column = 1
    } else {
      column += 1
    }
  }

  found
}

// Leaves out invisible characters, which could hide an allergen's name, though a soft hyphen does
// show at the end of a line. Every kind of line ending becomes one LF.
fn shown(c: Char, after: [Char]) -> Char? {
  if c == '\r' and after.first() == '\n' { return none }
  if ends_line(c) { return '\n' }
  if c == soft_hyphen and is_at_line_end(after) { return '-' }
  if unicode.is_default_ignorable(c) and not c.is_unsafe_to_print() { none } else { c }
}

pub fn ends_line(c: Char) -> Bool { c is '\n'..='\r' | '\u{85}' | '\u{2028}' | '\u{2029}' }

// This looks past what a reader wouldn't see, which includes the supplier's emphasis marks.
fn is_at_line_end(rest: [Char]) -> Bool {
  var is_in_tag = false
  for c in rest {
    if ends_line(c) { return true }
    is_mark = c is '*' | '_' | '<' or (is_in_tag and c is '/' | '>' | 'a'..='z' | 'A'..='Z')
    is_unseen = c.is_space() or (c != soft_hyphen and unicode.is_default_ignorable(c))
    if not is_mark and not is_unseen { return false }
    is_in_tag = c == '<' or (is_in_tag and c != '>')
  }

  false
}

// An accent counts as a letter. A raised letter doesn't, since it points to a footnote.
pub fn is_letter(c: Char) -> Bool {
  match unicode.category(c) {
    :uppercase_letter | :lowercase_letter | :titlecase_letter => true
    :nonspacing_mark | :spacing_mark => true
    :other_letter => c is not 'ª' | 'º'
    else => false
  }
}

pub fn text_of(run: [Character]) -> Text {
  claim chars_of(result) == values(run)

  var text = ""
  for character in run { text.push_char(character.value) }
  text
}
