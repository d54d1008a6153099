// Splits wording into words, numbers, brackets and symbols. Statements and the table's phrases both
// come through here, so they agree on what a word is.
import text_search
import unicode
import ./source { Character, Position }

pub type Shape = round | square | curly
pub type Kind = word | number | open(Shape) | close(Shape) | symbol

// The white space before a token.
pub type Gap = touching | space | line_break | blank_line

pub data Token {
  text: Text,     // as it was written
  key: Text,      // as it's compared, without capitals or accents
  columns: Size,  // the room that it takes on a label
  kind: Kind,
  gap: Gap,
  position: Position,
  is_marked: Bool,  // the supplier put emphasis marks around some of it
}

pub fn Token.is_separator(self) -> Bool { @key == "," or @key == ";" }

pub fn of_text(text: Str) -> List<Token> { split(source.characters(text)) }

pub fn split(characters: [Character]) -> List<Token> {
  var found = List<Token>(), gap = Gap.touching, at = 0
  while at < characters.size {
    first = characters[at]
    if first.value.is_space() {
      gap = widened(gap, first.value == '\n')
      at += 1
      continue
    }

    kind = kind_of(first.value)
    end = at + token_size(kind, characters[at..])
    text = source.text_of(characters[at..end])
    is_marked = characters[at..end].any(character => character.is_marked)
    columns = unicode.display_width(text)
    found.push(Token {
      key: key_of(text),
      text,
      columns,
      kind,
      gap,
      position: first.position,
      is_marked,
    })

    gap = :touching
    at = end
  }

  found
}

pub spec fn spelled(tokens: [Token]) -> [u8] {
  last = tokens.last() else return []
  space = if tokens.size > 1 and last.gap is not :touching { " " } else { "" }
  spelled(tokens[..tokens.size - 1]) + space.bytes + last.text.bytes
}

// Writes the tokens out on one line.
pub fn wording(tokens: [Token]) -> Text {
  claim result.bytes == spelled(tokens)

  var text = ""
  for at, token in tokens {
    if at > 0 and token.gap is not :touching { text.add(" ") }
    text.add(token.text)
  }

  text
}

table widened(gap: Gap, is_line_break: Bool) -> Gap {
  :touching           | false => :space
  _                   | false => gap
  :touching or :space | true  => :line_break
  _                   | true  => :blank_line
}

// Each bracket also has a full-width form.
fn kind_of(c: Char) -> Kind {
  match c {
    '(' | '\u{ff08}' => :open(:round)
    ')' | '\u{ff09}' => :close(:round)
    '[' | '\u{ff3b}' => :open(:square)
    ']' | '\u{ff3d}' => :close(:square)
    '{' | '\u{ff5b}' => :open(:curly)
    '}' | '\u{ff5d}' => :close(:curly)
    _ if source.is_letter(c) => :word
    _ if unicode.is_digit(c) => :number
    else => :symbol
  }
}

// Letters and digits never share a token, so that "milk20%" still has the word "milk".
fn token_size(kind: Kind, rest: [Character]) -> Int {
  match kind {
    :word => run_size(:word, rest)
    :number => number_size(rest)
    :open(_) | :close(_) | :symbol => 1
  }
}

// A percentage has at most two digits before a decimal comma, so the comma in "E220,2% salt" isn't
// one.
fn number_size(rest: [Character]) -> Int {
  whole = run_size(:number, rest)
  next = rest.get(whole) else return whole
  if not (next.value == '.' or (next.value == ',' and whole <= 2)) { return whole }
  fraction = run_size(:number, rest[whole + 1..])
  if fraction == 0 { whole } else { whole + 1 + fraction }
}

fn run_size(kind: Kind, rest: [Character]) -> Int {
  rest.find_where(character => kind_of(character.value) != kind) else rest.size
}

fn key_of(text: Str) -> Text {
  if text.is_ascii() { return text.lower_ascii() }
  match text {
    "’" | "‘" | "ʼ" => "'"
    "\u{2010}" | "\u{2011}" => "-"
    else => text_search.fold(unicode.nfkc(text))
  }
}
