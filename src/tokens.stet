// Splits wording into words, numbers, brackets and symbols. Statements and the table's phrases both
// come through here, so they agree on what a word is.
import text_search
import unicode
import ./source { Character, Position, brackets_in, chars_of, unspaced, values }

pub type Shape = round | square | curly | other
pub type Kind = word | number | open(Shape) | close(Shape) | symbol

// The white space before a token.
pub type Gap = touching | space | line_break | blank_line

pub data Token {
  text: Text,     // as it was written
  key: Text,      // as it's compared, without capitals or accents
  columns: Size,  // the room that it takes on a label
  kind: Kind,
  gap: Gap,
  position: Position,
  has_supplier_marks: Bool,  // around any of it, as emphasis
}

pub fn Token.is_separator(self) -> Bool { @key == "," or @key == ";" }

pub fn Token.is_stop(self) -> Bool { @key is "." | "!" }

// A comma, a semicolon or a colon.
pub fn Token.is_pause(self) -> Bool { @is_separator() or @key == ":" }

pub fn Token.starts_line(self) -> Bool { @gap is :line_break | :blank_line }

pub fn Token.has_small_initial(self) -> Bool { @text[0] is 'a'..='z' }

pub fn of_text(text: Str) -> List<Token> { split(source.characters(text)) }

pub spec fn chars_in(run: [Token]) -> [Char] { run.flat_map(token => chars_of(token.text)) }

pub spec fn kinds(run: [Token]) -> [Kind] { run.map(token => token.kind) }

pub spec fn only_brackets(run: [Kind]) -> [Kind] {
  run.filter(kind => kind is :open(_) | :close(_))
}

pub spec fn bracket_kinds(run: [Char]) -> [Kind] { brackets_in(run).map(c => kind_of(c)) }

spec fn with_gaps(run: [Token]) -> [Char] {
  run.flat_map(token => if token.gap is :touching {
    chars_of(token.text)
  } else {
    [' '] + chars_of(token.text)
  })
}

// Turns each run of white space into one space.
spec fn single_spaced(run: [Char]) -> [Char] {
  last = run.last() else return []
  before = single_spaced(run[..run.size - 1])
  if not last.is_space() { return before + [last] }
  if run.size > 1 and run[run.size - 2].is_space() { before } else { before + [' '] }
}

pub fn split(characters: [Character]) -> List<Token> {
  claim chars_in(result) == unspaced(values(characters))
  claim only_brackets(kinds(result)) == bracket_kinds(values(characters))

  // Words are never run together, or pulled apart.
  claim single_spaced(values(characters)) == with_gaps(result)
    or single_spaced(values(characters)) == with_gaps(result) + [' ']

  claim every token in result { token.columns == unicode.display_width(token.text) }

  var found = List<Token>(), gap = Gap.touching, at = 0
  while at < characters.size {
    invariant 0 <= at <= characters.size
    invariant chars_in(found) == unspaced(values(characters)[..at])
    invariant only_brackets(kinds(found)) == bracket_kinds(values(characters)[..at])
    invariant (gap is :touching) == (at == 0 or not characters[at - 1].value.is_space())
    invariant single_spaced(values(characters)[..at])
      == if gap is :touching { with_gaps(found) } else { with_gaps(found) + [' '] }

    first = characters[at]
    if first.value.is_space() {
      gap = widened(gap, first.value == '\n')
      at += 1
      continue
    }

    kind = kind_of(first.value)
    end = at + token_size(kind, characters[at..])
    text = source.text_of(characters[at..end])
    prove values(characters)[..end] == values(characters)[..at] + chars_of(text)
    proof word_is_kept(values(characters)[..at], chars_of(text))
    prove bracket_kinds(chars_of(text)) == only_brackets([kind])
    prove bracket_kinds(values(characters)[..end])
      == bracket_kinds(values(characters)[..at]) + only_brackets([kind])
    has_supplier_marks = characters[at..end].any(character => character.has_supplier_marks)
    columns = unicode.display_width(text)
    token = Token {
      key: key_of(text),
      text,
      columns,
      kind,
      gap,
      position: first.position,
      has_supplier_marks,
    }

    prove only_brackets(kinds(found + [token]))
      == only_brackets(kinds(found)) + only_brackets([kind])
    found.push(token)
    gap = :touching
    at = end
  }

  found
}

proof fn word_is_kept(before: [Char], word: [Char]) {
  require every c in word { not c.is_space() }
  claim single_spaced(before + word) == single_spaced(before) + word
  claim unspaced(before + word) == unspaced(before) + word

  if word.size > 0 { word_is_kept(before, word[..word.size - 1]) }
}

pub spec fn spelled(tokens: [Token]) -> [u8] {
  last = tokens.last() else return []
  space = if tokens.size > 1 and last.gap is not :touching { " " } else { "" }
  spelled(tokens[..tokens.size - 1]) + space.bytes + last.text.bytes
}

// Writes the tokens out on one line.
pub fn wording(tokens: [Token]) -> Text {
  claim result.bytes == spelled(tokens)

  var text = ""
  for at, token in tokens {
    if at > 0 and token.gap is not :touching { text.add(" ") }
    text.add(token.text)
  }

  text
}

table widened(gap: Gap, is_line_break: Bool) -> Gap {
  :touching           | false => :space
  _                   | false => gap
  :touching or :space | true  => :line_break
  _                   | true  => :blank_line
}

// Each of the usual brackets also has a full-width form.
pub fn kind_of(c: Char) -> Kind {
  match c {
    '(' | '\u{ff08}' => :open(:round)
    ')' | '\u{ff09}' => :close(:round)
    '[' | '\u{ff3b}' => :open(:square)
    ']' | '\u{ff3d}' => :close(:square)
    '{' | '\u{ff5b}' => :open(:curly)
    '}' | '\u{ff5d}' => :close(:curly)
    _ if source.opens_other_bracket(c) => :open(:other)
    _ if source.closes_other_bracket(c) => :close(:other)
    _ if c.is_space() => :symbol  // so that no word or number can hold one
    _ if source.is_letter(c) => :word
    _ if unicode.is_digit(c) => :number
    else => :symbol
  }
}

// Letters and digits never share a token, so that "milk20%" still has the word "milk".
fn token_size(kind: Kind, rest: [Character]) -> Int {
  proved require rest.size > 0 and kind == kind_of(rest[0].value) and not rest[0].value.is_space()
  claim 0 < result <= rest.size
  claim bracket_kinds(values(rest[..result])) == only_brackets([kind])
  claim every at in 0..result { not rest[at].value.is_space() }

  match kind {
    :word => run_size(:word, rest)
    :number => number_size(rest)
    :open(_) | :close(_) | :symbol => 1
  }
}

// Only 100.0% has more than two digits before its decimals, so the number in "E220,2% salt" or
// "E220.2% salt" ends at the 0.
fn number_size(rest: [Character]) -> Int {
  whole = run_size(:number, rest)
  next = rest.get(whole) else return whole
  is_hundred = next.value == '.' and source.text_of(rest[..whole]) == "100"
  if not (is_hundred or (next.value is '.' | ',' and whole <= 2)) { return whole }
  fraction = run_size(:number, rest[whole + 1..])
  if fraction == 0 { whole } else { whole + 1 + fraction }
}

fn run_size(kind: Kind, rest: [Character]) -> Int {
  rest.find_where(character => kind_of(character.value) != kind) else rest.size
}

fn key_of(text: Str) -> Text {
  if text.is_ascii() { return text.lower_ascii() }
  match text {
    "’" | "‘" | "ʼ" => "'"
    "\u{2010}" | "\u{2011}" => "-"
    else => text_search.fold(unicode.nfkc(text))
  }
}
