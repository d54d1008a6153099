// The store's table of allergen phrases and exceptions.
import unicode
import ./spellings { Spellings }
import ./tokens { Gap, Token }

// One phrase can stand for several allergens, as soy sauce does for soy and wheat.
pub type Meaning = allergen(names: List<Text>) | exception

pub fn Meaning.names(self) -> List<Text> {
  if self is :allergen(names) { names } else { [] }
}

pub type Table {
  pub readonly phrases: Map<List<Text>, Meaning>,  // A phrase is the keys of its tokens.
  pub readonly longest: Size,
  pub readonly names: Map<Text, Text>,  // each allergen as its first row spells it, by `caseless`
  pub readonly spellings: Spellings,    // of the allergens' phrases, and not of the exceptions
}
  claim every phrase, _ in @phrases { phrase.size <= @longest }
  claim every _, meaning in @phrases { is_named(meaning, @names) }

pub spec fn is_named(meaning: Meaning, names: Map<Text, Text>) -> Bool {
  if meaning is :allergen(own) {
    every name in own { names.has(caseless(name)) }
  } else {
    true
  }
}

pub type Mistake =
  | no_name(line: Int)
  | bad_phrase(line: Int, phrase: Text)
  | has_bracket(line: Int, phrase: Text)
  | numbered(line: Int, name: Text)
  | contradiction(line: Int, phrase: Text)
  | no_allergens

pub fn Mistake.message(self) -> Text {
  match self {
    :no_name(line) => "line {line}: expected \"allergen: phrase, phrase\" or \"except: phrase\""
    :bad_phrase(line, phrase) => "line {line}: \"{phrase}\" isn't a single phrase"
    :has_bracket(line, phrase) =>
      "line {line}: \"{phrase}\" has a bracket, which only an exception may have"
    :numbered(line, name) =>
      "line {line}: the name \"{name}\" can't start with a number and a full stop"
    :contradiction(line, phrase) => "line {line}: \"{phrase}\" is both an allergen and an exception"
    :no_allergens => "the table has no allergens"
  }
}

// Reads lines such as "milk: butter, whey" and "except: cocoa butter".
pub fn parse(text: Str) -> Table {
  var listed = Table { phrases: Map(), longest: 0, names: Map(), spellings: Spellings() }
  for row in tokens.of_text(text).chunks_by(token => token.position.line) {
    comment_at = row.find_where(token => token.key == "#") else row.size
    if comment_at > 0 { listed.add_row(row[..comment_at], row[0].position.line) }
  }

  if not listed.phrases.any((_, meaning) => meaning is :allergen(_)) { fail Mistake.no_allergens }
  listed.add_other_forms()
  listed
}

// Texts that differ only in their capitals are the same here. Unlike a key, it keeps accents.
pub fn caseless(text: Str) -> Text {
  if text.is_ascii() { text.lower_ascii() } else { unicode.fold_full(unicode.nfd(text)) }
}

// Whether this is an allergen's own name, in the singular or the plural. A form that the table
// gives another meaning isn't.
pub fn Table.is_name(self, written: [Token]) -> Bool {
  phrase = phrase_of(written)
  some(:allergen(names)) = @phrases.get(phrase) else return false
  names.any(name => {
    own = phrase_of(tokens.of_text(name))
    own == phrase or other_forms(own).has(phrase)
  })
}

// The positions of the tokens that take part in a match. That's all but a hyphen that touches both
// its neighbors, so "cocoa-butter" is "cocoa butter" and "cocoa - butter" isn't.
pub spec fn compared(run: [Token]) -> [Int] {
  claim every at in result { 0 <= at < run.size }

  range_list(0, run.size).filter(at => not is_joint(run, at))
}

pub spec fn is_joint(run: [Token], at: Int) -> Bool {
  0 <= at < run.size - 1
    and run[at].key == "-"
    and run[at].gap is :touching
    and run[at + 1].gap is :touching
}

pub fn compared_positions(run: [Token]) -> List<Int> {
  claim result == compared(run)
  claim every later in 0..result.size {
    every earlier in 0..later { result[earlier] < result[later] }
  }

  var positions = List<Int>()
  for at, token in run {
    joins = token.key == "-" and token.gap is :touching and run.get(at + 1)?.gap == Gap.touching
    if not joins { positions.push(at) }
  }

  positions
}

fn phrase_of(written: [Token]) -> List<Text> {
  compared_positions(written).map(at => written[at].key)
}

fn Table.add_row(edit self, row: [Token], line: Int) {
  colon_at = row.find_where(token => token.key == ":") else fail Mistake.no_name(line)
  if colon_at == 0 { fail Mistake.no_name(line) }
  name = tokens.wording(row[..colon_at])
  meaning: Meaning = if row[0].key.starts_with("except") { :exception } else { :allergen([name]) }
  if meaning is :allergen(_) {
    if is_numbered(row[..colon_at]) { fail Mistake.numbered(line, name) }
    _ = @names.get_or_insert(caseless(name), name)
    @add_phrase(row[..colon_at], meaning, line)
  }

  for written in row[colon_at + 1..].split_where(token => token.is_separator()) {
    if not written.is_empty() { @add_phrase(written, meaning, line) }
  }
}

// The name "1. Milk" wouldn't find milk. In "1.2 Milk", the stop is part of the number's token.
fn is_numbered(name: [Token]) -> Bool {
  name[0].kind is :number and (name[0].key.has('.') or name.get(1)?.key == ".")
}

fn Table.add_phrase(edit self, written: [Token], meaning: Meaning, line: Int) {
  proved require is_named(meaning, @names)

  if not is_phrase(written) { fail Mistake.bad_phrase(line, tokens.wording(written)) }

  // "Nuts (almond, walnut)" would find neither. An exception that never matches hides nothing.
  if meaning is :allergen(_) and written.any(token => token.kind is :open(_) | :close(_)) {
    fail Mistake.has_bracket(line, tokens.wording(written))
  }

  phrase = phrase_of(written)
  both = combined(@phrases.get(phrase) else meaning, meaning)
  @put(phrase, both else fail Mistake.contradiction(line, tokens.wording(written)))
}

// Quotes, wildcards and the like are refused, since a phrase with one would silently never match.
fn is_phrase(written: [Token]) -> Bool {
  written.any(token => token.kind is :word)
    and written[0].kind is not :symbol
    and written[written.size - 1].kind is not :symbol
    and written.all(token => token.kind is not :symbol or token.key is "-" | "'" | "&" | ".")
}

fn combined(earlier: Meaning, later: Meaning) -> Meaning? {
  match (earlier, later) {
    (:exception, :exception) => :exception
    (:allergen(names), :allergen(more)) =>
      :allergen(names + more.filter(name => not names.has(name)))
    else => none
  }
}

// A table that lists "egg" mustn't miss "eggs", nor one that lists "eggs" miss "egg". A form that
// the store listed keeps its meaning. Any other is an allergen if one of its listed forms is.
fn Table.add_other_forms(edit self) {
  listed = copy @phrases
  for phrase, meaning in listed {
    for form in other_forms(phrase) {
      if listed.has(form) { continue }
      earlier = @phrases.get(form) else meaning
      both = combined(earlier, meaning)
      @put(form, both else if meaning is :exception { earlier } else { meaning })
    }
  }
}

// The phrase's plural, and each phrase that has this one as its plural.
fn other_forms(phrase: [Text]) -> List<List<Text>> {
  last = phrase.last() else panic("a phrase has a word")
  before = phrase[..phrase.size - 1]
  var forms = ([plural(last)] + singulars(last)).map(word => before + [word])

  // Letters and digits never share a key, so the s of "E220s" has its own.
  if last == "s" and before.last() is some(key) and key.bytes is ['0'..='9', ..] {
    forms.push(before)
  }

  forms
}

// Spelling can't tell "anchovies" from "brownies", so a word may have more than one.
fn singulars(word: Str) -> List<Text> {
  var found = List<Text>()
  for (ending, replacement) in [("s", ""), ("es", ""), ("ies", "y")] {
    stem = word.strip_suffix(ending) else continue
    singular = "{stem}{replacement}"
    if not stem.is_empty() and plural(singular) == word { found.push(singular) }
  }

  found
}

fn plural(word: Str) -> Text {
  if ["s", "x", "z", "ch", "sh"].any(ending => word.ends_with(ending)) { return "{word}es" }
  if word.strip_suffix("y") is some(stem)
      and not ["a", "e", "o", "u"].any(vowel => stem.ends_with(vowel)) {
    return "{stem}ies"
  }

  "{word}s"
}

fn Table.put(edit self, take phrase: List<Text>, take meaning: Meaning) {
  proved require is_named(meaning, @names)

  @longest = max(@longest, phrase.size)
  if meaning is :allergen(_) { @spellings.add(phrase) }
  @phrases[phrase] = meaning
}
