// Reads the supplier's own emphasis marks: tags such as <b>, and pairs of asterisks or underscores.
import ./review { Review }
import ./source { Character, brackets_in, values }
import ./tokens

const emphasis_tags: List<Text> = ["b", "strong", "i", "em", "u"]

// How many characters an emphasis tag takes at the start, or 0 if there's none.
spec fn tag_size(rest: [Char]) -> Int {
  claim 0 <= result <= rest.size

  match rest.map(c => c.lower_ascii()) {
    ['<', 'b' | 'i' | 'u', '>', ..] => 3
    ['<', '/', 'b' | 'i' | 'u', '>', ..] | ['<', 'e', 'm', '>', ..] => 4
    ['<', '/', 'e', 'm', '>', ..] => 5
    ['<', 's', 't', 'r', 'o', 'n', 'g', '>', ..] => 8
    ['<', '/', 's', 't', 'r', 'o', 'n', 'g', '>', ..] => 9
    else => 0
  }
}

pub spec fn untagged(rest: [Char]) -> [Char] {
  first = rest.first() else return []
  if tag_size(rest) > 0 { untagged(rest[tag_size(rest)..]) } else { [first] + untagged(rest[1..]) }
}

pub spec fn unstarred(run: [Char]) -> [Char] { run.filter(c => c is not '*' | '_') }

spec fn has_mark_before_word(run: [Char]) -> Bool {
  any at in 1..run.size { run[at - 1] is '*' | '_' and may_start_wording(run[at]) }
}

fn may_start_wording(c: Char) -> Bool {
  source.is_letter(c) or c is '0'..='9' | '(' | '[' | '{' | '"' | '“' | '‘'
}

// Removes the marks, and sets `has_supplier_marks` on what they enclosed.
pub fn strip(characters: [Character]) -> List<Character> {
  // Apart from tags, asterisks and underscores, no character is lost, added or moved.
  claim if succeeds {
    unstarred(values(result)) == unstarred(untagged(values(characters)))
  }

  claim if succeeds {
    brackets_in(values(result)) == brackets_in(values(characters))
  }

  // If no mark comes just before any wording, as in "sugar*, cocoa**", they all stay.
  claim if succeeds and not has_mark_before_word(untagged(values(characters))) {
    values(result) == untagged(values(characters))
  }

  // Nothing that's left could pass for one of the label's own marks.
  claim if succeeds {
    every at in 1..result.size {
      if result[at - 1].value == '<' {
        result[at].value != '/' and not source.is_letter(result[at].value)
      }
    }
  }

  plain = without_pairs(without_tags(characters))
  proof tags_have_no_brackets(values(characters))
  proof stars_are_no_brackets(untagged(values(characters)))
  proof stars_are_no_brackets(values(plain))
  for at, character in plain {
    if starts_with_markup(plain[at..]) { fail Review.unknown_markup(character.position) }
  }

  plain
}

fn without_tags(characters: [Character]) -> List<Character> {
  claim values(result) == untagged(values(characters))

  var kept = List<Character>(), open_tags = Set<Text>(), at = 0
  while at < characters.size {
    invariant values(kept) + untagged(values(characters)[at..]) == untagged(values(characters))

    prove values(characters)[at..] == values(characters[at..])
    if leading_tag(characters[at..]) is some(tag) {
      if tag.closes { _ = open_tags.swap_remove(tag.name) } else { open_tags.add(tag.name) }
      at += tag.size
    } else {
      kept.push(Character { ..characters[at], has_supplier_marks: not open_tags.is_empty() })
      at += 1
    }
  }

  kept
}

data Tag { name: Text, closes: Bool, size: Int }

fn leading_tag(rest: [Character]) -> Tag? {
  require rest.size > 0
  claim if result is some(tag) {
    0 < tag.size == tag_size(values(rest))
  } else {
    tag_size(values(rest)) == 0
  }

  if rest[0].value != '<' { return none }
  closes = rest.get(1)?.value == '/'
  start = if closes { 2 } else { 1 }
  name = try emphasis_tags.first_where(name => is_named(rest[start..], name))
  Tag { name, closes, size: start + name.size + 1 }
}

fn is_named(rest: [Character], name: Str) -> Bool {
  rest.get(name.size)?.value == '>'
    and every at, letter in name.bytes { rest[at].value.lower_ascii() == Char(letter) }
}

// Two equal marks, each of `size` characters, which start at `open` and at `close`.
data Pair { open: Int, close: Int, size: Int }

fn without_pairs(take characters: List<Character>) -> List<Character> {
  claim unstarred(values(result)) == unstarred(values(old characters))
  claim has_mark_before_word(values(old characters)) or values(result) == values(old characters)

  var is_mark = List.filled(characters.size, false)
  for pair in pairs(characters) {
    invariant every index, is_dropped in is_mark {
      if is_dropped { (old characters)[index].value is '*' | '_' }
    }

    for at in pair.open..pair.close + pair.size {
      characters[at].has_supplier_marks = true
      if at < pair.open + pair.size or at >= pair.close { is_mark[at] = true }
    }
  }

  var kept = List<Character>()
  for at, character in characters {
    invariant is_mark.has(true) or values(kept) == values(characters)[..at]

    if not is_mark[at] { kept.push(character) }
  }

  kept
}

// A run of asterisks, or one of underscores.
data Mark { value: Char, start: Int, size: Int, depth: Int }

// Asterisks also point to footnotes, and those have to stay. So a pair is within one sentence, and
// a pair of single ones is within one ingredient and the same brackets.
fn pairs(characters: [Character]) -> List<Pair> {
  claim every pair in result {
    are_marks(characters, pair.open, pair.size) and are_marks(characters, pair.close, pair.size)
  }

  claim has_mark_before_word(values(characters)) or result.is_empty()

  var found = List<Pair>(), openers = List<Mark>(), depth = 0, at = 0
  while at < characters.size {
    invariant every opener in openers { are_marks(characters, opener.start, opener.size) }
    invariant has_mark_before_word(values(characters)) or (openers.is_empty() and found.is_empty())

    c = characters[at].value
    if c is not '*' | '_' {
      kind = tokens.kind_of(c)
      if kind is :open(_) { depth += 1 } else if kind is :close(_) { depth -= 1 }
      if c is ',' | ';' or kind is :close(_) {
        openers.retain(opener => opener.size > 1 or (kind is :close(_) and opener.depth <= depth))
      }

      if ends_sentence(characters[..at], c) { openers.clear() }
      at += 1
      continue
    }

    size = characters[at..].find_where(next => next.value != c) else (characters.size - at)
    mark = Mark { value: c, start: at, size, depth }
    before = characters.get(at - 1)?.value else ' '
    after = characters.get(at + size)?.value else ' '

    // Before a number or a bracket, a mark that touches a word is that word's, as in "sugar**5%".
    is_set_off = before.is_space() or before is ',' | ';' | ':' | '(' | '[' | '{'
    starts_word = source.is_letter(after) or (is_set_off and may_start_wording(after))
    at += size

    // In "skimmed_milk_powder", taking the marks out would run three words into one.
    if size == 1 and source.is_letter(before) and starts_word { continue }
    may_close = not before.is_space() and (source.is_letter(before) or not starts_word)
    if may_close and closed_by(mark, openers, starts_word) is some(index) {
      opener = openers.remove(index)
      found.push(Pair { open: opener.start, close: mark.start, size: opener.size })
    } else if starts_word {
      openers.retain(opener => opener.value != c or opener.size != size)
      openers.push(mark)
    }
  }

  found
}

// This is true of the space after a stop, and of the end of a blank line.
fn ends_sentence(before: [Character], c: Char) -> Bool {
  if c.is_space() and before.last()?.value == '.' { return true }
  c == '\n'
    and before.last_where(last => last.value == '\n' or not last.value.is_space())?.value == '\n'
}

spec fn are_marks(characters: [Character], start: Int, size: Int) -> Bool {
  0 <= start <= start + size <= characters.size
    and every at in start..start + size { characters[at].value is '*' | '_' }
}

// A closing mark may run into a footnote's, as in "**milk***".
fn closed_by(mark: Mark, openers: [Mark], starts_word: Bool) -> Int? {
  equal = openers.find_where(opener => may_pair(opener, mark) and opener.size == mark.size)
  if equal is not none or starts_word { return equal }
  openers.find_last_where(opener => may_pair(opener, mark) and opener.size < mark.size)
}

fn may_pair(opener: Mark, mark: Mark) -> Bool {
  opener.value == mark.value and (opener.size > 1 or opener.depth == mark.depth)
}

// Looks for a tag such as <br>, or an entity such as &egrave;.
fn starts_with_markup(rest: [Character]) -> Bool {
  [first, second, ..] = rest else return false
  if first.value == '<' { return second.value == '/' or source.is_letter(second.value) }
  if first.value != '&' { return false }
  size = rest[1..].find_where(next => next.value is not 'a'..='z' | 'A'..='Z' | '0'..='9' | '#')
    else return false
  size > 1 and rest[1 + size].value == ';'
}

proof fn tags_have_no_brackets(run: [Char]) {
  decreases run.size
  claim brackets_in(untagged(run)) == brackets_in(run)

  if run.size > 0 {
    spec size = max(tag_size(run), 1)
    tags_have_no_brackets(run[size..])
    prove brackets_in(run[..tag_size(run)]).size == 0
  }
}

proof fn stars_are_no_brackets(run: [Char]) {
  claim brackets_in(unstarred(run)) == brackets_in(run)
}
