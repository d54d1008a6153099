// Reads the supplier's own emphasis marks: tags such as <b>, and pairs of asterisks or underscores.
import ./review { Review }
import ./source { Character }

const emphasis_tags: List<Text> = ["b", "strong", "i", "em", "u"]
const longest_tag = "</strong>".size

// Removes the marks, and sets `is_marked` on what they enclosed.
pub fn strip(characters: [Character]) -> List<Character> {
  plain = without_pairs(without_tags(characters))

  // This also keeps a supplier's text from passing for one of the label's own marks.
  for at, character in plain {
    if starts_with_markup(plain[at..]) { fail Review.unknown_markup(character.position) }
  }

  plain
}

fn without_tags(characters: [Character]) -> List<Character> {
  var kept = List<Character>(), open_tags = Set<Text>(), at = 0
  while at < characters.size {
    if leading_tag(characters[at..]) is some(tag) {
      if tag.strip_prefix("/") is some(name) {
        _ = open_tags.swap_remove(name)
      } else {
        open_tags.add(tag)
      }

      at += tag.size + "<>".size
    } else {
      kept.push(Character { ..characters[at], is_marked: not open_tags.is_empty() })
      at += 1
    }
  }

  kept
}

// Returns what's between an emphasis tag's angle brackets.
fn leading_tag(rest: [Character]) -> Text? {
  if rest[0].value != '<' { return none }
  end = try rest.first_items(longest_tag).find_where(character => character.value == '>')
  tag = source.text_of(rest[1..end]).lower_ascii()
  if emphasis_tags.has(tag.trim_prefix("/")) { tag } else { none }
}

// Two equal marks, each of `size` characters, which start at `open` and at `close`.
data Pair { open: Int, close: Int, size: Int }

fn without_pairs(take characters: List<Character>) -> List<Character> {
  var is_mark = List.filled(characters.size, false)
  for pair in pairs(characters) {
    for at in pair.open..pair.close + pair.size {
      characters[at].is_marked = true
      if at < pair.open + pair.size or at >= pair.close { is_mark[at] = true }
    }
  }

  var kept = List<Character>()
  for at, character in characters {
    if not is_mark[at] { kept.push(character) }
  }

  kept
}

// A run of asterisks, or one of underscores.
data Mark { value: Char, start: Int, size: Int }

// Asterisks also point to footnotes, and those have to stay. So a pair is within one sentence, and
// a pair of single ones is within one ingredient.
fn pairs(characters: [Character]) -> List<Pair> {
  var found = List<Pair>(), openers = List<Mark>(), at = 0
  while at < characters.size {
    c = characters[at].value
    if c is not '*' | '_' {
      if c is ',' | ';' { openers.retain(opener => opener.size > 1) }
      if c.is_space() and at > 0 and characters[at - 1].value == '.' { openers.clear() }
      at += 1
      continue
    }

    size = characters[at..].find_where(next => next.value != c) else (characters.size - at)
    mark = Mark { value: c, start: at, size }
    before = characters.get(at - 1)?.value else ' '
    starts_word = source.is_letter(characters.get(at + size)?.value else ' ')
    at += size

    // In "skimmed_milk_powder", taking the marks out would run three words into one.
    if size == 1 and source.is_letter(before) and starts_word { continue }
    may_close = not before.is_space() and (source.is_letter(before) or not starts_word)
    if may_close and closed_by(mark, openers, starts_word) is some(index) {
      opener = openers.remove(index)
      found.push(Pair { open: opener.start, close: mark.start, size: opener.size })
    } else if starts_word {
      openers.retain(opener => opener.value != c or opener.size != size)
      openers.push(mark)
    }
  }

  found
}

// A closing mark may run into a footnote's, as in "**milk***".
fn closed_by(mark: Mark, openers: [Mark], starts_word: Bool) -> Int? {
  equal = openers.find_where(opener => opener.value == mark.value and opener.size == mark.size)
  if equal is not none or starts_word { return equal }
  openers.find_last_where(opener => opener.value == mark.value and opener.size < mark.size)
}

// Looks for a tag such as <br>, or an entity such as &egrave;.
fn starts_with_markup(rest: [Character]) -> Bool {
  [first, second, ..] = rest else return false
  if first.value == '<' { return second.value == '/' or source.is_letter(second.value) }
  if first.value != '&' { return false }
  size = rest[1..].find_where(next => next.value is not 'a'..='z' | 'A'..='Z' | '0'..='9' | '#')
    else return false
  size > 1 and rest[1 + size].value == ';'
}
