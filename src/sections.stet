// Tells a statement's may-contain warnings from its ingredients.
import ./brackets
import ./review { Review }
import ./tokens { Token }
import ./vocabulary

pub type Role = ingredients | warning

// Each section starts a new line on the label.
pub data Section { role: Role, tokens: List<Token> }

// A warning runs to the end of its sentence.
pub fn split(run: [Token]) -> List<Section> {
  claim if succeeds { result.flat_map(section => section.tokens) == run }
  claim if succeeds { brackets.is_balanced(run) }

  starts = section_starts(run, brackets.depths(run))
  var sections = List<Section>(), role = Role.ingredients, start = 0
  for at in 0..run.size {
    invariant 0 <= start <= at and sections.flat_map(section => section.tokens) == run[..start]

    next_role = starts.get(at) else continue
    if at > start { sections.push(Section { role, tokens: run[start..at] }) }
    role = next_role
    start = at
  }

  if start < run.size { sections.push(Section { role, tokens: run[start..] }) }
  sections
}

fn section_starts(run: [Token], depths: [Int]) -> Map<Int, Role> {
  var starts = Map<Int, Role>(), start = 0
  for end in 1..=run.size {
    if end < run.size and (depths[end] > 0 or not ends_sentence(run[..end], run[end])) { continue }
    warning_at = find_warning(run[start..], depths[start..end])

    // Words before a warning in its sentence could be of either kind, so they get their own line.
    if warning_at is not none or run[start].gap is :blank_line { starts[start] = :ingredients }
    if warning_at is some(offset) {
      starts[start + offset] = :warning
      starts[end] = :ingredients
    }

    start = end
  }

  starts
}

fn ends_sentence(before: [Token], next: Token) -> Bool {
  last = before[before.size - 1]
  if next.key is "." | "!" | "," | ";" | ":" { return false }
  if next.kind is :number and next.gap is :touching { return false }  // as in ".5%"
  if next.gap is :blank_line { return last.key is not "," | ";" | ":" }
  stopped = up_to_stop(before) else return false
  word = stopped[stopped.size - 1]
  if (word.key == "e" and next.key == "g") or (word.key == "i" and next.key == "e") { return false }

  // Neither "e.g." nor "i.e." ends a sentence, and nor does "Warning!".
  not ends_with_latin(stopped)
    and word.key is not "warning" | "caution"
    and not vocabulary.is_abbreviation(word)
}

// If these tokens end with a stop, or a stop and a bracket, returns those before it.
fn up_to_stop(run: [Token]) -> [Token]? {
  size = run.size - if run[run.size - 1].kind is :close(_) { 2 } else { 1 }
  if size > 0 and run[size].key is "." | "!" { run[..size] } else { none }
}

fn ends_with_latin(run: [Token]) -> Bool {
  run.last_items(3).map(token => token.key).join("") is "e.g" | "i.e"
}

// Returns where a warning starts in the first sentence of `rest`, whose depths are given. Fails if
// an ingredient could be taken for part of the warning, or a part of the warning for an ingredient.
fn find_warning(rest: [Token], depths: [Int]) -> Int? {
  sentence = rest[..depths.size]
  opener_at = try find_opener(rest, sentence.size)
  position = sentence[opener_at].position
  start = lead_in_start(sentence, opener_at)
  is_nested = depths[start] > 0
  if is_nested and not fills_last_brackets(sentence, depths, start) {
    fail Review.nested_warning(position)
  }

  is_cut_short = sentence.size < rest.size and vocabulary.needs_more(sentence[sentence.size - 1])
  if is_cut_short or may_run_on(sentence[opener_at..]) { fail Review.unclear_warning(position) }
  if is_nested { return start - 1 }

  // In "flour, may contain nuts, milk", the milk could be of either kind.
  if not is_set_apart(sentence, start) and sentence[start..].any(token => token.is_separator()) {
    fail Review.unclear_warning(position)
  }

  start
}

// This looks past the end of the sentence, since a blank line could part "may" from "contain".
fn find_opener(rest: [Token], sentence_size: Int) -> Int? {
  for at in 0..sentence_size {
    opens = vocabulary.opens_warning(rest[at..])
    if opens and vocabulary.opens_warning(rest[at..sentence_size]) { return at }
    if opens or vocabulary.closes_warning(rest[at..]) {
      fail Review.unclear_warning(rest[at].position)
    }
  }

  none
}

fn lead_in_start(sentence: [Token], opener_at: Int) -> Int {
  var start = opener_at
  for at, token in reverse sentence[..opener_at] {
    // "Product" joins the warning after "this", but not in the ingredient "egg product".
    if at > 0 and token.key is "product" | "products" { continue }
    is_footnote_mark = token.key is "*" | "†" and (at == 0 or token.gap is not :touching)
    if vocabulary.is_lead_in(token) or is_footnote_mark {
      start = at
    } else if token.key is not ":" | "-" | "–" | "!" | "." | "*" {
      break
    }
  }

  start
}

// This is true of "salt (may contain nuts).", whose warning can be set apart without moving it.
fn fills_last_brackets(sentence: [Token], depths: [Int], start: Int) -> Bool {
  if depths[start - 1] > 0 { return false }
  size = depths[start..].find(0) else return true
  sentence[start + size..].all(token => token.key is "." | "!")
}

fn is_set_apart(sentence: [Token], start: Int) -> Bool {
  before = sentence.get(start - 1) else return true
  first = sentence[start]
  starts_line = first.gap is :line_break | :blank_line and first.text[0] is not 'a'..='z'
  before.key == "." or first.key is "this" | "these" or (starts_line and not before.is_separator())
}

// Looks for signs that a warning lacks its full stop: something like "Contains milk" or "Filling:",
// two foods with only a line break between them, or a stop that an abbreviation may have taken.
fn may_run_on(warning: [Token]) -> Bool {
  for at in 1..warning.size {
    before = warning[at - 1]
    follows_food = vocabulary.may_name_food(before) or before.kind is :close(_)
    if follows_food and warning[at].gap is :line_break and vocabulary.may_name_food(warning[at]) {
      return true
    }

    if warning[at].key == "contains" and before.key != "may" { return true }
    if warning[at].key == ":" and not introduces_list(warning[..at]) { return true }
    if has_doubtful_stop(warning[..at], warning[at]) { return true }
  }

  false
}

// These words can come last in a sentence, as in "1% max. Sugar", which "incl." and "e.g." can't.
fn has_doubtful_stop(before: [Token], next: Token) -> Bool {
  stopped = up_to_stop(before) else return false
  if next.kind is not :word or ends_with_latin(stopped) { return false }
  word = stopped[stopped.size - 1]
  word.key is "g" | "min" | "max" | "warning" | "caution"
    or (word.key == "inc" and next.text[0] is not 'a'..='z')
}

// The last word may be a noun, as in "the following allergens".
fn introduces_list(before_colon: [Token]) -> Bool {
  ending = before_colon.last_items(2)
  ending[0].key is "following" | "may" or vocabulary.opens_list(ending[ending.size - 1])
}
