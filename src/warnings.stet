// Finds where a may-contain warning starts in its sentence, and refuses one whose bounds are
// unclear.
import ./brackets
import ./review { Review }
import ./sentences
import ./tokens { Token }
import ./vocabulary

pub spec fn has_no_warning(run: [Token], start: Int, end: Int) -> Bool {
  0 <= start <= end <= run.size and every at in start..end {
    not vocabulary.opens_warning(run[at..])
      and not vocabulary.hints_at_warning(run[at..])
      and not (vocabulary.says_may_have(run[at..]) and is_first_word(run, at))
  }
}

// Only a lead-in comes before it in its sentence, and the stop before that isn't one as in "etc.".
spec fn is_first_word(run: [Token], at: Int) -> Bool {
  any start in 0..=at {
    is_lead_in_between(run, start, at)
      and sentences.is_one_sentence(run, start, at + 1)
      and not sentences.may_end_in_abbreviation(run[..start])
  }
}

spec fn is_lead_in_between(run: [Token], start: Int, end: Int) -> Bool {
  0 <= start <= end <= run.size
    and every at in start..end { vocabulary.is_lead_in_or_sign(run[at]) }
}

// Only a lead-in comes before the words that open the warning, so it takes no ingredient with it.
pub spec fn begins_as_warning(run: [Token], start: Int, end: Int) -> Bool {
  0 <= start <= end <= run.size and any opener_at in start..end {
    is_opener(run, opener_at) and every at in start..opener_at { may_lead_in(run[at]) }
  }
}

// "May have" and the like open no warning unless a sentence could begin with them.
spec fn is_opener(run: [Token], at: Int) -> Bool {
  0 <= at <= run.size
    and (vocabulary.opens_warning(run[at..])
      or (vocabulary.says_may_have(run[at..]) and may_be_first_word(run, at)))
}

spec fn may_be_first_word(run: [Token], at: Int) -> Bool {
  at < run.size and any start in 0..=at {
    follows_break(run, start)
      and (is_lead_in_between(run, start, at)
        or every between in start..at { may_lead_in(run[between]) })
  }
}

spec fn follows_break(run: [Token], at: Int) -> Bool {
  0 <= at < run.size
    and (at == 0
      or run[at].gap is :line_break | :blank_line
      or sentences.up_to_stop(run[..at]) is not none)
}

spec fn may_lead_in(token: Token) -> Bool {
  vocabulary.is_lead_in(token)
    or token.kind is :open(_)
    or (token.kind is :symbol and not token.is_separator())
    or token.key is "product" | "products" | ":" | "-" | "!" | "." | "*"
}

// Returns where a warning starts in the sentence at run[first..end]. Fails if an ingredient could
// be taken for part of the warning, or a part of the warning for an ingredient.
pub fn find(run: [Token], depths: [Int], first: Int, end: Int) -> Int? {
  require 0 <= first < end <= run.size
  proved require sentences.is_one_sentence(run, first, end)
  proved require depths.size == run.size,
    every at, depth in depths { 0 <= depth == brackets.depth_at(run, at) }
  claim if succeeds { has_no_warning(run, first, result else end) }
  claim if succeeds and result is some(found) { begins_as_warning(run, found, end) }

  opener_at = try find_opener(run, first, end)
  position = run[opener_at].position
  sentence = run[first..end]
  offset = lead_in_start(sentence, opener_at - first)
  start = first + offset
  is_nested = depths[start] > 0
  if is_nested and not fills_last_brackets(sentence, depths[first..end], offset) {
    fail Review.nested_warning(position)
  }

  warning = run[opener_at..end]
  if may_run_on(warning) or (end < run.size and may_be_cut_short(warning, run[end])) {
    fail Review.unclear_warning(position)
  }

  if is_nested { return start - 1 }

  // In "flour, may contain nuts, milk", the milk could be of either kind.
  if not is_set_apart(sentence, offset) and run[start..end].any(token => token.is_separator()) {
    fail Review.unclear_warning(position)
  }

  start
}

fn find_opener(run: [Token], first: Int, end: Int) -> Int? {
  require 0 <= first <= end <= run.size
  proved require sentences.is_one_sentence(run, first, end)
  claim if succeeds { has_no_warning(run, first, result else end) }
  claim if succeeds and result is some(found) { first <= found < end and is_opener(run, found) }

  for at in first..end {
    if vocabulary.opens_warning(run[at..]) {
      check_opener_is_whole(run, at, end)
      return at
    }

    if vocabulary.says_may_have(run[at..]) and begins_sentence(run, first, at) {
      // Other wording may follow, as in "may have been made in a bakery".
      for later in at + 1..end { check_opener_is_whole(run, later, end) }
      return at
    }

    if vocabulary.hints_at_warning(run[at..]) { fail Review.unclear_warning(run[at].position) }
  }

  none
}

// This looks past the end of the sentence, since a blank line could part "may" from "contain".
fn check_opener_is_whole(run: [Token], at: Int, end: Int) {
  if vocabulary.opens_warning(run[at..]) and not vocabulary.opens_warning(run[at..end]) {
    fail Review.unclear_warning(run[at].position)
  }
}

// Whether a sentence begins with the "may have" at run[at], or with a lead-in before it.
fn begins_sentence(run: [Token], first: Int, at: Int) -> Bool {
  require 0 <= first <= at < run.size - 1
  proved require sentences.is_one_sentence(run, first, at + 1)
  claim if succeeds {
    if result { may_be_first_word(run, at) } else { not is_first_word(run, at) }
  }

  word_before = run[first..at].find_last_where(token => not vocabulary.is_lead_in_or_sign(token))
  if word_before is not none {
    return capital_begins_sentence(run, first + lead_in_start(run[first..], at - first), at)
  }

  if sentences.may_end_in_abbreviation(run[..first]) {
    return capital_begins_sentence(run, first, at)
  }

  // A blank line could part "nuts" from "may be present".
  has_no_stop = 0 < first == at and sentences.up_to_stop(run[..first]) is none
  if has_no_stop and run[at].text != "May" and vocabulary.hints_at_warning(run[at..]) {
    fail Review.unclear_warning(run[at].position)
  }

  true
}

// After a stop that may not end a sentence, or a line that has none, only a capital shows that one
// begins at run[start]. Fails if the word after the "may" at run[at] has a capital too.
fn capital_begins_sentence(run: [Token], start: Int, at: Int) -> Bool {
  require 0 < start <= at < run.size - 1
  claim if succeeds and result { follows_break(run, start) }

  starts_line = run[start].gap is :line_break and not vocabulary.leads_on(run[start - 1])
  if not starts_line and sentences.up_to_stop(run[..start]) is none { return false }
  word = run[start..at].first_where(token => token.kind is :word) else run[at]
  if word.has_small_initial() { return false }
  if run[at + 1].text[0] is 'A'..='Z' { fail Review.unclear_warning(run[at].position) }
  true
}

fn lead_in_start(sentence: [Token], opener_at: Int) -> Int {
  require 0 <= opener_at <= sentence.size
  claim 0 <= result <= opener_at and every at in result..opener_at { may_lead_in(sentence[at]) }

  var start = opener_at
  for at, token in reverse sentence[..opener_at] {
    // "Product" joins the warning after "this", but not in the ingredient "egg product".
    if at > 0 and token.key is "product" | "products" { continue }

    // This could be a bullet, a quote or a footnote's mark.
    is_opening_sign = token.kind is :symbol
      and not vocabulary.carries_on(token)
      and (at == 0 or token.gap is not :touching)
    if vocabulary.is_lead_in(token) or is_opening_sign {
      start = at
    } else if token.key is not ":" | "-" | "!" | "." | "*" {
      break
    }
  }

  start
}

// This is true of "salt (may contain nuts).", whose warning can be set apart without moving it.
fn fills_last_brackets(sentence: [Token], depths: [Int], start: Int) -> Bool {
  if depths[start - 1] > 0 { return false }
  size = depths[start..].find(0) else return true
  sentence[start + size..].all(token => token.is_stop() or sentences.is_closing_sign(token))
}

// Whether this warning, if it follows an ingredient, has brackets that may hold that one's own
// list. In "pesto (made in our kitchen from basil, cashews)", the cashews are an ingredient.
pub fn may_share_brackets(warning: [Token]) -> Bool {
  if warning[0].kind is not :open(_) { return false }
  is_may = warning.first_where(token => token.kind is :word)?.key == "may"
  warning.any(token => token.key == ";" or (token.key == "," and not is_may))
}

fn is_set_apart(sentence: [Token], start: Int) -> Bool {
  before = sentence.get(start - 1) else return true
  first = sentence[start]
  starts_line = first.starts_line() and not first.has_small_initial()
  before.key == "." or first.key is "this" | "these" or (starts_line and not before.is_separator())
}

// Looks for signs that a warning goes on past the stop or the blank line that seems to end it.
fn may_be_cut_short(warning: [Token], next: Token) -> Bool {
  last_at = warning.find_last_where(
    token => not token.is_stop() and token.key != "..." and not sentences.is_closing_sign(token)
  ) else panic("a warning starts with a word")
  last = warning[last_at]
  second_last = warning.get(last_at - 1)?.key
  if vocabulary.leads_on(last) or second_last == "following" { return true }
  if vocabulary.says_may_have(warning) and vocabulary.continues_may_have(last, next) { return true }
  if last.key == "traces" and second_last is some("contain" | "contains") { return true }
  if next.key is "and" | "or" | "&" | "that" | "which" { return true }
  if next.has_small_initial() and vocabulary.carries_on(next) { return true }

  stopped = sentences.up_to_stop(warning) else return false
  word = stopped[stopped.size - 1]
  is_initial =
    word.key.size == 1 and next.key.size == 1 and next.kind is :word and next.gap is :touching
  is_initial or vocabulary.may_be_abbreviation(word)
}

// Looks for signs that a warning has ended before its sentence does: a line break between words
// that don't belong together, something like "Contains milk" or "Filling:", or a stop.
fn may_run_on(warning: [Token]) -> Bool {
  is_may_have = vocabulary.says_may_have(warning)
  for at in 1..warning.size {
    before = warning[at - 1]
    token = warning[at]
    continues = is_may_have and vocabulary.continues_may_have(before, token)
    if token.gap is :line_break and not (continues or is_wrapped(before, token)) { return true }
    if token.key == "contains" and before.key != "may" { return true }
    if vocabulary.is_heading(before) and vocabulary.may_name_food(token) { return true }
    if token.key == ":" and not introduces_list(warning[..at]) { return true }
    if sentences.has_doubtful_stop(warning[..at], token) { return true }
  }

  false
}

// A stop is left to sentences.has_doubtful_stop.
fn is_wrapped(before: Token, after: Token) -> Bool {
  before.key == "." or vocabulary.leads_on(before) or vocabulary.carries_on(after)
}

// The last word may be a noun, as in "the following allergens".
fn introduces_list(before_colon: [Token]) -> Bool {
  ending = before_colon.last_items(2)
  ending[0].key is "following" | "may" or vocabulary.opens_list(ending[ending.size - 1])
}
