// Works out what a part's brackets hold on a dish's label, from its supplier's statement.
import ./allergens { Table }
import ./brackets
import ./matching { Judged }
import ./review { Review }
import ./sentences
import ./statement { Paragraph }
import ./tokens { Gap, Token }
import ./vocabulary

pub const comma: List<Judged> = matching.added_wording(",")

data Sentence {
  gap: Gap,          // the widest since the sentence before, where a warning counts as a blank line
  interrupts: Bool,  // it's a "Contains:" line, and nothing else ends the sentence before
  words: List<Judged>,
}

spec fn words_of(all: [Sentence]) -> [Judged] { all.flat_map(sentence => sentence.words) }

spec fn kept_words(all: [Sentence], listed: Table) -> [Judged] {
  words_of(all.filter(sentence => not only_names_allergens(sentence.words, listed)))
}

spec fn outside_warnings(paragraphs: [Paragraph]) -> [Judged] {
  paragraphs
    .filter(paragraph => paragraph.role is :ingredients)
    .flat_map(paragraph => paragraph.words)
}

// The words and their marks, apart from spaces, commas and full stops.
spec fn essence(words: [Judged]) -> [(Text, Bool)] {
  words
    .filter(word => word.token.key is not "," | ".")
    .map(word => (word.token.text, word.is_allergen()))
}

spec fn is_heading(words: [Judged]) -> Bool {
  match words {
    [] => true
    [word] => word.token.key == "ingredients"
    [word, colon] => word.token.key == "ingredients" and colon.token.key == ":"
    else => false
  }
}

spec fn is_allergen_or_link(word: Judged) -> Bool {
  word.is_allergen() or word.token.key is "," | "and" | "-"
}

pub fn of(paragraphs: [Paragraph], listed: Table) -> List<Judged> {
  // Apart from the heading and the sentences that only name allergens, all is kept in its order.
  claim if succeeds {
    essence(result)
      == essence(kept_words(without_heading(ingredient_sentences(paragraphs)), listed))
  }

  // So nothing can close the part's own bracket, or leave it open.
  claim if succeeds { brackets.is_balanced(result.map(word => word.token)) }

  check_warnings_can_move(paragraphs)
  var words = joined(without_heading(ingredient_sentences(paragraphs)), listed)
  if words.last()?.token.key is some("." | ",") { _ = words.pop() }
  if not words.any(word => word.token.kind is :word | :number) { fail Review.nothing_left }
  _ = brackets.depths(words.map(word => word.token)) catch _ { panic("sentences are kept whole") }
  words
}

fn check_warnings_can_move(paragraphs: [Paragraph]) {
  for at in 1..paragraphs.size {
    if paragraphs[at].role is not :warning { continue }
    warning = paragraphs[at].tokens()
    if not stands_alone(paragraphs[at - 1].tokens(), warning) {
      fail Review.attached_warning(warning[0].position)
    }
  }
}

// Whether a warning still makes sense away from the section before it. That isn't so of the one in
// "Rind not suitable for consumption", which begins in the middle of both a sentence and a line.
fn stands_alone(before: [Token], warning: [Token]) -> Bool {
  require before.size > 0, warning.size > 0

  if warning[0].starts_line() or warning[0].kind is :open(_) { return true }
  if sentences.up_to_stop(before)?.last() is some(last)
      and (vocabulary.is_abbreviation(last) or vocabulary.may_be_abbreviation(last)) {
    word = warning.first_where(token => token.kind is :word) else panic("a warning has a word")
    return not word.has_small_initial()
  }

  sentences.ends_sentence(before, warning)
}

// All but the warnings.
fn ingredient_sentences(paragraphs: [Paragraph]) -> List<Sentence> {
  claim if succeeds { words_of(result) == outside_warnings(paragraphs) }

  var found = List<Sentence>()
  for at, paragraph in paragraphs {
    if paragraph.role is :warning { continue }
    follows_warning = at > 0 and paragraphs[at - 1].role is :warning
    found.append(sentences_in(paragraph, follows_warning))
  }

  found
}

fn sentences_in(paragraph: Paragraph, follows_warning: Bool) -> List<Sentence> {
  claim if succeeds { words_of(result) == paragraph.words }

  var found = List<Sentence>(), start = 0
  run = paragraph.tokens()
  sizes = sentence_sizes(run)
  for at, size in sizes {
    invariant start == sizes[..at].sum()
      and 0 <= start <= paragraph.words.size
      and words_of(found) == paragraph.words[..start]

    words = paragraph.words[start..start + size]
    gap: Gap = if start == 0 and follows_warning { :blank_line } else { words[0].token.gap }
    interrupts = start > 0 and not sentences.ends_sentence(run[..start], run[start..])
    found.push(Sentence { gap, interrupts, words })
    start += size
  }

  found
}

// In a dish, a "Contains:" line begins a sentence too.
fn sentence_sizes(run: [Token]) -> List<Int> {
  claim if succeeds {
    result.sum() == run.size and every size in result { size > 0 }
  }

  depths = brackets.depths(run)
  var sizes = List<Int>(), start = 0
  for end in 1..run.size + 1 {
    if end < run.size and depths[end] > 0 { continue }
    if end == run.size
        or sentences.ends_sentence(run[..end], run[end..])
        or is_contains_line(run[end..]) {
      sizes.push(end - start)
      start = end
    }
  }

  sizes
}

fn is_contains_line(rest: [Token]) -> Bool {
  [word, colon, ..] = rest else return false
  word.starts_line() and word.key == "contains" and colon.key == ":"
}

fn without_heading(take all: List<Sentence>) -> List<Sentence> {
  claim any size in 0..=min(2, words_of(old all).size) {
    is_heading(words_of(old all)[..size]) and words_of(result) == words_of(old all)[size..]
  }

  if all.size > 0 {
    all[0].words.remove_range(0, opening_size(all[0].words, "ingredients"))
  }

  all
}

// How many tokens this word and any colon take at the start, or 0 if it isn't there.
fn opening_size(words: [Judged], key: Str) -> Int {
  if words.first()?.token.key != key { return 0 }
  if words.get(1)?.token.key == ":" { 2 } else { 1 }
}

fn joined(all: [Sentence], listed: Table) -> List<Judged> {
  claim essence(result) == essence(kept_words(all, listed))

  var words = List<Judged>(), gap = Gap.touching
  for at, sentence in all {
    invariant essence(words) == essence(kept_words(all[..at], listed))

    if Int(sentence.gap) > Int(gap) { gap = sentence.gap }
    if sentence.words.is_empty() or only_names_allergens(sentence.words, listed) {
      if sentence.interrupts { gap = :blank_line }  // or the foods around it would run together
      continue
    }

    add_sentence(edit words, sentence.words, gap)
    gap = :touching
  }

  words
}

fn add_sentence(edit words: List<Judged>, sentence: [Judged], gap: Gap) {
  require sentence.size > 0
  claim essence(words) == essence(old words) + essence(sentence)

  if gap is :blank_line
      and words.last() is some(last)
      and last.token.key is not "." | "," | ";" | ":" {
    words.extend(comma)
  }

  words.push(sentence[0].with_gap(if words.is_empty() { :touching } else { gap }))
  words.extend(sentence[1..])
}

// This is true of "Contains: milk and eggs.", which the dish's own "Contains:" line replaces.
fn only_names_allergens(sentence: [Judged], listed: Table) -> Bool {
  // No other food is lost with such a sentence.
  claim if result {
    sentence.size > 0 and sentence[0].token.key == "contains" and every at in 1..sentence.size {
      is_allergen_or_link(sentence[at]) or sentence[at].token.key is ":" | "." | "!"
    }
  }

  start = opening_size(sentence, "contains")
  if start == 0 { return false }
  rest = sentence[start..]
  list = if rest.last()?.token.key is some("." | "!") { rest[..rest.size - 1] } else { rest }
  list.any(word => word.is_allergen()) and is_list_of_names(list, listed)
}

// A name may have "and" in it, so this tries each way to divide the list.
fn is_list_of_names(list: [Judged], listed: Table) -> Bool {
  claim if result {
    every word in list { is_allergen_or_link(word) }
  }

  max_name_size = 2 * listed.longest  // Hyphens don't count toward a phrase's length.
  var is_list_up_to = List.filled(list.size + 1, false)
  is_list_up_to[0] = true
  for start in 0..list.size {
    invariant is_list_up_to.size == list.size + 1 and every size, is_list in is_list_up_to {
      if is_list {
        every at in 0..size { is_allergen_or_link(list[at]) }
      }
    }

    if not is_list_up_to[start] { continue }
    if is_link(list[start]) { is_list_up_to[start + 1] = true }
    for end in start + 1..min(start + max_name_size, list.size) + 1 {
      if (end == list.size or is_link(list[end])) and is_name(list[start..end], listed) {
        is_list_up_to[end] = true
      }
    }
  }

  is_list_up_to[list.size]
}

fn is_link(word: Judged) -> Bool { word.token.key is "," | "and" }

// A name that's hidden by a longer exception wouldn't reach the "Contains:" line.
fn is_name(words: [Judged], listed: Table) -> Bool {
  words.all(word => word.is_allergen() or word.token.key == "-")
    and listed.is_name(words.map(word => word.token))
}
