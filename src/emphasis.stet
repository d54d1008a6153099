// Compares the supplier's emphasis with the store's table.
import unicode
import ./matching { Judged }
import ./source { Position }
import ./statement { Paragraph }
import ./tokens { Token }
import ./vocabulary

pub type Problem = plain_allergen(names: List<Text>) | emphasized_exception | emphasized_unlisted

pub data Disagreement { position: Position, wording: Text, problem: Problem }

pub fn Disagreement.message(self) -> Text {
  explanation = match @problem {
    :plain_allergen(names) =>
      "is not emphasized by the supplier, but is {names.join(" and ")} in the table"
    :emphasized_exception => "is emphasized by the supplier, but is an exception in the table"
    :emphasized_unlisted => "is emphasized by the supplier, but is not in the table"
  }

  "\"{@wording}\" {explanation}"
}

// Whether this is what's wrong with the supplier's emphasis on a word.
spec fn is_problem(problem: Problem, words: [Judged], at: Int, capitals_count: Bool) -> Bool {
  word = words.get(at) else return false
  token = word.token
  is_emphasized = token.has_supplier_marks or (capitals_count and has_capitals_in_a_row(token.text))
  is_compared(words, at) and match problem {
    :plain_allergen(names) =>
      not is_emphasized and word.decider?.meaning is some(:allergen(listed)) and listed == names
    :emphasized_exception => is_emphasized and word.decider?.meaning is some(:exception)
    :emphasized_unlisted => is_emphasized
      and word.decider is none
      and (token.kind is :number or vocabulary.may_name_food(token))
  }
}

// Words are compared, but not the s of "goat's". So are numbers that have the supplier's marks, but
// not percentages.
spec fn is_compared(words: [Judged], at: Int) -> Bool {
  token = words.get(at)?.token else return false
  if token.key == "s" and words.get(at - 1)?.token.key == "'" { return false }
  token.kind is :word
    or (token.kind is :number and token.has_supplier_marks and words.get(at + 1)?.token.key != "%")
}

// The report gives the place and the wording of words[start..end].
spec fn quotes(found: Disagreement, words: [Judged], start: Int, end: Int) -> Bool {
  0 <= start < end <= words.size
    and found.position == words[start].token.position
    and found.wording.bytes == tokens.spelled(words[start..end].map(word => word.token))
}

spec fn points_to(found: Disagreement, words: [Judged], at: Int) -> Bool {
  any start in 0..=at {
    any end in at + 1..=words.size { quotes(found, words, start, end) }
  }
}

spec fn misses_nothing(reports: [Disagreement], words: [Judged], capitals_count: Bool) -> Bool {
  every at in 0..words.size { is_told(reports, words, at, capitals_count) }
}

spec fn is_told(reports: [Disagreement], words: [Judged], at: Int, capitals_count: Bool) -> Bool {
  every problem: Problem {
    if is_problem(problem, words, at, capitals_count) {
      any found in reports { found.problem == problem and points_to(found, words, at) }
    }
  }
}

spec fn is_true_of(found: Disagreement, words: [Judged], capitals_count: Bool) -> Bool {
  any at, word in words {
    found.position == word.token.position and is_problem(found.problem, words, at, capitals_count)
  }
}

pub fn disagreements(paragraphs: [Paragraph]) -> List<Disagreement> {
  // Every word whose emphasis disagrees with the table is in a report that says how.
  claim every paragraph in paragraphs {
    misses_nothing(
      result,
      paragraph.words,
      capitals_count_in(paragraph, is_in_capitals(paragraphs)),
    )
  }

  // There are no false reports.
  claim every found in result {
    any paragraph in paragraphs {
      is_true_of(found, paragraph.words, capitals_count_in(paragraph, is_in_capitals(paragraphs)))
    }
  }

  // If there's no report, the supplier made each allergen stand out, and put marks on no other
  // food.
  claim if result.is_empty() {
    every paragraph in paragraphs {
      every word in paragraph.words { agrees(word) }
    }
  }

  is_all_capitals = is_in_capitals(paragraphs)
  paragraphs.flat_map(
    paragraph => in_words(paragraph.words, capitals_count_in(paragraph, is_all_capitals))
  )
}

spec fn agrees(word: Judged) -> Bool {
  token = word.token
  if token.kind is not :word or token.key == "s" { return true }
  if word.is_allergen() {
    token.has_supplier_marks or has_capitals_in_a_row(token.text)
  } else {
    not (token.has_supplier_marks and vocabulary.may_name_food(token))
  }
}

// Capitals don't stand out in "MILK, SUGAR", though they're all that "MILK" alone could do.
fn is_in_capitals(paragraphs: [Paragraph]) -> Bool {
  var has_other_food = false
  for paragraph in paragraphs {
    if paragraph.role is :warning { continue }
    if has_small_letters(paragraph.words) { return false }
    if paragraph.words.any(
      word => vocabulary.may_name_food(word.token) and not word.is_allergen()
    ) {
      has_other_food = true
    }
  }

  has_other_food
}

fn capitals_count_in(paragraph: Paragraph, is_all_capitals: Bool) -> Bool {
  not is_all_capitals or has_small_letters(paragraph.words)
}

// Neighboring words with the same problem are reported together.
fn in_words(words: [Judged], capitals_count: Bool) -> List<Disagreement> {
  claim misses_nothing(result, words, capitals_count)
  claim every found in result { is_true_of(found, words, capitals_count) }
  claim if result.is_empty() {
    every word in words { agrees(word) }
  }

  problems = List.filled_by(words.size, at => problem_with(words, at, capitals_count))
  var found = List<Disagreement>(), start = 0
  while start < words.size {
    invariant every at in 0..start { is_told(found, words, at, capitals_count) }

    problem = problems[start] else {
      start += 1
      continue
    }

    end = report_end(words, problems, start)
    wording = matching.wording(words[start..end])
    report = Disagreement { position: words[start].token.position, wording, problem }
    prove quotes(report, words, start, end)
    prove every at in start..end { points_to(report, words, at) }
    found.push(report)
    start = end
  }

  found
}

fn report_end(words: [Judged], problems: [Problem?], start: Int) -> Int {
  require 0 <= start < words.size == problems.size
  claim start < result <= words.size
  claim every at in start..result { problems[at] is none or problems[at] == problems[start] }

  var end = start + 1
  for at in start + 1..words.size {
    token = words[at].token
    if problems[at] is not none and problems[at] != problems[start] { break }
    if problems[at] is not none or is_word_ending(token) {
      end = at + 1
    } else if token.key is not "-" | "'" {
      break
    }
  }

  end
}

// Emphasis on a heading, or on the words "may contain", says nothing about allergens.
fn problem_with(words: [Judged], at: Int, capitals_count: Bool) -> Problem? {
  require 0 <= at < words.size
  claim every problem: Problem {
    (result == problem) == is_problem(problem, words, at, capitals_count)
  }

  claim result is not none or agrees(words[at])

  token = words[at].token

  // Some suppliers give an additive by its number alone, as in "preservative (<b>220</b>)".
  is_emphasized_code =
    token.kind is :number and token.has_supplier_marks and words.get(at + 1)?.token.key != "%"
  is_possessive = token.key == "s" and words.get(at - 1)?.token.key == "'"
  if is_possessive or not (token.kind is :word or is_emphasized_code) { return none }
  is_emphasized = token.has_supplier_marks or (capitals_count and has_capitals_in_a_row(token.text))
  match words[at].decider?.meaning {
    some(:allergen(names)) if not is_emphasized => :plain_allergen(names)
    some(:exception) if is_emphasized => :emphasized_exception
    none if is_emphasized_code or (is_emphasized and vocabulary.may_name_food(token)) =>
      :emphasized_unlisted
    else => none
  }
}

// This is true of the number in "E220", and of the s in "goat's".
fn is_word_ending(token: Token) -> Bool {
  token.gap is :touching and (token.kind is :number or token.key == "s")
}

// This is true of "MILK" and "butterMILK", but not of "Milk" or "McIntosh".
pub fn has_capitals_in_a_row(text: Str) -> Bool {
  var follows_capital = false
  for c in unicode.nfc(text).chars {
    if follows_capital and unicode.is_upper(c) { return true }
    follows_capital = unicode.is_upper(c)
  }

  false
}

// A list in capitals may still have the heading "Ingredients", or a short word as in "E150d".
fn has_small_letters(words: [Judged]) -> Bool {
  words.any(word => {
    letters = word.token.text.char_list()
    letters.count(c => unicode.is_lower(c)) >= 2
      and letters.size > 2
      and not vocabulary.is_heading(word.token)
  })
}
