// Compares the supplier's emphasis with the store's table.
import unicode
import ./matching { Judged }
import ./source { Position }
import ./statement { Paragraph }
import ./tokens { Token }
import ./vocabulary

pub type Problem = plain_allergen(names: List<Text>) | emphasized_exception | emphasized_unlisted

pub data Disagreement { position: Position, wording: Text, problem: Problem }

pub fn Disagreement.message(self) -> Text {
  explanation = match @problem {
    :plain_allergen(names) =>
      "is not emphasized by the supplier, but is {names.join(" and ")} in the table"
    :emphasized_exception => "is emphasized by the supplier, but is an exception in the table"
    :emphasized_unlisted => "is emphasized by the supplier, but is not in the table"
  }

  "\"{@wording}\" {explanation}"
}

pub fn disagreements(paragraphs: [Paragraph]) -> List<Disagreement> {
  ingredients = paragraphs
    .filter(paragraph => paragraph.role is :ingredients)
    .flat_map(paragraph => paragraph.words)

  // Capitals don't stand out in "MILK, SUGAR", though they're all that "MILK" alone could do.
  is_all_capitals = not has_small_letters(ingredients)
    and ingredients.any(word => vocabulary.may_name_food(word.token) and not word.is_allergen())
  paragraphs.flat_map(paragraph => {
    capitals_stand_out = not is_all_capitals or has_small_letters(paragraph.words)
    in_words(paragraph.words, capitals_stand_out)
  })
}

// Neighboring words with the same problem are reported together.
fn in_words(words: [Judged], capitals_stand_out: Bool) -> List<Disagreement> {
  problems = List.filled_by(words.size, at => problem_with(words, at, capitals_stand_out))
  var found = List<Disagreement>(), start = 0
  while start < words.size {
    var end = start + 1
    if problems[start] is some(problem) {
      for at in start + 1..words.size {
        token = words[at].token
        if problems[at] == problem or (problems[at] is none and is_word_ending(token)) {
          end = at + 1
        } else if token.key is not "-" | "'" {
          break
        }
      }

      wording = matching.wording(words[start..end])
      found.push(Disagreement { position: words[start].token.position, wording, problem })
    }

    start = end
  }

  found
}

// Emphasis on a heading, or on the words "may contain", says nothing about allergens.
fn problem_with(words: [Judged], at: Int, capitals_stand_out: Bool) -> Problem? {
  token = words[at].token

  // Some suppliers give an additive by its number alone, as in "preservative (<b>220</b>)".
  is_marked_code = token.kind is :number and token.is_marked and words.get(at + 1)?.token.key != "%"
  is_possessive = token.key == "s" and words.get(at - 1)?.token.key == "'"
  if is_possessive or not (token.kind is :word or is_marked_code) { return none }
  is_emphasized = token.is_marked or (capitals_stand_out and has_capitals_in_a_row(token.text))
  match words[at].decider?.meaning {
    some(:allergen(names)) if not is_emphasized => :plain_allergen(names)
    some(:exception) if is_emphasized => :emphasized_exception
    none if is_marked_code or (is_emphasized and vocabulary.may_name_food(token)) =>
      :emphasized_unlisted
    else => none
  }
}

// This is true of the number in "E220", and of the s in "goat's".
fn is_word_ending(token: Token) -> Bool {
  token.gap is :touching and (token.kind is :number or token.key == "s")
}

// This is true of "MILK" and "butterMILK", but not of "Milk" or "McIntosh".
fn has_capitals_in_a_row(text: Str) -> Bool {
  var follows_capital = false
  for c in unicode.nfc(text).chars {
    if follows_capital and unicode.is_upper(c) { return true }
    follows_capital = unicode.is_upper(c)
  }

  false
}

// A list in capitals may still have the heading "Ingredients", or a short word as in "E150d".
fn has_small_letters(words: [Judged]) -> Bool {
  words.any(word => {
    letters = word.token.text.char_list()
    letters.count(c => unicode.is_lower(c)) >= 2
      and letters.size > 2
      and not vocabulary.is_heading(word.token)
  })
}
