// Reads a supplier's statement and finds its allergens.
import ./allergens { Table }
import ./brackets
import ./markup
import ./matching { Judged }
import ./review { Review }
import ./sections { Role }
import ./source { Character }
import ./tokens { Token }
import ./vocabulary

// A section whose words have been looked up in the table.
pub data Paragraph { role: Role, words: List<Judged> }

pub fn parse(bytes: [u8], listed: Table) -> List<Paragraph> {
  claim if succeeds {
    bytes.utf8() is some(text) and brackets.is_balanced_text(text)
  }

  characters = source.characters(bytes.utf8() else fail Review.not_utf8)
  check_printable(characters)
  run = tokens.split(markup.strip(characters))
  check_words_are_whole(run)
  found = sections.split(run)
  proof brackets.only_brackets_count(tokens.kinds(run))
  check_ingredients(
    found.filter(section => section.role is :ingredients).flat_map(section => section.tokens)
  )
  found.map(section => Paragraph {
    role: section.role,
    words: matching.judge(section.tokens, listed),
  })
}

// A control character could be a command to the scale, and U+FFFD stands for a letter that was
// lost.
fn check_printable(characters: [Character]) {
  for character in characters {
    c = character.value
    if c == '\u{fffd}' or (c.is_unsafe_to_print() and not c.is_space()) {
      fail Review.unprintable(character.position)
    }
  }
}

// The table wouldn't find an "al-" at the end of one line and its "monds" on the next.
fn check_words_are_whole(run: [Token]) {
  for at in 2..run.size {
    hyphen = run[at - 1]
    ends_word = hyphen.key == "-" and hyphen.gap is :touching and run[at - 2].kind is :word
    starts_line = run[at].gap is :line_break | :blank_line
    if ends_word and starts_line and run[at].kind is :word and run[at].key != "and" {
      fail Review.split_word(hyphen.position)
    }
  }
}

// Line breaks are read as spaces, which would run a list with no commas into one ingredient.
fn check_ingredients(run: [Token]) {
  if not run.any(token => vocabulary.may_name_food(token)) { fail Review.no_ingredients }
  depths = brackets.depths(run)
  for at, token in run {
    if depths[at] == 0 and token.is_separator() { return }
  }

  for at in 1..run.size {
    before = run[at - 1]
    is_parted = before.key is ":" | "." or vocabulary.is_heading(before) or run[at].kind is :open(_)
    if depths[at] == 0 and run[at].gap is :line_break and not is_parted {
      fail Review.unseparated_lines(run[at].position)
    }
  }
}
