// Reads a supplier's statement and finds its allergens.
import ./allergens { Table }
import ./brackets
import ./markup
import ./matching { Judged }
import ./review { Review }
import ./sections { Role, Section }
import ./source { Character }
import ./splits
import ./tokens { Token }
import ./vocabulary

const max_words_on_lone_line = 3

// A section whose words have been looked up in the table.
pub data Paragraph { role: Role, words: List<Judged> }

pub fn Paragraph.tokens(self) -> List<Token> { @words.map(word => word.token) }

pub spec fn tokens_of(paragraphs: [Paragraph]) -> [Token] {
  paragraphs.flat_map(paragraph => paragraph.words.map(word => word.token))
}

spec fn section_of(paragraph: Paragraph) -> Section {
  Section { role: paragraph.role, tokens: paragraph.words.map(word => word.token) }
}

// The tokens have just these characters, in order, apart from white space and what may be a mark.
pub spec fn spell_out(run: [Token], characters: [Character]) -> Bool {
  opaque

  markup.unstarred(tokens.chars_in(run))
    == source.unspaced(markup.unstarred(markup.untagged(source.values(characters))))
}

pub fn parse(bytes: [u8], listed: Table) -> List<Paragraph> {
  claim if succeeds {
    bytes.utf8() is some(text) and brackets.is_balanced_text(text)
  }

  claim if succeeds {
    bytes.utf8() is some(text) and spell_out(tokens_of(result), source.characters(text))
  }

  // So what's proved of the spaces and the footnotes at each of these steps holds here too.
  claim if succeeds {
    bytes.utf8() is some(text)
      and tokens_of(result) == tokens.split(markup.strip(source.characters(text)))
  }

  claim if succeeds { tokens_of(result).size > 0 }
  claim if succeeds {
    sections.has_right_roles(result.map(paragraph => section_of(paragraph)), tokens_of(result))
  }

  claim if succeeds {
    sections.has_no_list_in_warning(result.map(paragraph => section_of(paragraph)))
  }

  claim if succeeds {
    every paragraph in result { matching.follows_table(paragraph.words, listed) }
  }

  // The report gives only the first failure, so the order of these steps decides its reason when
  // several apply. A hyphen at a line's end, say, is reported ahead of any unbalanced bracket.
  characters = source.characters(bytes.utf8() else fail Review.not_utf8)
  check_printable(characters)
  plain = markup.strip(characters)
  run = tokens.split(plain)
  splits.check_line_ends(run)
  found = sections.split(run)
  proof brackets.only_brackets_count(tokens.kinds(run))
  check_ingredients(
    found.filter(section => section.role is :ingredients).flat_map(section => section.tokens)
  )
  for at, section in found {
    if section.role is :ingredients { check_no_lone_lines(section.tokens, is_first: at == 0) }
  }

  paragraphs = found.map(section => Paragraph {
    role: section.role,
    words: matching.judge(section.tokens, listed),
  })

  for paragraph in paragraphs { splits.check_halves(paragraph.words, listed) }
  splits.check_hidden_allergens(found, listed)

  proof flat_map_same(
    paragraphs,
    paragraph => paragraph.words.map(word => word.token),
    found,
    section => section.tokens,
  )
  prove tokens_of(paragraphs) == run
  prove found.size > 0 and found[0].tokens.size > 0
  prove paragraphs.map(paragraph => section_of(paragraph)) == found
  proof filters_commute(source.values(plain))
  paragraphs
}

proof fn filters_commute(run: [Char]) {
  claim markup.unstarred(source.unspaced(run)) == source.unspaced(markup.unstarred(run))
}

// A control character could be a command to the scale, and U+FFFD stands for a letter that was
// lost.
fn check_printable(characters: [Character]) {
  for character in characters {
    c = character.value
    if c == '\u{fffd}' or (c.is_unsafe_to_print() and not c.is_space()) {
      fail Review.unprintable(character.position)
    }
  }
}

// Line breaks are read as spaces, which would run a list with no commas into one ingredient.
fn check_ingredients(run: [Token]) {
  claim if succeeds { run.size > 0 }

  if not run.any(token => vocabulary.may_name_food(token)) { fail Review.no_ingredients }
  depths = brackets.depths(run)
  for at, token in run {
    if depths[at] == 0 and token.is_separator() { return }
  }

  for at in 1..run.size {
    before = run[at - 1]
    is_parted = before.key is ":" | "." or vocabulary.is_heading(before) or run[at].kind is :open(_)
    if depths[at] == 0 and run[at].gap is :line_break and not is_parted {
      fail Review.unseparated_lines(run[at].position)
    }
  }
}

// A line that has only a food's name wasn't ended for lack of room, so it may be a whole
// ingredient.
fn check_no_lone_lines(run: [Token], is_first: Bool) {
  var line_start = 0
  for at in 1..run.size {
    next = run[at]
    if not next.starts_line() { continue }
    may_start_ingredient = next.kind is :word | :number
      and not vocabulary.carries_on(next)
      and not vocabulary.is_heading(next)
    is_whole_line = is_first or run[line_start].starts_line()
    if may_start_ingredient and is_whole_line and is_lone_name(run[line_start..at]) {
      fail Review.unseparated_lines(next.position)
    }

    line_start = at
  }
}

fn is_lone_name(line: [Token]) -> Bool {
  line.any(token => vocabulary.may_name_food(token))
    and line.count(token => token.kind is :word) <= max_words_on_lone_line
    and not line.any(token => token.is_stop() or token.is_pause())
    and line.count(token => token.kind is :open(_)) == line.count(token => token.kind is :close(_))
    and not vocabulary.leads_on(line[line.size - 1])
}
