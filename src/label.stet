// Fits a statement onto a label, and writes it with its allergens emphasized.
import ./capitals
import ./matching { Judged }
import ./review { Review }
import ./statement { Paragraph }
import ./tokens { Token }
import ./wrap { Line }

pub type Count = Int where it >= 1, "must be at least 1"

// How a label emphasizes its allergens.
pub type Style = marks | capitals

// A label with no limit on its lines is cut from continuous paper.
pub data Room { width: Count, lines: Count?, style: Style = :marks }

pub spec fn tokens_on(blocks: [List<Line>]) -> [Token] {
  blocks.flat_map(lines => lines.flat_map(line => line).map(word => word.token))
}

// Returns the lines of each paragraph.
pub fn lay_out(paragraphs: [Paragraph], room: Room) -> List<List<Line>> {
  // Each paragraph has lines of its own, which hold all of its words, in order.
  claim if succeeds {
    result.size == paragraphs.size
      and every at, lines in result { lines.flat_map(line => line) == paragraphs[at].words }
  }

  claim if succeeds { tokens_on(result) == statement.tokens_of(paragraphs) }

  claim if succeeds {
    every lines in result {
      every line in lines { wrap.width_of(line) <= room.width }
    }
  }

  claim if succeeds and room.lines is some(most) { result.sum(lines => lines.size) <= most }

  blocks = paragraphs.map(paragraph => lines_of(paragraph.words, room))
  needed = blocks.sum(lines => lines.size)
  if room.lines is some(most) and needed > most { fail Review.too_long(needed, most) }
  blocks
}

fn lines_of(words: [Judged], room: Room) -> List<Line> {
  match room.style {
    :marks => wrap.into_lines(words, room.width)
    :capitals => wrap.into_lines(capitals.emphasize(words), room.width)
  }
}

pub spec fn printed(blocks: [List<Line>]) -> [u8] { blocks.flat_map(lines => printed_lines(lines)) }

spec fn printed_lines(lines: [Line]) -> [u8] {
  lines.flat_map(line => printed_words(line, line.size) + "\n")
}

// Each word is as it was written. One pair of marks is around each run of allergens, and no other.
spec fn printed_words(line: [Judged], count: Int) -> [u8] {
  word = line.get(count - 1) else return []
  space = if count > 1 and word.token.gap is not :touching { " " } else { "" }
  open = if word.is_allergen() and not is_allergen_at(line, count - 2) { "<b>" } else { "" }
  close = if word.is_allergen() and not is_allergen_at(line, count) { "</b>" } else { "" }
  printed_words(line, count - 1) + space.bytes + open.bytes + word.token.text.bytes + close.bytes
}

spec fn is_allergen_at(line: [Judged], at: Int) -> Bool {
  line.get(at) is some(word) and word.is_allergen()
}

pub fn text(paragraphs: [Paragraph], room: Room) -> Text {
  claim if succeeds { result.bytes == printed(lay_out(paragraphs, room)) }
  claim if succeeds and statement.tokens_of(paragraphs).size > 0 { result.bytes.last() == '\n' }
  claim if fails { not (lay_out(paragraphs, room) succeeds) }

  var written = ""
  blocks = lay_out(paragraphs, room)
  proof ends_with_line_break(blocks)
  for done, lines in blocks {
    invariant written.bytes == printed(blocks[..done])

    for at, line in lines {
      invariant written.bytes == printed(blocks[..done]) + printed_lines(lines[..at])

      written.add("{marked(line, room.style)}\n")
    }
  }

  written
}

proof fn ends_with_line_break(blocks: [List<Line>]) {
  claim if tokens_on(blocks).size > 0 { printed(blocks).last() == '\n' }

  if blocks.last() is some(lines) {
    ends_with_line_break(blocks[..blocks.size - 1])
    prove lines.size == 0 or printed_lines(lines).last() == '\n'
  }
}

// Marks are closed on the line that opened them, since a scale may print each line by itself.
fn marked(line: Line, style: Style) -> Text {
  claim result.bytes == printed_words(line, line.size)

  var written = "", is_open = false
  for at, word in line {
    invariant is_open == (is_allergen_at(line, at - 1) and is_allergen_at(line, at))

    if at > 0 and word.token.gap is not :touching { written.add(" ") }
    if style is :marks and word.is_allergen() and not is_open { written.add("<b>") }
    written.add(word.token.text)
    is_open = word.is_allergen() and at + 1 < line.size and line[at + 1].is_allergen()
    if style is :marks and word.is_allergen() and not is_open { written.add("</b>") }
  }

  written
}
