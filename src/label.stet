// Fits a statement onto a label, and writes it with its allergens emphasized.
import ./capitals
import ./matching { Judged }
import ./review { Review }
import ./statement { Paragraph }
import ./tokens { Token }
import ./wrap { Line }

pub type Count = Int where it >= 1, "must be at least 1"

// How a label emphasizes its allergens.
pub type Style = marks | capitals

// A label with no limit on its lines is cut from continuous paper.
pub data Format { width: Count, lines: Count?, style: Style = :marks }

pub spec fn tokens_on(blocks: [List<Line>]) -> [Token] {
  blocks.flat_map(lines => lines.flat_map(line => line).map(word => word.token))
}

spec fn is_styled_as(words: [Judged], shown: [Judged], style: Style) -> Bool {
  if style is :marks { shown == words } else { capitals.are_shown_as(words, shown) }
}

// Returns the lines of each paragraph.
pub fn lay_out(paragraphs: [Paragraph], format: Format) -> List<List<Line>> {
  // Each paragraph has lines of its own, which hold all of its words, in order.
  claim if succeeds {
    result.size == paragraphs.size and every at, lines in result {
      is_styled_as(paragraphs[at].words, lines.flat_map(line => line), format.style)
    }
  }

  claim if succeeds and format.style is :marks {
    tokens_on(result) == statement.tokens_of(paragraphs)
  }

  claim if succeeds {
    tokens_on(result).size == statement.tokens_of(paragraphs).size
  }

  claim if succeeds {
    every lines in result {
      every line in lines { wrap.width_of(line) <= format.width }
    }
  }

  claim if succeeds and format.lines is some(most) { result.sum(lines => lines.size) <= most }

  blocks = paragraphs.map(paragraph => lines_of(paragraph.words, format))
  needed = blocks.sum(lines => lines.size)
  if format.lines is some(most) and needed > most { fail Review.too_long(needed, most) }
  blocks
}

fn lines_of(words: [Judged], format: Format) -> List<Line> {
  claim if succeeds {
    is_styled_as(words, result.flat_map(line => line), format.style)
  }

  claim if succeeds {
    every line in result { wrap.width_of(line) <= format.width }
  }

  match format.style {
    :marks => wrap.into_lines(words, format.width)
    :capitals => wrap.into_lines(capitals.emphasize(words), format.width)
  }
}

pub spec fn printed(blocks: [List<Line>], style: Style) -> [u8] {
  blocks.flat_map(lines => printed_lines(lines, style))
}

spec fn printed_lines(lines: [Line], style: Style) -> [u8] {
  lines.flat_map(line => printed_words(line, line.size, style) + "\n")
}

// Each word is as it was laid out. If the style has marks, one pair is around each run of
// allergens. There are no others.
spec fn printed_words(line: [Judged], count: Int, style: Style) -> [u8] {
  word = line.get(count - 1) else return []
  space = if count > 1 and word.token.gap is not :touching { " " } else { "" }
  is_marked = style is :marks and word.is_allergen()
  open = if is_marked and not is_allergen_at(line, count - 2) { "<b>" } else { "" }
  close = if is_marked and not is_allergen_at(line, count) { "</b>" } else { "" }
  printed_words(line, count - 1, style)
    + space.bytes
    + open.bytes
    + word.token.text.bytes
    + close.bytes
}

spec fn is_allergen_at(line: [Judged], at: Int) -> Bool {
  line.get(at) is some(word) and word.is_allergen()
}

pub fn text(paragraphs: [Paragraph], format: Format) -> Text {
  claim if succeeds {
    result.bytes == printed(lay_out(paragraphs, format), format.style)
  }

  claim if succeeds and statement.tokens_of(paragraphs).size > 0 { result.bytes.last() == '\n' }
  claim if fails { not (lay_out(paragraphs, format) succeeds) }

  var written = ""
  blocks = lay_out(paragraphs, format)
  proof ends_with_line_break(blocks, format.style)
  for done, lines in blocks {
    invariant written.bytes == printed(blocks[..done], format.style)

    for at, line in lines {
      invariant written.bytes
        == printed(blocks[..done], format.style) + printed_lines(lines[..at], format.style)

      written.add("{line_text(line, format.style)}\n")
    }
  }

  written
}

proof fn ends_with_line_break(blocks: [List<Line>], style: Style) {
  claim if tokens_on(blocks).size > 0 { printed(blocks, style).last() == '\n' }

  if blocks.last() is some(lines) {
    ends_with_line_break(blocks[..blocks.size - 1], style)
    prove lines.size == 0 or printed_lines(lines, style).last() == '\n'
  }
}

// Marks are closed on the line that opened them, since a scale may print each line by itself.
fn line_text(line: Line, style: Style) -> Text {
  claim result.bytes == printed_words(line, line.size, style)

  var written = "", is_open = false
  for at, word in line {
    invariant is_open == (is_allergen_at(line, at - 1) and is_allergen_at(line, at))

    if at > 0 and word.token.gap is not :touching { written.add(" ") }
    if style is :marks and word.is_allergen() and not is_open { written.add("<b>") }
    written.add(word.token.text)
    is_open = word.is_allergen() and at + 1 < line.size and line[at + 1].is_allergen()
    if style is :marks and word.is_allergen() and not is_open { written.add("</b>") }
  }

  written
}
