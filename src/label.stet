// Fits a statement onto a label, and writes it with its emphasis marks.
import ./matching
import ./review { Review }
import ./statement { Paragraph }
import ./wrap { Line }

pub type Count = Int where it >= 1, "must be at least 1"

// A label with no limit on its lines is cut from continuous paper.
pub data Room { width: Count, lines: Count? }

// Returns the lines of each paragraph.
pub fn lay_out(paragraphs: [Paragraph], room: Room) -> List<List<Line>> {
  // Each paragraph has lines of its own, which hold all of its words, in order.
  claim if succeeds {
    result.size == paragraphs.size
      and every at, lines in result { lines.flat_map(line => line) == paragraphs[at].words }
  }

  claim if succeeds {
    every lines in result {
      every line in lines { wrap.width_of(line) <= room.width }
    }
  }

  claim if succeeds and room.lines is some(most) { result.sum(lines => lines.size) <= most }

  blocks = paragraphs.map(paragraph => wrap.into_lines(paragraph.words, room.width))
  needed = blocks.sum(lines => lines.size)
  if room.lines is some(most) and needed > most { fail Review.too_long(needed, most) }
  blocks
}

pub fn text(paragraphs: [Paragraph], room: Room) -> Text {
  var written = ""
  for lines in lay_out(paragraphs, room) {
    for line in lines { written.add("{marked(line)}\n") }
  }

  written
}

// Marks are closed on the line that opened them, since a scale may print each line by itself.
fn marked(line: Line) -> Text {
  var written = ""
  for at, run in line.chunks_by(word => word.is_allergen()) {
    if at > 0 and run[0].token.gap is not :touching { written.add(" ") }
    wording = matching.wording(run)
    written.add(if run[0].is_allergen() { "<b>{wording}</b>" } else { wording })
  }

  written
}
