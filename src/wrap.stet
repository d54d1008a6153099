// Breaks wording into lines.
import ./matching { Judged }
import ./review { Review }
import ./tokens { Token }

pub type Line = List<Judged>

// The columns that a line takes. The space before its first token isn't printed.
pub spec fn width_of(line: [Judged]) -> Int {
  first = line.first() else return 0
  first.token.columns
    + line[1..].sum(item => item.token.columns + if item.token.gap is :touching { 0 } else { 1 })
}

// Fills each line as far as it can, which takes the fewest lines.
pub fn into_lines(run: [Judged], width: Int) -> List<Line> {
  claim if succeeds { result.flat_map(line => line) == run }
  claim if succeeds {
    every line in result { line.size > 0 and width_of(line) <= width }
  }

  var lines = List<Line>(), start = 0
  while start < run.size {
    size = first_line_size(run[start..], width)
      else fail Review.too_wide(run[start].token.position, width, first_word(run[start..]))
    lines.push(run[start..start + size])
    start += size
  }

  lines
}

fn first_line_size(run: [Judged], width: Int) -> Int? {
  claim if result is some(size) { 0 < size <= run.size and width_of(run[..size]) <= width }

  var size: Int? = none, used = 0
  for at, item in run {
    invariant used == width_of(run[..at])

    if at > 0 and item.token.gap is not :touching { used += 1 }
    used += item.token.columns
    if used > width { break }
    if at + 1 == run.size or may_break(item.token, run[at + 1].token) { size = at + 1 }
  }

  size
}

// The wording up to where a line could first break.
fn first_word(run: [Judged]) -> Text {
  var end = 1
  while end < run.size and not may_break(run[end - 1].token, run[end].token) { end += 1 }
  matching.wording(run[..end])
}

// Punctuation stays with its word, and a percent sign with its number.
fn may_break(before: Token, after: Token) -> Bool {
  if before.kind is :open(_) or after.kind is :close(_) { return false }
  if after.key is "," | ";" | "." | ":" | "%" { return false }
  after.gap is not :touching
    or after.kind is :open(_)
    or before.is_separator()
    or (before.key is "-" | "/" | ":" and after.kind is :word)
}
