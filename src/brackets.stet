// Works out how a statement's brackets nest.
import ./review { Review }
import ./source { Position, chars_of }
import ./tokens { Kind, Shape, Token, kinds }

// The brackets that are still open after tokens of these kinds, or none if one was closed wrongly.
pub spec fn still_open(run: [Kind]) -> [Shape]? {
  last = run.last() else return []
  before = try still_open(run[..run.size - 1])
  match last {
    :open(shape) => before + [shape]
    :close(shape) => if before.last() == shape { before[..before.size - 1] } else { none }
    else => before
  }
}

spec fn all_close(run: [Kind]) -> Bool { still_open(run) is some(open) and open.size == 0 }

pub spec fn is_balanced(run: [Token]) -> Bool { all_close(kinds(run)) }

pub spec fn is_balanced_text(text: Str) -> Bool { all_close(tokens.bracket_kinds(chars_of(text))) }

pub proof fn only_brackets_count(run: [Kind]) {
  claim still_open(tokens.only_brackets(run)) == still_open(run)

  if run.size > 0 { only_brackets_count(run[..run.size - 1]) }
}

spec fn opened(run: [Token]) -> Int { run.count(token => token.kind is :open(_)) }
spec fn closed(run: [Token]) -> Int { run.count(token => token.kind is :close(_)) }

// How many brackets are open just before a token.
pub spec fn depth_at(run: [Token], at: Int) -> Int {
  if 0 <= at <= run.size { opened(run[..at]) - closed(run[..at]) } else { 0 }
}

pub fn depths(run: [Token]) -> List<Int> {
  claim succeeds == is_balanced(run)
  claim if succeeds { opened(run) == closed(run) }
  claim if succeeds { result.size == run.size }
  claim if succeeds {
    every at, depth in result { 0 <= depth == depth_at(run, at) }
  }

  var found = List<Int>(), shapes = List<Shape>(), positions = List<Position>()
  for at, token in run {
    invariant still_open(kinds(run)[..at]) is some(open) and open == shapes
    invariant positions.size == shapes.size == opened(run[..at]) - closed(run[..at])

    proof mistake_is_final(kinds(run), at + 1)

    found.push(shapes.size)
    if token.kind is :open(shape) {
      shapes.push(shape)
      positions.push(token.position)
    } else if token.kind is :close(shape) {
      opened_at = positions.pop() else fail Review.unopened_bracket(token.position)
      if shapes.pop() != shape { fail Review.mismatched_bracket(token.position, opened_at) }
    }
  }

  if positions.last() is some(position) { fail Review.unclosed_bracket(position) }
  found
}

// Nothing later in a statement makes up for a bracket that was closed wrongly.
proof fn mistake_is_final(run: [Kind], end: Int) {
  require 0 <= end <= run.size
  claim if still_open(run[..end]) is none { still_open(run) is none }

  if end < run.size { mistake_is_final(run[..run.size - 1], end) }
}
