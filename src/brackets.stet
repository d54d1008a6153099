// Works out how a statement's brackets nest.
import ./review { Review }
import ./source { Position }
import ./tokens { Shape, Token }

// The brackets that are still open after these tokens, or none if one was closed wrongly.
pub spec fn still_open(run: [Token]) -> [Shape]? {
  last = run.last() else return []
  before = try still_open(run[..run.size - 1])
  match last.kind {
    :open(shape) => before + [shape]
    :close(shape) => if before.last() == shape { before[..before.size - 1] } else { none }
    else => before
  }
}

pub spec fn is_balanced(run: [Token]) -> Bool { still_open(run) is some(open) and open.size == 0 }

spec fn opened(run: [Token]) -> Int { run.count(token => token.kind is :open(_)) }
spec fn closed(run: [Token]) -> Int { run.count(token => token.kind is :close(_)) }

// How many brackets are open just before a token.
pub spec fn depth_at(run: [Token], at: Int) -> Int {
  if 0 <= at <= run.size { opened(run[..at]) - closed(run[..at]) } else { 0 }
}

pub fn depths(run: [Token]) -> List<Int> {
  claim succeeds == is_balanced(run)
  claim if succeeds { opened(run) == closed(run) }
  claim if succeeds { result.size == run.size }
  claim if succeeds {
    every at, depth in result { 0 <= depth == depth_at(run, at) }
  }

  var found = List<Int>(), shapes = List<Shape>(), positions = List<Position>()
  for at, token in run {
    invariant still_open(run[..at]) is some(open) and open == shapes
    invariant positions.size == shapes.size == opened(run[..at]) - closed(run[..at])
    invariant found.size == at

    proof mistake_is_final(run, at + 1)

    found.push(shapes.size)
    if token.kind is :open(shape) {
      shapes.push(shape)
      positions.push(token.position)
    } else if token.kind is :close(shape) {
      opened_at = positions.pop() else fail Review.unopened_bracket(token.position)
      if shapes.pop() != shape { fail Review.mismatched_bracket(token.position, opened_at) }
    }
  }

  if positions.last() is some(position) { fail Review.unclosed_bracket(position) }
  found
}

// Nothing later in a statement makes up for a bracket that was closed wrongly.
proof fn mistake_is_final(run: [Token], end: Int) {
  require 0 <= end <= run.size
  claim if still_open(run[..end]) is none { still_open(run) is none }

  if end < run.size { mistake_is_final(run[..run.size - 1], end) }
}
