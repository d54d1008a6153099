// Finds where a statement's sentences end.
import ./brackets
import ./tokens { Gap, Token }
import ./vocabulary

pub spec fn is_end(run: [Token], at: Int) -> Bool {
  at == run.size
    or (0 < at < run.size
      and brackets.depth_at(run, at) == 0
      and ends_sentence(run[..at], run[at..]))
}

pub spec fn is_one_sentence(run: [Token], start: Int, end: Int) -> Bool {
  (start == 0 or is_end(run, start)) and every at in start + 1..end { not is_end(run, at) }
}

pub fn ends_sentence(before: [Token], after: [Token]) -> Bool {
  require before.size > 0, after.size > 0

  // Only a stop or a blank line ends a sentence.
  claim if result {
    after[0].gap is :blank_line or any at, stop in before {
      stop.key is "." | "!" and before[at + 1..].all(token => may_follow_stop(token))
    }
  }

  // A full stop between two words does end one, except after an abbreviation or beside a letter.
  claim if before.last_items(2) is [word, stop]
      and stop.key == "."
      and stop.kind is :symbol
      and after[0].kind is :word {
    result
      or word.key.size == 1
      or vocabulary.is_abbreviation(word)
      or word.key is "warning" | "caution"
      or after[0].key.size == 1
  }

  next = after[0]
  last = before[before.size - 1]
  if next.is_stop() or next.is_pause() { return false }
  if next.kind is :number and next.gap is :touching { return false }  // as in ".5%"
  if next.gap is :blank_line { return not last.is_pause() }
  if is_closing_sign(last) and next.gap is :touching { return false }
  stopped = up_to_stop(before) else return false
  word = stopped[stopped.size - 1]

  // The asterisk is the first sentence's in "oil.* Salt", and the second's in "oil.*Organic".
  if is_closing_sign(next)
      and after.first_where(token => not is_closing_sign(token))?.gap != Gap.touching {
    return false
  }

  // Neither "e.g." nor "i.e." ends a sentence, and nor does "Warning!".
  not is_eg_or_ie(word, next)
    and not ends_with_eg_or_ie(stopped)
    and word.key is not "warning" | "caution"
    and not vocabulary.is_abbreviation(word)
}

// A stop inside a sentence could have been meant to end it, as in "1% max. Sugar", unless it's like
// the one in "incl." or ".5%".
pub fn has_doubtful_stop(before: [Token], next: Token) -> Bool {
  if next.is_stop() or next.is_pause() or may_follow_stop(next) { return false }
  stopped = up_to_stop(before) else return false
  word = stopped[stopped.size - 1]
  if is_eg_or_ie(word, next) or ends_with_eg_or_ie(stopped) { return false }
  if next.kind is :number and before[stopped.size].gap is not :touching { return false }
  not vocabulary.continues_abbreviation(word, next)
}

// If these tokens end with a stop and any brackets or signs that follow it, returns those before
// it.
pub fn up_to_stop(run: [Token]) -> [Token]? {
  size = try run.find_last_where(token => not may_follow_stop(token))
  if size > 0 and run[size].is_stop() { run[..size] } else { none }
}

pub fn may_end_in_abbreviation(run: [Token]) -> Bool {
  up_to_stop(run)?.last() is some(word) and vocabulary.may_be_abbreviation(word)
}

fn may_follow_stop(token: Token) -> Bool { token.kind is :close(_) or is_closing_sign(token) }

// A quote or a footnote's mark, which touches what's before it. A raised digit is a symbol.
pub fn is_closing_sign(token: Token) -> Bool {
  token.kind is :symbol
    and token.gap is :touching
    and (token.key is "\"" | "'" | "*" | "†" or token.key.bytes is ['0'..='9'])
}

fn ends_with_eg_or_ie(run: [Token]) -> Bool {
  [first, stop, second] = run.last_items(3) else return false
  stop.key == "." and is_eg_or_ie(first, second)
}

fn is_eg_or_ie(first: Token, second: Token) -> Bool {
  (first.key == "e" and second.key == "g") or (first.key == "i" and second.key == "e")
}
