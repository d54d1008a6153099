// Decides which words are allergens.
import ./allergens { Meaning, Table }
import ./tokens { Gap, Token }

// A phrase from the table, found at keys[start..end].
pub data Match { start: Size, end: Size, meaning: Meaning }

// A token, with the match that decides whether it's an allergen.
pub data Judged { token: Token, decider: Match? }

pub fn Judged.is_allergen(self) -> Bool {
  @decider is some(found) and found.meaning is :allergen(_)
}

pub fn Judged.with_gap(self, gap: Gap) -> Judged {
  Judged { token: Token { ..@token, gap }, decider: @decider }
}

// Wording that the program adds to a label, which is never marked.
pub fn added_wording(text: Str) -> List<Judged> {
  tokens.of_text(text).map(token => Judged { token, decider: none })
}

// Each word is decided by the longest of the table's phrases that cover it, if any does.
pub spec fn follows_table(words: [Judged], listed: Table) -> Bool {
  run = words.map(word => word.token)
  positions = allergens.compared(run)
  keys = positions.map(at => run[at].key)
  (every index, at in positions { is_verdict(words[at].decider, index, keys, listed) })
    and every at, word in words {
      if allergens.is_joint(run, at) { word.decider is none }
    }
}

spec fn is_verdict(decider: Match?, at: Int, keys: [Text], listed: Table) -> Bool {
  winner = decider
    else return every rival: Match { not (is_match(rival, keys, listed) and covers(rival, at)) }
  is_match(winner, keys, listed) and covers(winner, at) and every rival: Match {
    if is_match(rival, keys, listed) and covers(rival, at) { prevails(winner, rival) }
  }
}

pub fn judge(run: [Token], listed: Table) -> List<Judged> {
  claim result.map(judged => judged.token) == run
  claim follows_table(result, listed)

  var judged = run.map(token => Judged { token, decider: none })
  positions = allergens.compared_positions(run)
  keys: List<Text> = positions.map(at => run[at].key)
  for index, decider in deciders(keys, listed) { judged[positions[index]].decider = decider }

  judged
}

// A word that the table lists as an allergen is marked, unless an exception also has that word.
pub proof fn no_allergen_is_missed(words: [Judged], listed: Table, at: Size) {
  require at < words.size <= 1 << 48, follows_table(words, listed)

  spec key = words[at].token.key
  claim if key != "-" and listed.phrases.get([key]) is some(:allergen(_)) {
    words[at].is_allergen()
      or any phrase, meaning in listed.phrases { meaning is :exception and phrase.has(key) }
  }

  spec run = words.map(word => word.token)
  spec keys = allergens.compared(run).map(position => run[position].key)
  if key != "-" and listed.phrases.get([key]) is some(meaning) {
    prove allergens.compared(run).has(at)
    if allergens.compared(run).find(at) is some(index) {
      prove keys[index..index + 1] == [key]
      prove is_match(Match { start: index, end: index + 1, meaning }, keys, listed)
      prove words[at].decider is some(winner)
        and keys[winner.start..winner.end][index - winner.start] == key
    }
  }
}

// A word is only marked if it's in one of the table's allergen phrases.
pub proof fn no_allergen_is_made_up(words: [Judged], listed: Table, at: Size) {
  require at < words.size, follows_table(words, listed), words[at].is_allergen()
  claim any phrase, meaning in listed.phrases {
    meaning is :allergen(_) and phrase.has(words[at].token.key)
  }

  spec run = words.map(word => word.token)
  prove allergens.compared(run).has(at)
}

// One of this allergen's phrases is the longest for some word.
pub spec fn has_allergen(words: [Judged], listed: Table, name: Text) -> Bool {
  run = words.map(word => word.token)
  keys = allergens.compared(run).map(at => run[at].key)
  any found: Match {
    names_allergen(found, name) and decides_a_word(found, keys, listed)
  }
}

spec fn names_allergen(found: Match, name: Text) -> Bool {
  found.meaning is :allergen(names) and names.has(name)
}

spec fn decides_a_word(found: Match, keys: [Text], listed: Table) -> Bool {
  any at in found.start..found.end { is_verdict(found, at, keys, listed) }
}

// A word has only one decider, so going by those could miss a phrase that ties with it.
pub fn allergens_found_in(words: [Judged], listed: Table) -> List<Text> {
  claim every name: Text { result.has(name) == has_allergen(words, listed, name) }
  claim every name in result { listed.names.has(allergens.caseless(name)) }

  run = words.map(word => word.token)
  keys: List<Text> = allergens.compared_positions(run).map(at => run[at].key)
  deciding_matches(keys, 0, keys.size, listed).flat_map(found => found.meaning.names())
}

// The matches that are the longest for any of keys[start..end].
pub fn deciding_matches(keys: [Text], start: Int, end: Int, listed: Table) -> List<Match> {
  claim every found: Match {
    if found.meaning is :allergen(_) {
      result.has(found) == any at in start..end { is_verdict(found, at, keys, listed) }
    }
  }

  best = deciders(keys, listed)
  all_matches(keys, listed).filter(found => ties_between(found, best, start, end))
}

fn ties_between(found: Match, best: [Match?], start: Int, end: Int) -> Bool {
  any at in max(found.start, start)..min(found.end, end) {
    best[at] is some(held) and held.rank() == found.rank()
  }
}

pub fn wording(run: [Judged]) -> Text { tokens.wording(run.map(judged => judged.token)) }

spec fn is_match(found: Match, keys: [Text], listed: Table) -> Bool {
  found.start < found.end <= keys.size
    and listed.phrases.get(keys[found.start..found.end]) == found.meaning
}

spec fn covers(found: Match, at: Int) -> Bool { found.start <= at < found.end }

// The longer phrase wins, and an exception never wins a tie with an allergen.
spec fn prevails(winner: Match, rival: Match) -> Bool {
  lead = (winner.end - winner.start) - (rival.end - rival.start)
  if winner.meaning is :exception and rival.meaning is :allergen(_) { lead > 0 } else { lead >= 0 }
}

// Returns the match that decides each key.
fn deciders(keys: [Text], listed: Table) -> List<Match?> {
  claim result.size == keys.size

  // A word is only ever decided by a phrase of the table that it's part of.
  claim every at, decider in result {
    if decider is some(winner) { is_match(winner, keys, listed) and covers(winner, at) }
  }

  // No phrase is overlooked, and only a longer exception can hide an allergen.
  claim every rival: Match {
    if is_match(rival, keys, listed) {
      every at in rival.start..rival.end { result[at] is some(winner) and prevails(winner, rival) }
    }
  }

  strongest(all_matches(keys, listed), keys.size)
}

fn all_matches(keys: [Text], listed: Table) -> List<Match> {
  claim every found in result { is_match(found, keys, listed) }
  claim every found: Match {
    if is_match(found, keys, listed) { result.has(found) }
  }

  var matches = List<Match>()
  for start in 0..keys.size {
    invariant every found: Match {
      if is_match(found, keys, listed) and found.start < start { matches.has(found) }
    }

    matches.append(matches_from(start, keys, listed))
  }

  matches
}

fn matches_from(start: Size, keys: [Text], listed: Table) -> List<Match> {
  require start < keys.size
  claim every found in result { is_match(found, keys, listed) }
  claim every found: Match {
    if is_match(found, keys, listed) and found.start == start { result.has(found) }
  }

  var matches = List<Match>()
  for end in start + 1..min(start + listed.longest, keys.size) + 1 {
    invariant every found: Match {
      if is_match(found, keys, listed) and found.start == start and found.end < end {
        matches.has(found)
      }
    }

    if listed.phrases.get(keys[start..end]) is some(meaning) {
      matches.push(Match { start, end, meaning })
    }
  }

  matches
}

fn strongest(matches: [Match], size: Size) -> List<Match?> {
  proved require every found in matches { found.start < found.end <= size }
  claim result.size == size
  claim every at, decider in result { is_strongest(decider, matches, at) }

  var best = List.filled<Match?>(size, none)
  for found in matches {
    for at in found.start..found.end {
      if best[at] is some(held) and held.rank() >= found.rank() { continue }
      best[at] = found
    }
  }

  best
}

spec fn is_strongest(decider: Match?, matches: [Match], at: Int) -> Bool {
  winner = decider else return every rival in matches { not covers(rival, at) }
  matches.has(winner) and covers(winner, at) and every rival in matches {
    if covers(rival, at) { prevails(winner, rival) }
  }
}

fn Match.rank(self) -> (Int, Bool) { (@end - @start, @meaning is :allergen(_)) }
