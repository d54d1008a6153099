// Sends a statement for review if a hyphen or a blank line may split a word or a phrase, which
// matching would then miss.
import unicode
import ./allergens { Table }
import ./matching { Judged, Match }
import ./review { Review }
import ./sections { Section }
import ./source { Position }
import ./tokens { Token }

// The hyphen and the usual dashes, which all have its key.
fn is_usual_dash(token: Token) -> Bool { token.key == "-" }

// A rare dash, such as ―, is only a reason for review if it hides an allergen.
fn is_any_dash(token: Token) -> Bool {
  token.kind is :symbol
    and token.key.chars.any(c => c == '\u{2043}' or unicode.category(c) is :dash_punctuation)
}

// Fails if a word is hyphenated across two lines, whatever the table has.
pub fn check_line_ends(run: [Token]) {
  for at in 2..run.size {
    hyphen = run[at - 1]
    ends_word = is_usual_dash(hyphen) and hyphen.gap is :touching and run[at - 2].kind is :word
    next = run[at]
    if ends_word and next.starts_line() and next.kind is :word | :number and next.key != "and" {
      fail Review.hyphen_in_word(hyphen.position)
    }
  }
}

// Pasted text keeps such a hyphen but may lose the line break, as in "al- monds" or "E- 220". This
// fails if the halves make even one word of an allergen's phrase, as "di-oxide" does.
pub fn check_halves(words: [Judged], listed: Table) {
  for at in 2..words.size {
    hyphen = words[at - 1].token
    if not is_usual_dash(hyphen) { continue }
    if words[at - 2].is_allergen() or words[at].is_allergen() { continue }
    first = words[at - 2].token
    second = words[at].token
    is_range = first.kind is :number and words.get(at - 3)?.token.key != "e"  // as in "2-20%"
    splits_word = not is_range and listed.spellings.has_word("{first.key}{second.key}")
    splits_phrase = words[at].decider is none
      and listed.phrases.get([first.key, second.key]) is some(:allergen(_))
    if splits_word or splits_phrase { fail Review.hyphen_in_word(hyphen.position) }
  }
}

// No phrase has this key, so none reaches from one section into the next.
const section_end = "\n"

type Cut = hyphen(Position) | blank_line(before: Position)

// A token other than a hyphen, by the index of its key, and any cut that's just before it.
data Piece { at: Int, cut: Cut? }

// The whole statement. Its keys are those that matching compares.
data Wording { keys: List<Text>, pieces: List<Piece> }

// Fails if reading across any cuts finds an allergen that those words don't otherwise have.
pub fn check_hidden_allergens(found: [Section], listed: Table) {
  if not found.any(section => section.tokens.any(token => cut_at(token) is not none)) { return }
  wording = Wording(found)
  var last_cut = 0
  for at, piece in wording.pieces {
    if piece.cut is none { continue }
    for start in max(last_cut, at - listed.spellings.max_size)..at {
      wording.check_phrases_from(start, at, listed)
    }

    last_cut = at
  }
}

fn cut_at(token: Token) -> Cut? {
  if is_any_dash(token) { return :hyphen(token.position) }
  if token.gap is :blank_line { :blank_line(token.position) } else { none }
}

fn Wording.new(found: [Section]) -> Wording {
  var keys = List<Text>(), pieces = List<Piece>(), cut: Cut? = none
  for section in found {
    compared = allergens.compared_positions(section.tokens)
    first_key = keys.size
    for at, token in section.tokens {
      if cut is not some(:hyphen(_)) { cut = cut_at(token) }
      if not is_any_dash(token) { pieces.push(Piece { at: keys.size, cut: cut.take() }) }
      if compared.get(keys.size - first_key) == at { keys.push(token.key) }
    }

    keys.push(section_end)
  }

  Wording { keys, pieces }
}

// Tries each run of pieces that begins at `start` and reaches past the cut before `first_cut`.
fn Wording.check_phrases_from(self, start: Int, first_cut: Int, listed: Table) {
  var spelling = ""
  for last in start..min(start + listed.spellings.max_size, @pieces.size) {
    spelling.add(@keys[@pieces[last].at])
    if spelling.size > listed.spellings.max_size { return }
    if last < first_cut { continue }
    for phrase in listed.spellings.phrases(spelling) {
      @check_phrase(@pieces[start..=last], phrase, listed)
    }
  }
}

// The words around the run are read as they stand, so that a longer phrase still decides.
fn Wording.check_phrase(self, run: [Piece], phrase: [Text], listed: Table) {
  if not @can_be_read_as(run, phrase) { return }
  start = run[0].at
  end = run[run.size - 1].at + 1
  before = @keys[..start].last_items(listed.longest)
  after = @keys[end..].first_items(listed.longest)
  as_written = matches_in_context(@keys[start..end], before, after, listed)
  as_phrase = matches_in_context(phrase, before, after, listed)
    .filter(found => found.start == before.size and found.end == before.size + phrase.size)
  had = as_written.flat_map(found => found.meaning.names())
  for name in as_phrase.flat_map(found => found.meaning.names()) {
    if had.any(own => allergens.caseless(own) == allergens.caseless(name)) { continue }
    cuts = run[1..].filter_map(piece => piece.cut)
    match cuts.first_where(cut => cut is :blank_line(_)) else cuts[0] {
      :hyphen(at) => fail Review.hyphen_hides_allergen(at, name)
      :blank_line(at) => fail Review.blank_line_hides_allergen(at, name)
    }
  }
}

// The matches that decide these keys, when they're between those others.
fn matches_in_context(keys: [Text], before: [Text], after: [Text], listed: Table) -> List<Match> {
  matching.deciding_matches(before + keys + after, before.size, before.size + keys.size, listed)
}

// Given that they're spelled alike, whether each of the phrase's words is made of whole pieces,
// with only hyphens between them. "Pea nut-butter" isn't "peanut butter".
fn Wording.can_be_read_as(self, run: [Piece], phrase: [Text]) -> Bool {
  words = phrase.filter(key => key != "-")
  var word = "", done = 0
  for piece in run {
    if not word.is_empty() and piece.cut is not some(:hyphen(_)) { return false }
    word.add(@keys[piece.at])
    if words.get(done) == word {
      word.clear()
      done += 1
    }
  }

  done == words.size
}
