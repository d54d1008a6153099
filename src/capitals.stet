// Shows allergens by capitals, for a scale that has no bold.
import unicode
import ./emphasis { has_capitals_in_a_row }
import ./matching { Judged }
import ./tokens { Token }

pub spec fn are_shown_as(words: [Judged], shown: [Judged]) -> Bool {
  shown.size == words.size and every at, word in words { is_shown_as(word, shown[at]) }
}

// Only a word's case can change, and with it the room that it takes.
spec fn is_shown_as(word: Judged, shown: Judged) -> Bool {
  Token { text, columns, .. } = word.token
  Judged { ..shown, token: Token { ..shown.token, text, columns } } == word
    and (shown == word or shown.token.columns == unicode.display_width(shown.token.text))
    and if word.is_allergen() {
      shown.token.text == in_capitals(text)
    } else {
      (shown == word and not has_capitals_in_a_row(text))
        or shown.token.text == in_small_letters(text)
    }
}

pub fn emphasize(words: [Judged]) -> List<Judged> {
  claim are_shown_as(words, result)

  List.filled_by(words.size, at => recased(words, at))
}

// A supplier's capitals come off any other word, as their marks do, or it would pass for an
// allergen.
fn recased(words: [Judged], at: Int) -> Judged {
  word = words[at]
  if word.is_allergen() { return respelled(word, in_capitals(word.token.text)) }
  if stands_out(words, at) { respelled(word, in_small_letters(word.token.text)) } else { word }
}

// A lone capital doesn't, as in "vitamin A", but the S of "BAKER'S" goes with its word.
fn stands_out(words: [Judged], at: Int) -> Bool {
  token = words[at].token
  if has_capitals_in_a_row(token.text) { return true }
  [stem, apostrophe] = words[..at].last_items(2) else return false
  apostrophe.token.key == "'"
    and apostrophe.token.gap is :touching
    and token.gap is :touching
    and has_capitals_in_a_row(stem.token.text)
}

// A word's width can change with its case, as when ß becomes SS.
fn respelled(word: Judged, text: Str) -> Judged {
  Judged { ..word, token: Token { ..word.token, text, columns: unicode.display_width(text) } }
}

// A styled letter, such as a mathematical bold one, has a capital only in its plain form.
fn in_capitals(text: Str) -> Text {
  claim if text.is_ascii() { result == text.upper_ascii() }

  if text.is_ascii() { return text.upper_ascii() }
  upper = unicode.upper(text)
  if not upper.chars.any(c => unicode.is_lower(c)) { return upper }
  unicode.upper(unicode.nfkc(text)).replace("ĸ", "K")  // ĸ has none, but the table reads it as k.
}

fn in_small_letters(text: Str) -> Text {
  claim if text.is_ascii() { result == text.lower_ascii() }

  if text.is_ascii() { return text.lower_ascii() }
  lower = unicode.lower(text)
  if lower.chars.any(c => unicode.is_upper(c)) { unicode.lower(unicode.nfkc(text)) } else { lower }
}
