// Shows allergens by capitals, for a scale that has no bold.
import unicode
import ./emphasis { has_capitals_in_a_row }
import ./matching { Judged }
import ./tokens { Token }

pub fn emphasize(words: [Judged]) -> List<Judged> {
  List.filled_by(words.size, at => recased(words, at))
}

// A supplier's capitals come off any other word, as their marks do, or it would pass for an
// allergen.
fn recased(words: [Judged], at: Int) -> Judged {
  word = words[at]
  if word.is_allergen() { return respelled(word, in_capitals(word.token.text)) }
  if stands_out(words, at) { respelled(word, in_small_letters(word.token.text)) } else { word }
}

// A lone capital doesn't, as in "vitamin A", but the S of "BAKER'S" goes with its word.
fn stands_out(words: [Judged], at: Int) -> Bool {
  token = words[at].token
  if has_capitals_in_a_row(token.text) { return true }
  [stem, apostrophe] = words[..at].last_items(2) else return false
  apostrophe.token.key == "'"
    and apostrophe.token.gap is :touching
    and token.gap is :touching
    and has_capitals_in_a_row(stem.token.text)
}

// A word's width can change with its case, as when ß becomes SS.
fn respelled(word: Judged, text: Str) -> Judged {
  Judged { ..word, token: Token { ..word.token, text, columns: unicode.display_width(text) } }
}

// A styled letter, such as a mathematical bold one, has a capital only in its plain form.
fn in_capitals(text: Str) -> Text {
  upper = unicode.upper(text)
  if not upper.chars.any(c => unicode.is_lower(c)) { return upper }
  unicode.upper(unicode.nfkc(text)).replace("ĸ", "K")  // ĸ has none, but the table reads it as k.
}

fn in_small_letters(text: Str) -> Text {
  lower = unicode.lower(text)
  if lower.chars.any(c => unicode.is_upper(c)) { unicode.lower(unicode.nfkc(text)) } else { lower }
}
