// Shows allergens by capitals, for a scale that has no bold.
import unicode
import ./matching { Judged }
import ./tokens { Token }

pub fn emphasize(words: [Judged]) -> List<Judged> {
  words.map(word => if word.is_allergen() {
    respelled(word, in_capitals(word.token.text))
  } else {
    word
  })
}

// A word's width can change with its case, as when ß becomes SS.
fn respelled(word: Judged, text: Str) -> Judged {
  Judged { ..word, token: Token { ..word.token, text, columns: unicode.display_width(text) } }
}

// A styled letter, such as a mathematical bold one, has a capital only in its plain form.
fn in_capitals(text: Str) -> Text {
  upper = unicode.upper(text)
  if not upper.chars.any(c => unicode.is_lower(c)) { return upper }
  unicode.upper(unicode.nfkc(text)).replace("ĸ", "K")  // ĸ has none, but the table reads it as k.
}
