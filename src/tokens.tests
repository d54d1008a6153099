fn texts(text: Str) -> Text { of_text(text).map(token => token.text).join("|") }
fn keys(text: Str) -> Text { of_text(text).map(token => token.key).join("|") }

test "words, numbers and symbols are apart" {
  expect texts("Flour(WHEAT 12.5%),salt") == "Flour|(|WHEAT|12.5|%|)|,|salt"
  expect texts("milk2,5% E220, 3.") == "milk|2,5|%|E|220|,|3|."
  expect texts("milk¹ eggª soyᵇ") == "milk|¹|egg|ª|soy|ᵇ"
  expect texts(" \n") == ""
}

test "an additive's number doesn't run into a percentage after it" {
  expect texts("E220,2% salt") == "E|220|,|2|%|salt"
  expect texts("E220.2% salt, 100.0%") == "E|220|.|2|%|salt|,|100.0|%"
}

test "keys ignore capitals, accents and the ways to type one character" {
  expect keys("CRÈME cre\u{300}me ﬁsh ＭＩＬＫ（") == "creme|creme|fish|milk|("
  expect keys("ewe’s\u{2011}milk") == "ewe|'|s|-|milk"
}

test "an invisible character doesn't split a word" {
  expect texts("\u{feff}al\u{ad}mond mi\u{200b}lk") == "almond|milk"
}

test "a soft hyphen shows at the end of a line" { expect texts("\u{ad}\n") == "-" }

test "a token knows its place and the gap before it" {
  found = of_text("é,\u{a0}b \r\n c\r \nd")
  expect found.map(token => "{token.position} {token.gap.name}").join(", ")
    == "1:1 touching, 1:2 touching, 1:4 space, 2:2 line_break, 4:1 blank_line"
  expect wording(found) == "é, b c d"
}

test "every visible character is kept, in order" (text: Text) {
  var visible = ""
  for (at, c) in unicode.char_indices(text) {
    if c == '\u{ad}' {
      var in_tag = false
      for next in text[at + c.utf8_size()..].chars {
        if "\n\u{b}\u{c}\r\u{85}\u{2028}\u{2029}".contains("{next}") {
          visible.add("-")
          break
        }

        if next == '<' or (in_tag and next == '>') {
          in_tag = next == '<'
          continue
        }

        if in_tag and next.lower_ascii() is 'a'..='z' | '/' { continue }
        if next.is_space() or next is '*' | '_' { continue }
        if next == '\u{ad}' or not unicode.is_default_ignorable(next) { break }
      }
    }

    is_invisible = unicode.is_default_ignorable(c) and not c.is_unsafe_to_print()
    if not c.is_space() and not is_invisible { visible.push_char(c) }
  }

  expect of_text(text).map(token => token.text).join("") == visible
}
