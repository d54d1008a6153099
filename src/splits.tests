import unicode
import ./statement { allergens_by_role }
import ./tokens

test "a word that's split across lines goes for review" {
  line_end =
    each("\n", "\r\n", "\r", " \n", "\n\n", "\u{b}", "\u{c}", "\u{85}", "\u{2028}", "\u{2029}")
  expect allergens_by_role("salt, al{each("-", "\u{ad}")}{line_end}monds") fails :hyphen_in_word(
    Position { line: 1, column: 9 }
  )
  expect allergens_by_role("egg, mono-\nand diglycerides") == "ingredients: egg"
}

test "an allergen that a hyphen splits goes for review" {
  expect allergens_by_role(
    each("salt, al- monds", "salt, E-\n220", "salt, <b>al\u{ad}</b>\n<b>monds</b>")
  ) fails :hyphen_in_word(_)
}

test "wherever a hyphen splits an allergen, it's found or the statement goes for review" {
  word = each("almonds", "BUTTER", "E220", "peanut")
  (open, close) = each(("", ""), ("<b>", "</b>"), ("**", "**"), ("", "\u{200b}"))
  (hyphen, gap) = each(
    ("-", ""),
    ("-", " "),
    (" -", "\n"),
    ("-", "\n"),
    ("\u{2010}", " \r\n"),
    ("\u{ad}", ""),
    ("\u{ad}", "\n"),
  )
  for at in 1..word.size {
    split = if gap == "" {
      "{open}{word[..at]}{hyphen}{word[at..]}{close}"
    } else {
      "{open}{word[..at]}{hyphen}{close}{gap}{open}{word[at..]}{close}"
    }

    found = allergens_by_role("salt, {split}") catch :hyphen_in_word(_)
        | :hyphen_hides_allergen(_, _) {
      continue
    }

    expect found != "ingredients: "
  }
}

test "a hyphen between two words gets a label" {
  expect allergens_by_role("Icing- sun-dried figs - cocoa-butter, oil (2-20%), E-220")
    == "ingredients: E220"
}

test "a blank line that hides no allergen gets a label" {
  (text, expected) = each(
    ("Oil, wheat\n\nFlour, salt", "ingredients: wheat|ingredients: "),
    ("Oil, peanut\n\nButter, salt", "ingredients: peanut|ingredients: Butter"),
    ("Oil, soy.\n\nSauce: salt", "ingredients: soy|ingredients: "),
    ("Oil, dip (salt, soy\n\nsauce)", "ingredients: soy sauce"),
    ("Oil, soy\u{c}sauce", "ingredients: soy sauce"),
    ("Oil, pea\n\nNuts, salt", "ingredients: |ingredients: Nuts"),
  )
  expect allergens_by_role(text) == expected
}

test "a rare dash that hides no allergen gets a label, even at the end of a line" {
  expect allergens_by_role(each("egg, sun―\ndried figs", "egg, fl―our")) == "ingredients: egg"
}

const table_text = """
  peanut: groundnut, peanut butter
  nut: brazil nut
  NUT: hazelnut
  milk: butter, buttermilk
  wheat: soy sauce
  soy: soy sauce, hydrolysed vegetable protein
  sulfite: sulphur dioxide, E220
  except: cocoa butter, groundnut free, nut oil, sulphur dioxide free
  """

fn outcome_with(text: Str, listed: Table) -> Text {
  check_hidden_allergens(sections.split(tokens.of_text(text)), listed) catch reason {
    return reason.message()
  }

  "label"
}

fn outcome(text: Str) -> Text { outcome_with(text, allergens.parse(table_text)) }

test "it doesn't help that other words have the allergen, or that these have another" {
  expect outcome(each("ground-nut, peanut", "ground-nut oil", "ground- nut peanut"))
    == "the hyphen at 1:7 may hide peanut"
  expect outcome("soy - sauce") == "the hyphen at 1:5 may hide wheat"
}

test "a phrase may be of any length, and have any number of hyphens" {
  expect outcome("hydrolysed vegetable - protein") == "the hyphen at 1:22 may hide soy"
  expect outcome("non-hy- dro-lysed-vege - table pro-teins") == "the hyphen at 1:7 may hide soy"
}

test "a phrase is read across blank lines and hyphens together, even out of a warning" {
  expect outcome(each("hydro-lysed-vegetable\n\nprotein", "Oil. May contain sulphur\n\ndioxide"))
    .starts_with("the blank line or page break before 3:1 may hide ")
  expect outcome("ground -\n\nnut") == "the hyphen at 1:8 may hide peanut"
}

test "words that have the allergen either way get a label" {
  expect outcome(
    each("hazel-nuts", "brazil - nut", "butter- milk", "peanut - butter", "soy-sauce", "E-220")
  ) == "label"
}

test "an exception still decides when a hyphen is read across" {
  expect outcome(each("ground-nut free", "raw-cocoa butter", "non-sulphur-dioxide-free-range"))
    == "label"
}

test "only a hyphen joins two words into one" {
  expect outcome(each("pea nut-butter", "ground, - nut", "sulphurdi-oxide", "- nut -", "2-20%"))
    == "label"
}

type Word = a | b | ab | ba | aba
type Phrase = List<Word> where 1 <= it.size <= 3
type Heading = x | y | except

table Joint | text: Str {
  space     | " "
  hyphen    | "-"
  dash      | " - "
  blank     | "\n\n"
}

type Written = List<(Joint, Word)> where 2 <= it.size <= 6

fn spelled(written: [(Joint, Word)]) -> Text {
  written.map(((joint, word)) => "{joint.text}{word.name}").join("")
}

// The headings of the longest phrases at one word, along with where each starts and ends.
fn longest_at(words: [Text], at: Int, rows: Map<Text, Heading>) -> List<(Heading, Int, Int)> {
  for size in reverse 1..=3 {
    var found = List<(Heading, Int, Int)>()
    for start in max(0, at - size + 1)..=min(at, words.size - size) {
      heading = rows.get(words[start..start + size].join(" ")) else continue
      found.push((heading, start, start + size))
    }

    if not found.is_empty() { return found }
  }

  []
}

fn words_in(text: Str) -> List<Text> {
  text.replace(" - ", " | ").replace("\n\n", " | ").replace("-", " ").words().map(word => "{word}")
}

fn hides_allergen(
  written: [(Joint, Word)],
  start: Int,
  end: Int,
  rows: Map<Text, Heading>,
) -> Bool {
  before = words_in("{spelled(written[..start])}{written[start].0.text}")
  after = words_in(spelled(written[end..]))
  plain = words_in(spelled(written))
  var had = List<Heading>(), readings: List<Text> = [written[start].1.name]
  for at in before.size..plain.size - after.size {
    had.append(longest_at(plain, at, rows).map(found => found.0))
  }

  for (joint, word) in written[start + 1..end] {
    gaps: List<Text> = if joint is :space | :blank { [" "] } else { [" ", ""] }
    readings = readings.flat_map(reading => gaps.map(gap => "{reading}{gap}{word.name}"))
  }

  for reading in readings {
    heading = rows.get(reading) else continue
    if heading is :except or had.has(heading) { continue }
    words = before + words_in(reading) + after
    for at in before.size..words.size - after.size {
      if longest_at(words, at, rows).has((heading, before.size, words.size - after.size)) {
        return true
      }
    }
  }

  false
}

test "agrees with trying every reading of every run of words" (
  phrases: List<(Phrase, Heading)>,
  written: Written,
) {
  rows = Map.of(phrases, ((phrase, heading)) => (phrase.map(word => word.name).join(" "), heading))
  var text = "x:", is_hidden = false
  for phrase, heading in rows { text.add("\n{heading.name}: {phrase}") }
  for start in 0..written.size {
    for end in start + 2..=written.size {
      if hides_allergen(written, start, end, rows) { is_hidden = true }
    }
  }

  expect (outcome_with(spelled(written), allergens.parse(text)) != "label") == is_hidden
}

test "every kind of dash is read across" {
  listed = allergens.parse(table_text)
  for code in 0..0x10000 {
    c = Char.of(u32(code)) else continue
    if unicode.category(c) is not :dash_punctuation and c is not '−' | '⁃' { continue }
    expect outcome_with("ground{c}nut", listed) == "the hyphen at 1:7 may hide peanut"
  }
}

const long_phrases = """
  peanut: groundnut, monkey nut
  nut: hazelnut
  fish:
  shellfish:
  milk: goat's cheese, St. Agur, half-and-half
  soy: hydrolysed vegetable protein, soy sauce
  wheat: soy sauce, bulgur - coarse
  sulfite: sulphur dioxide, E150d
  except: nut oil
  """

table LongPhrase | text: Str                      | allergen: Str {
  peanuts        | "peanuts"                      | "peanut"
  groundnut      | "groundNUT"                    | "peanut"
  monkey_nut     | "monkey nuts"                  | "peanut"
  hazelnut       | "hazelnut"                     | "nut"
  shellfish      | "shellfish"                    | "shellfish"
  cheese         | "goat's cheese"                | "milk"
  agur           | "St. Agur"                     | "milk"
  half           | "half and half"                | "milk"
  protein        | "hydrolysed vegetable protein" | "soy"
  sauce          | "soy sauce"                    | "wheat"
  bulgur         | "bulgur - coarse"              | "wheat"
  dioxide        | "sulphur dioxide"              | "sulfite"
  caramel        | "E150d"                        | "sulfite"
}

table Hyphen | text: Str {
  touching   | "-"
  ending     | "- "
  starting   | " -"
  spaced     | " - "
  doubled    | " -- "
  dash       | "–"
  wrapped    | " -\n"
}

// Each cut goes between two of the phrase's characters, in place of any space.
fn expect_found_or_refused(phrase: LongPhrase, cuts: [(u8, Str)]) {
  var pieces: List<Text> = phrase.text.chars.map(c => "{c}")
  for (position, cut) in cuts {
    at = 1 + Int(position) % (pieces.size - 1)
    pieces[at] = "{cut}{pieces[at].trim()}"
  }

  listed = allergens.parse(long_phrases)
  for setting in ["Rice, _, salt.", "Rice, mix (raw-_ oil)", "Rice, salt. May contain _"] {
    paragraphs = statement.parse(setting.replace("_", pieces.join("")), listed) catch _ { continue }
    found = paragraphs.flat_map(paragraph => matching.allergens_found_in(paragraph.words, listed))
    expect found.has(phrase.allergen)
  }
}

type Hyphens = List<(u8, Hyphen)> where 1 <= it.size <= 4

test "no hyphens in a phrase hide its own allergen" (phrase: LongPhrase, hyphens: Hyphens) {
  expect_found_or_refused(phrase, hyphens.map(((position, hyphen)) => (position, hyphen.text)))
}

test "no blank line or page break in a phrase hides its own allergen, even among hyphens" (
  phrase: LongPhrase,
  hyphen: (u8, Hyphen)?,
) {
  for gap in ["\n\n", "\n\u{c}", "\u{c}", " \r\n \r\n\r\n", " -\n\n", "\n\n- "] {
    var so_far = List<(u8, Str)>()
    if hyphen is some((position, sign)) { so_far.push((position, sign.text)) }
    for at, byte in phrase.text.bytes {
      if byte != ' ' { continue }
      so_far.push((u8(at - 1), gap))
      expect_found_or_refused(phrase, so_far.last_items(1))
      expect_found_or_refused(phrase, so_far)
    }
  }
}
