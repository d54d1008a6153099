import unicode
import ./tokens

const table_text = """
  peanut: groundnut, peanut butter
  nut: brazil nut
  NUT: hazelnut
  milk: butter, buttermilk
  wheat: soy sauce
  soy: soy sauce, hydrolysed vegetable protein
  sulfite: sulphur dioxide, E220
  except: cocoa butter, groundnut free, nut oil, sulphur dioxide free
  """

fn outcome_with(text: Str, listed: Table) -> Text {
  check(sections.split(tokens.of_text(text)), listed) catch reason { return reason.message() }
  "label"
}

fn outcome(text: Str) -> Text { outcome_with(text, allergens.parse(table_text)) }

test "it doesn't help that other words have the allergen, or that these have another" {
  expect outcome(each("ground-nut, peanut", "ground-nut oil", "ground- nut peanut"))
    == "the hyphen at 1:7 may hide peanut"
  expect outcome("soy - sauce") == "the hyphen at 1:5 may hide wheat"
}

test "a phrase may be of any length, and have any number of hyphens" {
  expect outcome("hydrolysed vegetable - protein") == "the hyphen at 1:22 may hide soy"
  expect outcome("non-hy- dro-lysed-vege - table pro-teins") == "the hyphen at 1:7 may hide soy"
}

test "a phrase is read across blank lines and hyphens together, even out of a warning" {
  expect outcome(each("hydro-lysed-vegetable\n\nprotein", "Oil. May contain sulphur\n\ndioxide"))
    .starts_with("the blank line or page break before 3:1 may hide ")
  expect outcome("ground -\n\nnut") == "the hyphen at 1:8 may hide peanut"
}

test "words that have the allergen either way get a label" {
  expect outcome(
    each("hazel-nuts", "brazil - nut", "butter- milk", "peanut - butter", "soy-sauce", "E-220")
  ) == "label"
}

test "an exception still decides when a hyphen is read across" {
  expect outcome(each("ground-nut free", "raw-cocoa butter", "non-sulphur-dioxide-free-range"))
    == "label"
}

test "only a hyphen joins two words into one" {
  expect outcome(each("pea nut-butter", "ground, - nut", "sulphurdi-oxide", "- nut -", "2-20%"))
    == "label"
}

type Word = a | b | ab | ba | aba
type Phrase = List<Word> where 1 <= it.size <= 3
type Heading = x | y | except

table Joint | text: Str {
  space     | " "
  hyphen    | "-"
  dash      | " - "
  blank     | "\n\n"
}

type Written = List<(Joint, Word)> where 2 <= it.size <= 6

fn spelled(written: [(Joint, Word)]) -> Text {
  written.map(((joint, word)) => "{joint.text}{word.name}").join("")
}

// The headings of the longest phrases at one word, along with where each starts and ends.
fn longest_at(words: [Text], at: Int, rows: Map<Text, Heading>) -> List<(Heading, Int, Int)> {
  for size in reverse 1..=3 {
    var found = List<(Heading, Int, Int)>()
    for start in max(0, at - size + 1)..=min(at, words.size - size) {
      heading = rows.get(words[start..start + size].join(" ")) else continue
      found.push((heading, start, start + size))
    }

    if not found.is_empty() { return found }
  }

  []
}

fn words_in(text: Str) -> List<Text> {
  text.replace(" - ", " | ").replace("\n\n", " | ").replace("-", " ").words().map(word => "{word}")
}

fn hides_allergen(
  written: [(Joint, Word)],
  start: Int,
  end: Int,
  rows: Map<Text, Heading>,
) -> Bool {
  before = words_in("{spelled(written[..start])}{written[start].0.text}")
  after = words_in(spelled(written[end..]))
  plain = words_in(spelled(written))
  var had = List<Heading>(), readings: List<Text> = [written[start].1.name]
  for at in before.size..plain.size - after.size {
    had.append(longest_at(plain, at, rows).map(found => found.0))
  }

  for (joint, word) in written[start + 1..end] {
    gaps: List<Text> = if joint is :space | :blank { [" "] } else { [" ", ""] }
    readings = readings.flat_map(reading => gaps.map(gap => "{reading}{gap}{word.name}"))
  }

  for reading in readings {
    heading = rows.get(reading) else continue
    if heading is :except or had.has(heading) { continue }
    words = before + words_in(reading) + after
    for at in before.size..words.size - after.size {
      if longest_at(words, at, rows).has((heading, before.size, words.size - after.size)) {
        return true
      }
    }
  }

  false
}

test "agrees with trying every reading of every run of words" (
  phrases: List<(Phrase, Heading)>,
  written: Written,
) {
  rows = Map.of(phrases, ((phrase, heading)) => (phrase.map(word => word.name).join(" "), heading))
  var text = "x:", is_hidden = false
  for phrase, heading in rows { text.add("\n{heading.name}: {phrase}") }
  for start in 0..written.size {
    for end in start + 2..=written.size {
      if hides_allergen(written, start, end, rows) { is_hidden = true }
    }
  }

  expect (outcome_with(spelled(written), allergens.parse(text)) != "label") == is_hidden
}

test "every kind of dash is read across" {
  listed = allergens.parse(table_text)
  for code in 0..0x10000 {
    c = Char.of(u32(code)) else continue
    if unicode.category(c) is not :dash_punctuation and c is not '−' | '⁃' { continue }
    expect outcome_with("ground{c}nut", listed) == "the hyphen at 1:7 may hide peanut"
  }
}
