import unicode
import ./samples { sample_table }
import ./source { Position }
import ./suppliers { Parts }

fn allergens_by_role(bytes: [u8]) -> Text {
  paragraphs = parse(bytes, sample_table())
  described = paragraphs.map(
    paragraph => "{paragraph.role.name}: {matching.wording(paragraph.words.filter(word => word.is_allergen()))}"
  )
  described.join("|")
}

test "allergens are found in ingredients and in warnings" {
  expect allergens_by_role("Cake (egg, cocoa\nbutter, cream). May contain nuts.")
    == "ingredients: egg cream|warning: nuts"
}

test "a phrase doesn't reach across a blank line" {
  expect allergens_by_role("Hot cocoa\n\nButter, salt") == "ingredients: |ingredients: Butter"
}

test "damaged text goes for review" {
  expect allergens_by_role(['c', 'r', 0xe8, 'm', 'e']) fails :not_utf8
  expect allergens_by_role(
    "mi{each("\u{1b}", "\u{0}", "\u{202e}", "\u{fffd}")}lk"
  ) fails :unprintable(Position { line: 1, column: 3 })
}

test "a word that's split across lines goes for review" {
  line_end =
    each("\n", "\r\n", "\r", " \n", "\n\n", "\u{b}", "\u{c}", "\u{85}", "\u{2028}", "\u{2029}")
  expect allergens_by_role("salt, al{each("-", "\u{ad}")}{line_end}monds") fails :split_word(
    Position { line: 1, column: 9 }
  )
  expect allergens_by_role("egg, mono-\nand diglycerides") == "ingredients: egg"
}

test "a list with only line breaks between its ingredients goes for review" {
  expect allergens_by_role("cocoa\nbutter\nMay contain nuts, egg") fails :unseparated_lines(
    Position { line: 2, column: 1 }
  )
  expect allergens_by_role(each("Ingredients\negg", "Filling:\negg", "Cake\n(whole\negg)"))
    == "ingredients: egg"
}

test "a statement with no ingredients goes for review" {
  expect allergens_by_role(
    each("", " \n", "Ingredients:", "May contain nuts.", "()")
  ) fails :no_ingredients
}

test "a comma elsewhere doesn't excuse a list that has an ingredient on each line" {
  expect allergens_by_role(
    each("Cocoa\nButter\nSugar\n\nContains egg, soy.", "Cake (cocoa\nbutter\nsugar)")
  ) fails :unseparated_lines(_)
}

table Item | text: Str {
  cocoa    | "cocoa"
  butter   | "Butter"
  tartar   | "cream of tartar"
  pork     | "20% pork*"
  oil      | "oil (palm)"
}

table Setting | before: Str                    | after: Str {
  bare        | ""                             | ""
  headed      | "Ingredients:\n"               | "\nflour, enriched"
  declared    | ""                             | "\n\nContains egg, soy."
  nested      | "Salt, cake ("                 | "), egg"
  second      | "Bread: flour, salt\n\n"       | "."
  warned      | "Oil, egg. May contain nut.\n" | ""
}

type Items = List<Item> where 3 <= it.size <= 6

test "a list on several lines gets a label only if it has commas, wherever it is" (
  items: Items,
  setting: Setting,
) {
  names = items.map(item => item.text)
  expect allergens_by_role(
    "{setting.before}{names.join("\n")}{setting.after}"
  ) fails :unseparated_lines(_)
  expect allergens_by_role("{setting.before}{names.join(",\n")},{setting.after}")
    == allergens_by_role("{setting.before}{names.join(", ")},{setting.after}")
}

test "a list that's wrapped at any one space keeps its allergens" {
  text = "Ingredients: cocoa butter, cake (egg, cream of tartar), salt. Store in a cool dry place."
  for at, byte in text.bytes {
    if byte != ' ' { continue }
    expect allergens_by_role("{text[..at]}\n{text[at + 1..]}") == "ingredients: egg"
  }
}

test "an allergen that a hyphen splits goes for review" {
  expect allergens_by_role(
    each("salt, al- monds", "salt, E-\n220", "salt, <b>al\u{ad}</b>\n<b>monds</b>")
  ) fails :split_word(_)
}

test "wherever a hyphen splits an allergen, it's found or the statement goes for review" {
  word = each("almonds", "BUTTER", "E220", "peanut")
  (open, close) = each(("", ""), ("<b>", "</b>"), ("**", "**"), ("", "\u{200b}"))
  (hyphen, gap) = each(
    ("-", ""),
    ("-", " "),
    (" -", "\n"),
    ("-", "\n"),
    ("\u{2010}", " \r\n"),
    ("\u{ad}", ""),
    ("\u{ad}", "\n"),
  )
  for at in 1..word.size {
    split = if gap == "" {
      "{open}{word[..at]}{hyphen}{word[at..]}{close}"
    } else {
      "{open}{word[..at]}{hyphen}{close}{gap}{open}{word[at..]}{close}"
    }

    found = allergens_by_role("salt, {split}") catch :split_word(_) | :split_by_hyphen(_, _) {
      continue
    }

    expect found != "ingredients: "
  }
}

test "a hyphen between two words gets a label" {
  expect allergens_by_role("Icing- sun-dried figs - cocoa-butter, oil (2-20%), E-220")
    == "ingredients: E220"
}

test "a drawn statement gets no label once any of its brackets is lost" (parts: Parts) {
  text = suppliers.draft_of(parts).statement
  listed = sample_table()
  for at, byte in text.bytes {
    if not "()[]\{}".has(byte) { continue }
    expect parse(text[..at] + text[at + 1..], listed) fails :unclosed_bracket(_)
      | :unopened_bracket(_)
      | :mismatched_bracket(_, _)
  }
}

test "an unbalanced bracket of a rarer shape goes for review" {
  expect allergens_by_role("cake {each("【", "〔", "﹙")}egg, salt") fails :unclosed_bracket(_)
}

test "no character that Unicode calls a bracket gets a label without its partner" {
  listed = sample_table()
  for code in 0..0x10000 {
    c = Char.of(u32(code)) else continue
    if unicode.category(c) is not :open_punctuation | :close_punctuation { continue }
    if "‚„⹂\u{301d}\u{301e}\u{301f}".contains("{c}") { continue }  // These are quotes.
    expect parse("cake {c}egg, salt", listed) fails :unclosed_bracket(_) | :unopened_bracket(_)
  }
}

test "rarer brackets get a label if they balance, and so do quotes" {
  expect allergens_by_role(each("cake 【egg (whole), salt】", "cake 〔egg〕", "„egg“, salt"))
    == "ingredients: egg"
  expect allergens_by_role("cake (egg】") fails :mismatched_bracket(_, _)
}

test "the words after a warning on its line aren't a line of their own" {
  expect allergens_by_role("Oil, egg. May contain nuts. Keep\nrefrigerated.")
    == "ingredients: egg|warning: nuts|ingredients: "
}

const long_phrases = """
  peanut: groundnut, monkey nut
  nut: hazelnut
  fish:
  shellfish:
  milk: goat's cheese, St. Agur, half-and-half
  soy: hydrolysed vegetable protein, soy sauce
  wheat: soy sauce, bulgur - coarse
  sulfite: sulphur dioxide, E150d
  except: nut oil
  """

table Phrase | text: Str                      | allergen: Str {
  peanuts    | "peanuts"                      | "peanut"
  groundnut  | "groundNUT"                    | "peanut"
  monkey_nut | "monkey nuts"                  | "peanut"
  hazelnut   | "hazelnut"                     | "nut"
  shellfish  | "shellfish"                    | "shellfish"
  cheese     | "goat's cheese"                | "milk"
  agur       | "St. Agur"                     | "milk"
  half       | "half and half"                | "milk"
  protein    | "hydrolysed vegetable protein" | "soy"
  sauce      | "soy sauce"                    | "wheat"
  bulgur     | "bulgur - coarse"              | "wheat"
  dioxide    | "sulphur dioxide"              | "sulfite"
  caramel    | "E150d"                        | "sulfite"
}

table Hyphen | text: Str {
  touching   | "-"
  ending     | "- "
  starting   | " -"
  spaced     | " - "
  doubled    | " -- "
  dash       | "–"
  wrapped    | " -\n"
}

// Each cut goes between two of the phrase's characters, in place of any space.
fn expect_found_or_refused(phrase: Phrase, cuts: [(u8, Str)]) {
  var pieces: List<Text> = phrase.text.chars.map(c => "{c}")
  for (position, cut) in cuts {
    at = 1 + Int(position) % (pieces.size - 1)
    pieces[at] = "{cut}{pieces[at].trim()}"
  }

  listed = allergens.parse(long_phrases)
  for setting in ["Rice, _, salt.", "Rice, mix (raw-_ oil)", "Rice, salt. May contain _"] {
    paragraphs = parse(setting.replace("_", pieces.join("")), listed) catch _ { continue }
    found = paragraphs.flat_map(paragraph => matching.allergens_among(paragraph.words, listed))
    expect found.has(phrase.allergen)
  }
}

type Hyphens = List<(u8, Hyphen)> where 1 <= it.size <= 4

test "no hyphens in a phrase hide its own allergen" (phrase: Phrase, hyphens: Hyphens) {
  expect_found_or_refused(phrase, hyphens.map(((position, hyphen)) => (position, hyphen.text)))
}

test "no blank line or page break in a phrase hides its own allergen, even among hyphens" (
  phrase: Phrase,
  hyphen: (u8, Hyphen)?,
) {
  for gap in ["\n\n", "\n\u{c}", "\u{c}", " \r\n \r\n\r\n", " -\n\n", "\n\n- "] {
    var so_far = List<(u8, Str)>()
    if hyphen is some((position, sign)) { so_far.push((position, sign.text)) }
    for at, byte in phrase.text.bytes {
      if byte != ' ' { continue }
      so_far.push((u8(at - 1), gap))
      expect_found_or_refused(phrase, so_far.last_items(1))
      expect_found_or_refused(phrase, so_far)
    }
  }
}

test "a blank line that hides no allergen gets a label" {
  (text, expected) = each(
    ("Oil, wheat\n\nFlour, salt", "ingredients: wheat|ingredients: "),
    ("Oil, peanut\n\nButter, salt", "ingredients: peanut|ingredients: Butter"),
    ("Oil, soy.\n\nSauce: salt", "ingredients: soy|ingredients: "),
    ("Oil, dip (salt, soy\n\nsauce)", "ingredients: soy sauce"),
    ("Oil, soy\u{c}sauce", "ingredients: soy sauce"),
    ("Oil, pea\n\nNuts, salt", "ingredients: |ingredients: Nuts"),
  )
  expect allergens_by_role(text) == expected
}
