import unicode
import ./samples { sample_table }
import ./source { Position }
import ./suppliers { Fillings }

// Each paragraph's role and allergens, under the sample table.
pub fn allergens_by_role(bytes: [u8]) -> Text {
  paragraphs = parse(bytes, sample_table())
  described = paragraphs.map(
    paragraph => "{paragraph.role.name}: {matching.wording(paragraph.words.filter(word => word.is_allergen()))}"
  )
  described.join("|")
}

test "allergens are found in ingredients and in warnings" {
  expect allergens_by_role("Cake (egg, cocoa\nbutter, cream). May contain nuts.")
    == "ingredients: egg cream|warning: nuts"
}

test "a phrase doesn't reach across a blank line" {
  expect allergens_by_role("Hot cocoa\n\nButter, salt") == "ingredients: |ingredients: Butter"
}

test "damaged text goes for review" {
  expect allergens_by_role(['c', 'r', 0xe8, 'm', 'e']) fails :not_utf8
  expect allergens_by_role(
    "mi{each("\u{1b}", "\u{0}", "\u{202e}", "\u{fffd}")}lk"
  ) fails :unprintable(Position { line: 1, column: 3 })
}

test "a list with only line breaks between its ingredients goes for review" {
  expect allergens_by_role("cocoa\nbutter\nMay contain nuts, egg") fails :unseparated_lines(
    Position { line: 2, column: 1 }
  )
  expect allergens_by_role(each("Ingredients\negg", "Filling:\negg", "Cake\n(whole\negg)"))
    == "ingredients: egg"
}

test "a statement with no ingredients goes for review" {
  expect allergens_by_role(
    each("", " \n", "Ingredients:", "May contain nuts.", "()")
  ) fails :no_ingredients
}

test "a comma elsewhere doesn't excuse a list that has an ingredient on each line" {
  expect allergens_by_role(
    each("Cocoa\nButter\nSugar\n\nContains egg, soy.", "Cake (cocoa\nbutter\nsugar)")
  ) fails :unseparated_lines(_)
}

table Item | text: Str {
  cocoa    | "cocoa"
  butter   | "Butter"
  tartar   | "cream of tartar"
  pork     | "20% pork*"
  oil      | "oil (palm)"
}

table Setting | before: Str                    | after: Str {
  bare        | ""                             | ""
  headed      | "Ingredients:\n"               | "\nflour, enriched"
  declared    | ""                             | "\n\nContains egg, soy."
  nested      | "Salt, cake ("                 | "), egg"
  second      | "Bread: flour, salt\n\n"       | "."
  warned      | "Oil, egg. May contain nut.\n" | ""
}

type Items = List<Item> where 3 <= it.size <= 6

test "a list on several lines gets a label only if it has commas, wherever it is" (
  items: Items,
  setting: Setting,
) {
  names = items.map(item => item.text)
  expect allergens_by_role(
    "{setting.before}{names.join("\n")}{setting.after}"
  ) fails :unseparated_lines(_)
  expect allergens_by_role("{setting.before}{names.join(",\n")},{setting.after}")
    == allergens_by_role("{setting.before}{names.join(", ")},{setting.after}")
}

test "a list that's wrapped at any one space keeps its allergens" {
  text = "Ingredients: cocoa butter, cake (egg, cream of tartar), salt. Store in a cool dry place."
  for at, byte in text.bytes {
    if byte != ' ' { continue }
    expect allergens_by_role("{text[..at]}\n{text[at + 1..]}") == "ingredients: egg"
  }
}

test "a drawn statement gets no label once any of its brackets is lost" (fillings: Fillings) {
  text = suppliers.draft_of(fillings).statement
  listed = sample_table()
  for at, byte in text.bytes {
    if not "()[]\{}".has(byte) { continue }
    expect parse(text[..at] + text[at + 1..], listed) fails :unclosed_bracket(_)
      | :unopened_bracket(_)
      | :mismatched_bracket(_, _)
  }
}

test "an unbalanced bracket of a rarer shape goes for review" {
  expect allergens_by_role("cake {each("【", "〔", "﹙")}egg, salt") fails :unclosed_bracket(_)
}

test "no character that Unicode calls a bracket gets a label without its partner" {
  listed = sample_table()
  for code in 0..0x10000 {
    c = Char.of(u32(code)) else continue
    if unicode.category(c) is not :open_punctuation | :close_punctuation { continue }
    if "‚„⹂\u{301d}\u{301e}\u{301f}".contains("{c}") { continue }  // These are quotes.
    expect parse("cake {c}egg, salt", listed) fails :unclosed_bracket(_) | :unopened_bracket(_)
  }
}

test "rarer brackets get a label if they balance, and so do quotes" {
  expect allergens_by_role(each("cake 【egg (whole), salt】", "cake 〔egg〕", "„egg“, salt"))
    == "ingredients: egg"
  expect allergens_by_role("cake (egg】") fails :mismatched_bracket(_, _)
}

test "the words after a warning on its line aren't a line of their own" {
  expect allergens_by_role("Oil, egg. May contain nuts. Keep\nrefrigerated.")
    == "ingredients: egg|warning: nuts|ingredients: "
}
