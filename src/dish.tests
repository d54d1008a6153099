import ./brackets
import ./label { Format }
import ./samples { sample_table, table_text }

// Each part is its weight, its name and its statement, which is empty if it has none.
fn label_for(written: [(Grams, Str, Str)], rows: Str = table_text) -> Text {
  listed = allergens.parse(rows)
  var parts = List<Part>()
  for (grams, name, text) in written {
    supplied: SuppliedStatement? = if text == "" {
      none
    } else {
      SuppliedStatement(statement.parse(text, listed), listed)
    }

    parts.push(Part { grams, name: parse_name(name, listed), supplied })
  }

  label.text(wording(parts, listed), Format { width: 200, lines: none })
}

test "parts go heaviest first, with ties in the recipe's order" {
  expect label_for([(9, "Rice", ""), (10, "Ham", "Pork (90%)."), (9, "Beans", ""), (9, "Rice", "")])
    == "Ham (Pork (90%)), Rice, Beans, Rice.\n"
}

test "Contains counts names, brackets and sentences that are left out, but not warnings" {
  parts: List<(Grams, Str, Str)> = [
    (1, "Egg", ""),
    (2, "Dip", "Soy sauce, cocoa butter. Contains peanuts. May contain milk."),
  ]
  expect label_for(parts) == """
    Dip (<b>Soy sauce</b>, cocoa butter), <b>Egg</b>.
    Contains: <b>wheat</b>, <b>soy</b>, <b>peanut</b>, <b>egg</b>.
    May contain <b>milk</b>.

    """
}

test "an allergen is named once, as its first row spells it" {
  rows = "Tree Nuts: almond\nMilk:\nTREE NUTS: pecan\nmilk: whey"
  expect label_for([(1, "Whey", "Pecans, whey")], rows)
    == "<b>Whey</b> (<b>Pecans</b>, <b>whey</b>).\nContains: <b>Tree Nuts</b>, <b>Milk</b>.\n"
}

test "an exception doesn't reach from one part, or one paragraph, into the next" {
  expect label_for([(2, "Cocoa", ""), (1, "Butter", "")]).ends_with("Contains: <b>milk</b>.\n")
  expect label_for([(1, "Cocoa", each("Butter", "Oil, cocoa\n\nButter"))])
    .ends_with("Contains: <b>milk</b>.\n")
}

test "a warning is printed once, as the heaviest part has it" {
  repeat = each("may contain NUTS, céleri", "May  contain\n**nuts** ,CÉLERI .")
  expect label_for([(1, "Jam", "Figs. {repeat}"), (2, "Ham", "Pork. May contain nuts, céleri.")])
    == "Ham (Pork), Jam (Figs).\nMay contain <b>nuts</b>, céleri.\n"
}

test "warnings that differ in anything else are both printed" {
  other = each(
    "May contain pea nuts, rose.",
    "May contain peanut, rose.",
    "May contain peanuts, rosé.",
    "May contain peanuts rose.",
    "May contain peanuts, rose!",
    "May contain peanuts, rose, egg.",
    "(May contain peanuts, rose).",
  )
  printed = label_for([(1, "Ham", "Pork. May contain peanuts, rose. {other}")])
  expect printed.replace("<b>", "").replace("</b>", "")
    == "Ham (Pork).\nMay contain peanuts, rose.\n{other}\n"
}

test "a name is read like a statement, and can't have a warning" {
  expect label_for([(1, "**Hot**  sauce (egg)", "")])
    == "Hot sauce (<b>egg</b>).\nContains: <b>egg</b>.\n"
  name = each("Dip (may contain nuts)", "Dip. May contain nuts", "May contain nuts. Dip")
  expect label_for([(1, name, "")]) fails :warning_in_name
  expect label_for([(1, "Dip (hot", "")]) fails :unclosed_bracket(_)
  expect label_for([(1, "May contain nuts", "")]) fails :no_ingredients
}

table Scrap   | text: Str {
  stop        | ". "
  comma       | ","
  colon       | ":"
  line_break  | "\n"
  blank_line  | "\n\n"
  open        | "("
  close       | ")"
  pair        | "()"
  star        | "*"
  declaration | ". Contains egg. "
  own_line    | "\nContains: egg"
  warning     | " May contain soy. "
}

// Puts signs and words into a valid statement, wherever they fall.
test "a damaged statement keeps to its own brackets, or gets no label" (edits: List<(u8, Scrap)>) {
  var text = "Ingredients: egg (2% [nut]), salt. Contains: MILK and soy.\n\nOil (may contain nuts)."
  for (position, scrap) in edits { text.insert(Int(position) % (text.size + 1), scrap.text) }
  listed = sample_table()
  supplied = SuppliedStatement(statement.parse(text, listed), listed) catch _ { return }
  expect brackets.depths(supplied.bracketed.map(word => word.token)).size > 0
  part = Part { grams: 1, name: parse_name("Ham", listed), supplied }
  printed = label.text(wording([part], listed), Format { width: 10_000, lines: none })
  expect printed.starts_with("Ham (") and printed.lines()[0].ends_with(").")
}
