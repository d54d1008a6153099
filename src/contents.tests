import ./label { Format }
import ./samples { table_text }
import ./source { Position }

const more_rows = """
  Tree Nuts:
  crab and prawns:
  honey:
  except: egg and honey
  """

fn held(text: Str) -> Text {
  listed = allergens.parse("{table_text}\n{more_rows}")
  words = of(statement.parse(text, listed), listed)
  label.text([Paragraph { role: :ingredients, words }], Format { width: 200, lines: none }).trim()
}

test "a leading Ingredients is left out, with any colon" {
  heading =
    each("Ingredients:", "INGREDIENTS", "<b>ingredients</b> :", "May contain nuts. Ingredients:")
  expect held("{heading}{each(" ", "\n", "\n\n")}Pork, salt.") == "Pork, salt"
  text = each("Ingredient: pork", "Ham ingredients: pork", "Pork. Ingredients: salt")
  expect held(text) == text
}

test "one final full stop or comma is left out" {
  expect held(each("Pork.", "Pork,", "Pork,\nMay contain nuts.", "Pork. Contains milk.")) == "Pork"
  text = each("Pork;", "Pork!", "Pork.*", "Pork (salt.)")
  expect held(text) == text
  expect held("Herbs etc.,") == "Herbs etc."
}

test "a sentence that only names allergens is left out" {
  names = each(
    "MILK and EGGS",
    "milk, soy, and wheat",
    "tree nut",
    "Tree-Nuts,\nmilk",
    "milk and crab and prawn and egg",
  )
  sentence = "{each("Contains", "CONTAINS:")} {names}"
  expect held("Pork. {sentence}{each("", ".", "!", "\nMay contain nuts.")}") == "Pork"
  expect held("{sentence}. Pork. {sentence}.Keep cold.") == "Pork. Keep cold"
}

test "a sentence that says any more stays" {
  sentence = each(
    "Contains butter",
    "Contains milk and salt",
    "Contains milk powder",
    "Contains 2% or less of milk",
    "Contains wheat milk",
    "Contains milk & egg",
    "Contains milk (cream)",
    "Contains milk*",
    "Contains egg and honey",
    "Contains no milk",
    "Contains",
    "Contains and",
    "Filling contains milk",
    "Milk and egg",
    "(Contains milk)",
    "Cake (flour. Contains milk.), salt",
    "Salt, contains milk",
  )
  expect held("Pork. {sentence}.").replace("<b>", "").replace("</b>", "") == "Pork. {sentence}"
}

test "Contains and a colon begin a sentence at the start of a line" {
  line_end = each("\n", "\r\n  ", ",\n", ",\n\n", ".\n")
  opening =
    each("Contains:", "CONTAINS :", "contains:", "**Contains:**", "Contains: soy\nContains:")
  ending = each("", ".", "\nMay contain nuts.")
  expect held("Pork, salt 2 g{line_end}{opening} MILK and eggs{ending}") == "Pork, salt 2 g"
}

test "any other Contains after a line with no stop stays, and gets no comma" {
  text = each(
    "Pork, salt\nContains: butter",
    "Pork, salt\nContains: milk\nsugar, oil",
    "Pork, salt,\n\nContains: 2% or less of milk",
    "Pork, salt\nContains milk",
    "Pork, salt\nContains:",
    "Pork, salt Contains: milk",
    "Pork, cure (oil, salt\nContains: milk. Sugar)",
  )
  expect held(text).replace("<b>", "").replace("</b>", "") == text.words().list().join(" ")
}

test "the foods around a Contains line that's left out stay apart" {
  (ending, expected) = each(("", ","), (",", ","), (";", ";"), (".", "."), ("!", "!"))
  expect held("Oil, cocoa{ending}\nContains: milk.{each("", " ", "\n")}Butter, salt")
    == "Oil, cocoa{expected} <b>Butter</b>, salt"
}

test "a Contains line doesn't save a statement that goes for review by itself" {
  expect held("Pork\nContains: milk") fails :unseparated_lines(_)
  expect held("Pork, salt. May contain nuts\nContains: milk") fails :unclear_warning(_)
}

test "a blank line or a warning becomes a space, after a comma if there's no other sign" {
  (ending, expected) =
    each(("", ","), ("!", "!,"), (".*", ".*,"), (" (sea)", " (sea),"), (".", "."))
  division = each("\n\n", "\nMay contain nuts.", " (may contain nuts). ", "\n\nContains milk. ")
  expect held("Oil, salt{ending}{division}Sugar") == "Oil, salt{expected} Sugar"
  sign = each(",", ";", ":")
  expect held("Oil{sign}{each("\n\n", "\nMay contain nuts. ")}Sugar") == "Oil{sign} Sugar"
}

test "nothing is added where the statement wasn't divided" {
  expect held("Oil! Salt (may contain nuts).") == "Oil! Salt"
  expect held("Oil.Salt, cake (egg, cocoa\n\nbutter)")
    == "Oil.Salt, cake (<b>egg</b>, cocoa butter)"
}

test "words are marked as they are alone, once they're joined" {
  expect held("Oil, cocoa\n\nButter, salt") == "Oil, cocoa, <b>Butter</b>, salt"
}

test "a statement with nothing left goes for review" {
  text =
    each("Contains milk.", "Ingredients: Contains: EGG. May contain nuts.", "*\n\nContains soy")
  expect held(text) fails :nothing_left
}

test "a warning in the middle of both a sentence and a line goes for review" {
  expect held("Salt. Rind not suitable for consumption.") fails :attached_warning(Position {
    line: 1,
    column: 12,
  })

  expect held(
    each(
      "Flour, salt, may contain nuts",
      "Flour, salt May contain nuts",
      "Whey. Contains milk and may contain nuts.",
      "Salt. Rind, wax etc. not suitable for consumption.",
      "Flour, salt 2 g. may contain nuts",
      "Salt. May contain nuts. Olives may contain stones.",
    )
  ) fails :attached_warning(_)
}

test "a warning can move if it begins a sentence or a line, or has its own brackets" {
  warning =
    each(". may contain nuts", "\nmay contain nuts", " [may contain nuts].", ". • May have nuts")
  expect held("Oil, salt{warning}") == "Oil, salt"
  list = each("Oil, salt 2 g", "Oil, herbs etc")
  expect held("{list}. {each("May contain", "May have", "MAY CONTAIN")} nuts") == list
}
