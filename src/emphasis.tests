import ./samples { sample_table }

fn found_in(text: Str) -> List<Disagreement> {
  disagreements(statement.parse(text, sample_table()))
}

fn reported(text: Str) -> Text { found_in(text).map(found => found.wording).join("|") }

test "a supplier who agrees with the table gets no report" {
  text = each(
    "INGREDIENTS: Sugar, MILK, **egg**, <b>E220</b>, Cocoa Butter, vitamin B12, McIntosh",
    "**Ingredients:** salt, GOAT'S CHEESE. CONTAINS MILK. MAY CONTAIN TRACES OF NUTS AND SOY.",
    "Ingredients: MILK.",
    "SUGAR, <b>MILK</b>. May contain NUTS.",
  )
  expect reported(text) == ""
}

test "a phrase is reported once, and each ingredient separately" {
  expect reported("goat's cheese, peanut-butter, E220, milk, milk")
    == "goat's cheese|peanut-butter|E220|milk|milk"
  expect reported("salt, CREAM OF TARTAR, SESAME SEEDS 2%, LUPIN")
    == "CREAM OF TARTAR|SESAME SEEDS|LUPIN"
}

test "neighbors with different problems are reported apart" {
  expect reported("milk POWDER, egg milk, SESAME COCOA BUTTER")
    == "milk|POWDER|egg|milk|SESAME|COCOA BUTTER"
}

test "the part of a phrase that the supplier left plain is reported" {
  expect reported("peanut BUTTER, MILK POWDER") == "peanut|POWDER"
}

test "emphasis inside a word that the table lacks is reported" {
  expect reported("butterMILK, **soy**bean, E\u{301}Pi") == "butterMILK|soybean|E\u{301}Pi"
}

test "an emphasized number that the table lacks is reported, unless it's a percentage" {
  expect reported("preservative (<b>223</b>), E<b>224</b>, <b>E330</b>") == "223|224|E330"
  expect reported("<b>milk 20%</b>, <b>2,5 % egg</b>, <b>E 220</b>, color (150)") == ""
}

test "capitals aren't emphasis when all the ingredients have them" {
  expect reported("Ingredients: SUGAR, MILK, E150d, OIL 5ml. MAY CONTAIN NUTS") == "MILK|NUTS"
}

test "one short word in small letters makes capitals stand out" {
  expect reported("Oil, MILK, SUGAR") == "SUGAR"
}

test "warnings are compared too" {
  expect reported("{each("salt", "SALT")}. May contain nuts and LUPIN") == "nuts|LUPIN"
}

table Food     | text: Str {
  sesame       | "sesame"
  soy_sauce    | "soy sauce"
  cocoa_butter | "cocoa butter"
}

type Style = plain | capitals | stars | tags

test "every disagreement is reported at its place, and nothing else is" (
  items: List<(Food, Style)>,
) {
  var text = "water", expected = List<Disagreement>()
  for index, (food, style) in items {
    wording: Text = if style is :capitals { food.text.upper_ascii() } else { food.text }
    (before, after) = match style {
      :plain | :capitals => ("", "")
      :stars => ("**", "**")
      :tags => ("<b>", "</b>")
    }

    text.add(",\n{before}{wording}{after}")
    problem: Problem = match (food, style is :plain) {
      (:soy_sauce, true) => :plain_allergen(["wheat", "soy"])
      (:cocoa_butter, false) => :emphasized_exception
      (:sesame, false) => :emphasized_unlisted
      else => continue
    }

    position = Position { line: index + 2, column: before.size + 1 }
    expected.push(Disagreement { position, wording, problem })
  }

  expect found_in(text) == expected
}
