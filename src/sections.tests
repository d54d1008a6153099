// Sections are parted by bars, and a warning is between angle brackets.
fn parts(text: Str) -> Text {
  found = split(tokens.of_text(text))
  found
    .map(section => {
      wording = tokens.wording(section.tokens)
      if section.role is :warning { "<{wording}>" } else { wording }
    })
    .join("|")
}

test "each usual wording of a warning is set apart" {
  warning = each(
    "May contain nuts, milk.",
    "MAY ALSO CONTAIN TRACES OF: NUTS",
    "May-contain: nuts",
    "Allergy advice: this product may contain nuts (e.g. almonds), incl. pecans, i.e. nuts.",
    "Warning! Might contain 0.1% nuts!",
    "Contains traces of nuts.",
    "Possible traces of nuts.",
    "Traces: nuts, soy.",
    "May contain .1% nuts.",
    "**May contain nuts.",
    "(May contain nuts, milk.)",
    "Made in a factory that handles: nuts.",
    "Not suitable for nut allergy sufferers.",
    "Sliced on the same equipment as cheese.",
  )
  expect parts("Flour, vitamin D.{each("", " ", "\n", "\n\n")}{warning}")
    == "Flour, vitamin D.|<{warning}>"
}

test "other sentences stay with the ingredients" {
  text = each(
    "Milk. Contains milk. Made in Italy, plant 12.",
    "Tuna packed in oil, plant sterols",
    "Tuna packed in plant oil, salt",
    "Tuna packed in a plant oil",
  )
  expect parts(text) == text
}

test "a warning needs no full stop before it" {
  expect parts("flour, salt, may contain nuts") == "flour, salt,|<may contain nuts>"
  expect parts("flour, salt*\nMay contain nuts, milk") == "flour, salt*|<May contain nuts, milk>"
  expect parts("salt (may contain nuts, milk).") == "salt|<(may contain nuts, milk).>"
  expect parts("salt, egg product\nMay contain nuts") == "salt, egg product|<May contain nuts>"
  expect parts("Oil. Sadly, this product may contain nuts, soy")
    == "Oil.|Sadly,|<this product may contain nuts, soy>"
  expect parts("vitamin E. May contain nuts, milk") == "vitamin E.|<May contain nuts, milk>"
}

test "a warning may be wrapped" {
  expect parts("salt. May contain:\n\nnuts and\nmilk") == "salt.|<May contain: nuts and milk>"
}

test "a warning goes on past an abbreviation, or a blank line beside its punctuation" {
  word = each("eg", "ie", "incl", "approx")
  expect parts("Oil. May contain nuts {word}. pecans") == "Oil.|<May contain nuts {word}. pecans>"
  sign = each(",", ";")
  expect parts("Oil. May contain nuts{sign}\n\negg") == "Oil.|<May contain nuts{sign} egg>"
  expect parts("Oil. May contain nuts\n\n{sign} egg") == "Oil.|<May contain nuts {sign} egg>"
  expect parts("Oil. May contain nuts etc.{sign} egg") == "Oil.|<May contain nuts etc.{sign} egg>"
}

test "ingredients around a warning stay ingredients, in their order" {
  expect parts("Bread: flour. May contain nuts. filling: egg. May contain fish\n\nSauce: milk")
    == "Bread: flour.|<May contain nuts.>|filling: egg.|<May contain fish>|Sauce: milk"
  expect parts("(May contain nuts.) Flour") == "<(May contain nuts.)>|Flour"
  expect parts("Whey. Contains milk and may contain nuts.")
    == "Whey.|Contains milk|<and may contain nuts.>"
}

test "a single letter can end a warning" {
  expect parts("Oil. May contain vitamin E. Sugar, milk")
    == "Oil.|<May contain vitamin E.>|Sugar, milk"
  expect parts("Oil. Made on line I. sugar") == "Oil.|<Made on line I.>|sugar"
}

test "a warning goes for review if an abbreviation's stop may also end it" {
  ending = each(
    "nuts 1% max.",
    "nuts (1% min.)",
    "nuts 2 g.",
    "nuts from Acme Inc.",
    "nuts, so use caution!",
  )
  expect parts("Oil. May contain {ending} Sugar, milk") fails :unclear_warning(_)
  warning =
    each("May contain nuts inc. pecans", "May contain max. 1% nuts", "MAY CONTAIN E.G. NUTS")
  expect parts("Oil. {warning}") == "Oil.|<{warning}>"
}

test "a warning that a blank line cuts in two goes for review" {
  expect parts(
    each(
      "salt, may\n\ncontain nuts",
      "salt. May contain\n\nnuts. Sugar",
      "salt. May contain traces\n\nNuts. Sugar",
      "salt. May contain nuts and\n\nmilk. Sugar",
      "salt. May contain nuts or\n\nmilk",
      "salt. May contain nuts &\n\nmilk",
      "salt. Made in a\n\nfactory that handles nuts",
      "salt, nuts may be\n\npresent",
    )
  ) fails :unclear_warning(_)
  expect parts("Oil. Made in a nut plant\n\nSugar") == "Oil.|<Made in a nut plant>|Sugar"
}

test "a warning inside an ingredient goes for review" {
  expect parts(
    each(
      "chocolate (sugar, may contain nuts)",
      "chocolate (may contain nuts), milk",
      "a (b (may contain nuts))",
      "a (b. May contain nuts.), c",
    )
  ) fails :nested_warning(_)
}

test "a warning that could swallow an ingredient goes for review" {
  expect parts(
    each(
      "flour, may contain nuts, milk",
      "flour. May contain nuts\negg, oil",
      "flour. May contain nuts (pecans)\negg, oil",
      "flour, egg, nuts may be present",
      "flour, egg, nuts may also be present",
      "flour,\nMay contain nuts,\nmilk",
      "olives\nmay contain stones, salt",
      "flour. May contain nuts\nFilling: milk",
      "flour. May contain nuts, contains milk",
      "flour. May contain nuts\nAllergens: wheat",
    )
  ) fails :unclear_warning(_)
}

test "a warning doesn't take in the ingredients on the next line" {
  expect parts(
    each(
      "Oil. May contain nuts\nSliced ham, egg",
      "Oil. May contain milk products\nPork, egg",
      "Oil. May contain nuts*\n20% pork, egg",
      "May contain nuts\nIngredients\npork, egg",
      "Oil. May contain nuts Ingredients pork, egg",
      "Oil. May contain nuts.20% pork, egg",
      "Chocolate (may contain nuts. Sugar, milk).",
    )
  ) fails :unclear_warning(_)
}

// A statement whose bounds are in doubt may go for review, but any sections have to be the true
// ones.
fn is_refused_or_split_as(text: Str, expected: Str) -> Bool {
  (parts(text) catch :unclear_warning(_) { return true }) == expected
}

test "however a warning ends and a list begins, no ingredient joins the warning" {
  opening =
    each("May contain", "Made in a factory that handles", "Not suitable for those who avoid")
  ending = each("nuts", "nut products", "nut traces", "nuts*", "nuts 1%", "nuts (pecans)", "E220")
  bound = each("\n", "\n\n", ".", ". ", ".\n")
  start = each(
    "pork",
    "Sliced ham",
    "baked beans",
    "20% pork",
    "*pork",
    "- pork",
    "Plant oil",
    "The ham",
    "Our sauce",
    "Ingredients pork",
    "With egg",
  )
  warning = "{opening} {ending}"
  stop = bound.trim()
  for text in ["{warning}{bound}{start}, egg", "{warning.upper_ascii()}{bound}{start}, egg"] {
    expected = "Oil.|<{text[..warning.size]}{stop}>|{start}, egg"
    expect is_refused_or_split_as("Oil. {text}", expected)
  }
}

test "a warning that's wrapped beside a joining word or a comma is still set apart" {
  warning = each(
    "May also contain traces of nuts, milk products and other seeds.",
    "Made in a factory that also handles nuts (e.g. pecans) or eggs.",
    "Made on shared equipment with products containing milk.",
    "Not suitable for people with an allergy to nuts & seeds.",
    "May have come into contact with nuts.",
    "Might also be contaminated with egg.",
  )
  for at, byte in warning.bytes {
    if byte != ' ' { continue }
    expect parts("Oil. {warning[..at]}\n{warning[at + 1..]}") == "Oil.|<{warning}>"
  }
}

test "the rest of a warning doesn't join the ingredients" {
  expect parts(
    each(
      "Oil. May contain nuts esp. peanuts and milk. Sugar",
      "Oil. May contain milk, St. Agur cheese, nuts. Sugar",
      "Oil. Made in a factory in the U.S. that also has nuts. Sugar",
      "Oil. May contain the following allergens\n\nNuts, milk. Sugar",
      "Oil. May contain... nuts, milk. Sugar",
    )
  ) fails :unclear_warning(_)
}

test "no abbreviation leaves part of a warning among the ingredients" {
  warning = each(
    "May contain nuts {each("esp", "etc", "incl", "eg", "viz", "i.e")}. peanuts and milk.",
    "May contain {each("St", "Dr", "Mrs", "vit", "veg", "No")}. Agur and milk.",
    "Made in a factory of Acme {each("Ltd", "Co", "Corp", "Inc", "Bros", "U.S")}. near nuts.",
    "May contain nuts (pecans, cashews etc.) and milk.",
    "May contain nuts misc. and milk.",
  )
  text = each(warning, warning.upper_ascii())
  expect is_refused_or_split_as("Oil. {text} Sugar", "Oil.|<{text}>|Sugar")
}

test "a blank line at any space in a warning leaves none of it among the ingredients" {
  warning = each(
    "May contain traces of the following allergens nuts, milk and other seeds.",
    "Made in a factory that also handles nuts or eggs.",
    "Not suitable for people with an allergy to nuts & seeds.",
  )
  for at, byte in warning.bytes {
    if byte != ' ' { continue }
    text = "Oil. {warning[..at]}\n\n{warning[at + 1..]} Sugar"
    expect is_refused_or_split_as(text, "Oil.|<{warning}>|Sugar")
  }
}

test "a whole warning may be followed by any new sentence" {
  warning = each("May contain nut traces", "May contain vitamin A", "MAY CONTAIN NUTS (PECANS)")
  stop = each(".", "")
  next = each("Sugar", "For best results, chill", "ALLERGENS: MILK", "(Keep cold)", "With ham")
  expect parts("Oil. {warning}{stop}\n\n{next}") == "Oil.|<{warning}{stop}>|{next}"
}

test "a warning in other words doesn't share a line with the ingredients" {
  warning = each(
    "Might also contain nuts.",
    "May (also) contain nuts.",
    "Could also contain traces of nuts.",
    "Contains trace amounts of nuts.",
    "Manufactured and packed in a facility that handles nuts.",
  )
  expect parts("Flour, salt. {warning}") == "Flour, salt.|<{warning}>"
  expect parts("Flour, salt. Made in a nut-free and gluten-free factory.") fails :unclear_warning(_)
}

test "saying that a food may contain something is a warning, whatever comes between the words" {
  modal = each("May", "Might", "Can", "Could")
  between =
    each("", " also", " possibly", " (also)", ", however,", " or may not", " on occasion also")
  warning = "{modal}{between} {each("contain", "include")} {each("", "traces of ")}nuts, milk."
  expect parts("Flour, salt. {warning} Sugar") == "Flour, salt.|<{warning}>|Sugar"
}

test "no sentence about traces, or about where nuts are handled, is left among the ingredients" {
  verb = each("Made", "Cooked", "Prepared and packed")
  place = each("in a", "in Joe's", "in a 100% dedicated", "in a nut, egg and milk", "using our")
  warning = each(
    "{verb} {place} {each("factory", "facility", "bakery that handles nuts", "equipment")}.",
    "{each("Contains", "May have", "Has")} {each("nut traces", "a trace of nut", "trace levels of nut")}.",
    each(
      "Nuts are handled on site.",
      "Our bakery also processes nuts.",
      "From a nut handling bakery.",
      "Risk of cross-contamination with nuts.",
      "Possible cross contact with nuts.",
      "Unsuitable for nut allergy sufferers.",
      "We cannot guarantee that it's free of nuts.",
    ),
  )

  // The first words of a warning's sentence may get a line of their own.
  found = parts("Flour, salt. {warning} Sugar") catch :unclear_warning(_) { return }
  expect found.starts_with("Flour, salt.|") and found.ends_with(".>|Sugar")
}

test "ordinary wording that's like a warning's stays with the ingredients" {
  text = each(
    "Sea salt, trace minerals, trace elements",
    "Tuna in a can, salt. Contains fish.",
    "Best before May. Sauces contain milk.",
    "Color (E102, may have an adverse effect on children)",
    "Pork, salt. Contents may settle. Wash hands after handling.",
    "Bread made with plant protein, processed cheese",
  )
  expect parts(text) == text
}

test "a bullet, a quote or a footnote's mark stays with its own sentence" {
  expect parts("Oil.\n• May contain nuts.") == "Oil.|<• May contain nuts.>"
  expect parts("\"Oil. May contain nuts.\"") == "\"Oil.|<May contain nuts.\">"
  expect parts("Oil.* May contain nuts.") == "Oil.*|<May contain nuts.>"
}

test "the signs around a sentence stay with it, on either side of a warning" {
  (open, close) = each(
    ("", ""),
    ("• ", ""),
    ("- ", ""),
    ("*", ""),
    ("**", ""),
    ("¹", ""),
    ("\"", "\""),
    ("“", "”"),
    ("‘", "’"),
    ("", "*"),
    ("", "**"),
    ("", "†"),
    ("", "¹"),
    ("(", ")*"),
  )
  gap = each(" ", "\n", "\n\n")
  list = "{open}Oil, salt.{close}"
  warning = "{open}May contain nuts, milk.{close}"
  expect parts("{list}{gap}{warning}{gap}{list}") == "{list}|<{warning}>|{list}"
}

test "a mark between a stop and a word is the word's" {
  expect parts("Oil.*May contain nuts.**Organic") == "Oil.|<*May contain nuts.>|**Organic"
}

test "a can or the month of May isn't part of the warning after it" {
  list = each("Tuna in a can", "Best before May")
  warning = each("may contain bones", "(may contain bones)")
  expect parts("{list}{each(" ", "\n")}{warning}") == "{list}|<{warning}>"
}

test "a sentence that begins with may or might, and also, have, be or come, is a warning" {
  opener = "{each("May", "might")} {each("also", "have", "be", "come")}"
  lead_in = each("", "Allergy advice: this product ", "Warning! It ", "Products ")
  rest = each("near nuts, milk", "with traces of nuts", "present in a factory")
  text = "{lead_in}{opener} {rest}."
  warning = each(text, text.upper_ascii())
  expect parts("{warning} Oil, salt. {warning} {warning} Sugar")
    == "<{warning}>|Oil, salt.|<{warning}>|<{warning}>|Sugar"
}

test "such a sentence has the bounds that it would have with may contain" {
  before = each(
    "Oil, salt. ",
    "Oil, salt.",
    "Oil, salt!\n",
    "Oil, salt\n\n",
    "Oil, salt\n",
    "Oil, salt (sea)\n",
    "Oil, salt 2 g. ",
    "Oil, herbs etc. ",
    "Oil, vitamin E. ",
    "Oil, cake (flour.) ",
    "Oil, salt.* ",
  )
  lead_in = each("", "• ", "*", "Allergy advice: ")
  after = each("", ". Sugar, egg", "\n\nSugar", "\nPork, egg", ", contains egg", " etc. Sugar")
  text = "{before}{lead_in}May contain nuts, milk{after}"
  expect outcome(text.replace("May contain", "May have"))
    == outcome(text).replace("May contain", "May have")
}

fn outcome(text: Str) -> Text {
  parts(text) catch _ { "review" }
}

test "such a sentence may be in brackets, or have punctuation among its first words" {
  warning =
    each("(May have nuts, milk.)", "May-have nuts.", "May (also) have nuts.", "May, also, be nuts.")
  expect parts("Oil. {warning} Sugar") == "Oil.|<{warning}>|Sugar"
  expect parts("Oil. Please note, it may have nuts.") == "Oil.|Please note,|<it may have nuts.>"
  expect parts("Cake (flour. May have nuts), salt") fails :nested_warning(_)
}

test "no break in such a sentence leaves any of it among the ingredients" {
  warning = each(
    "May have come into contact with nuts.",
    "May have been exposed to nuts.",
    "May have been made in a bakery that handles nuts.",
    "Might also be contaminated with nuts.",
    "May come into contact with traces of nuts.",
  )
  text = each(warning, warning.upper_ascii())
  for at, byte in text.bytes {
    if byte != ' ' { continue }
    for gap in ["\n", "\n\n"] {
      broken = "Oil. {text[..at]}{gap}{text[at + 1..]} Sugar"
      expect is_refused_or_split_as(broken, "Oil.|<{text}>|Sugar")
    }
  }
}

test "the same words in the middle of a sentence stay with the ingredients" {
  before = each(
    "Oil, colour ",
    "Oil, ",
    "Oil, colour\n",
    "Oil, colour - ",
    "Oil, colour\n- ",
    "Oil, this ",
    "Oil, colours etc. ",
    "Oil from Acme Inc. ",
    "Oil. The colour ",
    "Oil. Egg product ",
  )
  words = "{each("may", "might")} {each("also", "have", "be", "come")} faded"
  text = each("{before}{words}, salt", "{before}({words}), salt")
  expect parts(text) == text.replace("\n", " ")
}

test "a capital doesn't begin a sentence where the line before it leads on" {
  text =
    each("OIL, COLOUR,\nMAY HAVE FADED", "OIL WHICH\nMAY BE OLD", "Oil\n(May have faded), salt")
  expect parts(text) == text.replace("\n", " ")
}

test "other words at the start of a sentence aren't a warning" {
  text = "Oil. {each("Could have nuts", "May settle", "Maybe nuts", "May beans", "May. Be quick")}."
  expect parts(text) == text
}

test "it goes for review if nothing shows whether such words begin a sentence" {
  expect parts(
    each(
      "OIL, COLOUR\nMAY HAVE FADED, SALT",
      "OIL, SALT 2 G. MAY HAVE NUTS",
      "Oil, Nuts\nMay Be Present",
      "Oil. Nuts, seeds etc. may be present",
      "Oil. Nuts\n\nmay be present",
      "OIL. NUTS\n\nMAY BE PRESENT",
    )
  ) fails :unclear_warning(_)
}

test "an ingredient's own list never joins the warning that's in its brackets" {
  ingredient =
    each("pesto", "St. Agur", "vit. A", "egg product", "ham min. 2.5%", "E120", "brie* (soft)")
  between = each("", " ", "\n", "\n\n", ", ", ": ", " - ", "! ", "\n\nWarning: ")
  (open, close) = each(("(", ")."), ("[", ".] Salt"), ("【", "】"))
  for held in [
    "not suitable for vegetarians; milk",
    "not suitable for vegetarians, milk",
    "Made in our kitchen from oil (basil, milk)",
    "may contain nuts； milk",
    "this may contain nuts, milk",
    "might contain nuts, milk",
  ] {
    expect outcome("Rice, {ingredient}{between}{open}{held}{close}") == "review"
  }
}

test "an ingredient's brackets are a warning if they list nothing, or just what may be there" {
  warning = each(
    "(not suitable for vegetarians).",
    "(made in a factory that handles nuts and milk)",
    "(contains traces of nuts 0,1%)",
    "[MAY CONTAIN NUTS, MILK]",
    "(may, however, contain nuts (pecans, almonds))",
  )
  expect parts("Rice; pesto {warning}") == "Rice; pesto|<{warning}>"
}

test "a warning's brackets may list anything if they don't follow an ingredient" {
  before = each(
    "",
    "Ingredients: ",
    "Rice. ",
    "Rice.*\n",
    "Rice, herbs etc. ",
    "Rice, salt 2 g. ",
    "Cake (flour.) ",
    "Rice. Allergy advice: ",
    "Rice\n\nMay contain egg\n\n",
  )
  warning = "(Made in a factory that handles nuts{each(",", ";")} milk.)"
  expect parts("{before}{warning}").ends_with("<{warning}>")
}
