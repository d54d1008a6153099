import unicode

fn meaning_in(text: Str, keys: Str) -> Meaning? {
  phrase: List<Text> = keys.words().map(key => "{key}")
  parse(text).phrases.get(phrase)
}

test "a row names an allergen and its phrases, or lists exceptions" {
  text = "\u{feff}# Ours\r\n\r\nMilk: Butter, Crème Fraîche; whey,  # ghee\rEXCEPT: cocoa-butter"
  expect meaning_in(text, each("milk", "butter", "creme fraiche", "whey")) == :allergen(["Milk"])
  expect meaning_in(text, "cocoa butter") == :exception
  expect meaning_in(text, each("except", "ghee", "cocoa", "ours")) is none
}

test "a phrase may stand for several allergens" {
  expect meaning_in("soy: soy sauce, soy sauce\nwheat: soy sauce", "soy sauce")
    == :allergen(["soy", "wheat"])
}

test "a phrase covers its plural, unless the table lists that" {
  text = "x: egg, anchovy, whey, peach, brazil nut, sole\nexcept: butter bean, soles"
  expect meaning_in(text, each("eggs", "anchovies", "wheys", "peaches", "brazil nuts"))
    == :allergen(["x"])
  expect meaning_in(text, each("butter beans", "soles")) == :exception
}

test "a plural takes -es where English does" {
  listed = each("octopuses", "loxes", "fizzes", "fishes")
  expect meaning_in("x: octopus, lox, fizz, fish", listed) == :allergen(["x"])
}

test "a table that could miss an allergen is refused" {
  expect parse(each("", "# empty", "except: cocoa butter")) fails :no_allergens
  expect parse(each("egg:\nmilk, butter", "egg:\n: butter")) fails :no_name(2)
  expect parse("milk: butter\nexcept: BUTTER") fails :contradiction(2, "BUTTER")
  expect parse("except: milk\nmilk:") fails :contradiction(2, "milk")
}

test "a phrase that would never match is refused" {
  phrase = each("\"whey\"", "casein*", "whey egg: yolk", "whey.", "whey/curd", "12")
  expect parse("milk: {phrase}") fails :bad_phrase(1, _)
  expect parse("milk, egg: custard") fails :bad_phrase(1, "milk, egg")
}

test "a row of exceptions may be headed in full" {
  heading = each("exceptions", "Exception")
  expect meaning_in("milk: butter\n{heading}: cocoa butter", "cocoa butter") == :exception
}

test "no form of the word except names an allergen" {
  heading = "except{each("", "s", "ed", "ing", "ion", "ions", " for")}"
  listed = parse("milk:\n{each(heading, heading.upper_ascii())} : cocoa butter")
  var expected = Spellings()
  for word in ["milk", "milks"] { expected.add([word]) }
  expect listed.spellings == expected
}

// Each word has its regular plural. Some share one, and some are both a singular and a plural.
table Noun | written: Str | in_plural: Str {
  pea      | "pea"        | "peas"
  peas     | "peas"       | "peases"
  pease    | "pease"      | "peases"
  peases   | "peases"     | "peaseses"
  cooky    | "cooky"      | "cookies"
  cookie   | "cookie"     | "cookies"
  cookies  | "cookies"    | "cookieses"
  whey     | "whey"       | "wheys"
  wheys    | "wheys"      | "wheyses"
  wheies   | "wheies"     | "wheieses"
  quich    | "quich"      | "quiches"
  quiche   | "quiche"     | "quiches"
  quiches  | "quiches"    | "quicheses"
  quichs   | "quichs"     | "quichses"
  sol      | "sol"        | "sols"
  sole     | "sole"       | "soles"
  soles    | "soles"      | "soleses"
}

type Heading = milk | fish | except

test "a phrase means what the table says of it, or else of its singular or its plural" (
  rows: List<(Noun, Heading)>,
  is_phrase: Bool,
) {
  headings = Map.of_pairs(rows)
  before = if is_phrase { "dried " } else { "" }
  var text = "egg:"
  for noun, heading in headings { text.add("\n{heading.name}: {before}{noun.written}") }

  for noun in Noun.all {
    var sources = List<Heading>()
    for other, heading in headings {
      if other.written == noun.in_plural or other.in_plural == noun.written {
        sources.push(heading)
      }
    }

    if headings.get(noun) is some(own) { sources = [own] }
    names: List<Text> = sources.filter(source => source is not :except).map(source => source.name)
    match meaning_in(text, "{before}{noun.written}") {
      none => expect sources.is_empty()
      some(:exception) => expect names.is_empty() and not sources.is_empty()
      some(:allergen(found)) => expect Set.of(found) == Set.of(names)
    }
  }
}

test "each allergen is named once, in the table's order, as its first row spells it" {
  listed = parse("Milk: whey\nexcept: tea\nTree  Nuts:\nMILK: ghee\nCéleri:\nCÉLERI:\nceleri:")
  expect listed.names.values() == ["Milk", "Tree Nuts", "Céleri", "celeri"]
}

test "an allergen's name counts in either form, unlike its other phrases" {
  listed = parse("egg: yolk\nTree Nuts:\ngluten: wheat\nwheat:\nbitters:\nexcept: bitter")
  expect listed.is_name(tokens.of_text(each("EGG", "eggs", "tree nut", "Tree-Nuts", "wheat")))
  expect not listed.is_name(tokens.of_text(each("yolk", "nuts", "bitter", "egg wheat", "")))
}

test "however a row is numbered or bracketed, each of its foods is found or its line is refused" {
  number = each("", "1. ", "12.", "3 . ", "1.2 ", "1.2. ", "４．", "5) ", "(6) ")
  (open, close) = each((", ", ""), (" (", ")"), ("[", "]"), (" \{", ""), ("】 ", ""))
  row = each(
    "nut: pecan, almond, walnut",
    "nut: pecan{open}almond, walnut{close}",
    "nut: pecan, almond{open}walnut{close}",
    "nut{open}pecan{close}: almond, walnut",
  )
  listed = parse("egg:\n{number}{row}") catch mistake {
    expect mistake.message().starts_with("line 2: ")
    return
  }

  for food in ["nut", "pecan", "almond", "walnut"] {
    expect listed.phrases.get([food]) is some(:allergen(_))
  }
}

test "a bracket of any shape may be in an exception or a comment, and nowhere else" {
  for code in 0..0x10000 {
    c = Char.of(u32(code)) else continue
    if unicode.category(c) is not :open_punctuation | :close_punctuation { continue }
    expect parse("milk: butter {c}salted") fails _
    expect parse("milk {c}dairy: butter") fails _
    if "‚„⹂\u{301d}\u{301e}\u{301f}".contains("{c}") { continue }  // These are quotes.
    listed = parse("# 1. {c}\nmilk: butter # {c}\nexcept {c}ours: butter {c}cocoa")
    expect listed.phrases.get(phrase_of(tokens.of_text("butter {c}cocoa"))) == :exception
  }
}

test "a name may have a number or a full stop that doesn't number its row" {
  name = each("7 grain", "E220", "St. Agur", "Yellow no. 5")
  expect parse("{name}:").names.values() == [name]
}
