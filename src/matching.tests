import ./samples { sample_table }

fn allergens_in(text: Str, listed: Table) -> Text {
  judged = judge(tokens.of_text(text), listed)
  judged.filter(item => item.is_allergen()).map(item => item.token.text).join(" ")
}

fn found_in(text: Str) -> Text { allergens_in(text, sample_table()) }

test "whole words match, however they're capitalized" {
  expect found_in("MiLk, nutmeg, (Eggs 2%), buckwheat, almond20%") == "MiLk Eggs almond"
  expect found_in("Goat’s Cheese") == "Goat ’ s Cheese"
  expect found_in(each("E220", "E 220", "E-220", "E2200, E220")) == "E 220"
  expect found_in("") == ""
}

test "cocoa butter isn't dairy" {
  expect found_in(each("cocoa butter", "COCOA-BUTTER", "cocoa\n butter", "nut-free")) == ""
  expect found_in("cream of tartar, cream, coconut milk") == "cream"
}

test "an exception doesn't reach from one ingredient into the next" {
  expect found_in(
    each(
      "cocoa, butter",
      "cocoa (butter)",
      "cocoa - butter",
      "cocoa 5% butter",
      "cocoa/butter",
      "cocoa. butter",
    )
  ) == "butter"
}

test "an allergen wins a tie, whichever comes first" {
  expect found_in("cocoa butter milk") == "butter milk"
  listed = allergens.parse("peanut: peanut butter\nexcept: butter bean")
  expect allergens_in("peanut butter bean", listed) == "peanut butter"
}

test "a longer allergen overrules an exception" {
  listed = allergens.parse("milk: cocoa butter fudge\nexcept: cocoa butter")
  expect allergens_in("cocoa butter fudge, cocoa butter", listed) == "cocoa butter fudge"
}

fn named_in(text: Str, listed: Table) -> Text {
  allergens_found_in(judge(tokens.of_text(text), listed), listed).join(" ")
}

test "the longest phrase gives all of its allergens, and a shorter one gives none" {
  expect named_in("soy sauce, peanut butter, cocoa butter", sample_table()) == "wheat soy peanut"
}

test "phrases that tie for a word both give their allergens" {
  listed = allergens.parse("peanut: peanut butter\nmilk: butter cream\nexcept: cream of tartar")
  expect named_in("peanut butter cream of tartar", listed) == "peanut milk"
}

type Word = a | b | c
type Phrase = List<Word> where 1 <= it.size <= 3

fn spelled(words: [Word], joint: Str) -> Text { words.map(word => word.name).join(joint) }

test "agrees with trying every phrase at every place" (
  rows: List<(Phrase, Bool)>,
  words: List<Word>,
  has_hyphens: Bool,
) {
  is_allergen = Map.of_pairs(rows)
  var text = "x:"
  for phrase, flag in is_allergen {
    text.add("\n{if flag { "x" } else { "except" }}: {spelled(phrase, " ")}")
  }

  var expected = List<Bool>()
  for at in 0..words.size {
    var allergen_size = 0, exception_size = 0
    for start in 0..=at {
      for end in at + 1..=words.size {
        for phrase, flag in is_allergen {
          if phrase != words[start..end] { continue }
          if flag { allergen_size = max(allergen_size, phrase.size) }
          if not flag { exception_size = max(exception_size, phrase.size) }
        }
      }
    }

    expected.push(allergen_size > 0 and allergen_size >= exception_size)
  }

  statement = spelled(words, if has_hyphens { "-" } else { " " })
  judged = judge(tokens.of_text(statement), allergens.parse(text))
  expect judged.filter(item => item.token.kind is :word).map(item => item.is_allergen()) == expected
}

test "a name, a phrase or an exception is found in either form, whichever the table has" {
  (one, many) = each(
    ("egg", "eggs"),
    ("soy", "soys"),
    ("anchovy", "anchovies"),
    ("brownie", "brownies"),
    ("octopus", "octopuses"),
    ("cheese", "cheeses"),
    ("lox", "loxes"),
    ("fizz", "fizzes"),
    ("peach", "peaches"),
    ("brioche", "brioches"),
    ("fish", "fishes"),
    ("Crème", "CREMES"),
    ("brazil-nut", "brazil nuts"),
    ("E220", "E220s"),
  )
  listed = each(one, many)
  written = each(one, many)
  expect allergens_in(written, allergens.parse(each("{listed}:", "milk: {listed}"))) != ""
  expect allergens_in("milk {written}", allergens.parse("milk:\nexcept: milk {listed}")) == ""
}
