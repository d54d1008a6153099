import ./samples { sample_table }
import ./source

fn wrapped(text: Str, width: Int) -> Text {
  run = matching.judge(tokens.of_text(text), sample_table())
  into_lines(run, width).map(line => matching.wording(line)).join("|")
}

test "a line is filled to its last column" {
  expect wrapped("milk,   salt,\negg", 11) == "milk, salt,|egg"
  expect wrapped("milk, salt, egg", 10) == "milk,|salt, egg"
  expect wrapped("cre\u{300}me brûlée 牛乳 ab cd", 12) == "cre\u{300}me brûlée|牛乳 ab cd"
  expect wrapped("牛乳 ab", 6) == "牛乳|ab"
}

test "punctuation and percent signs aren't stranded" {
  expect wrapped("pork 12 % , ( salt )", 8) == "pork|12 % ,|( salt )"
  sign = each(";", ".", ":")
  expect wrapped("oil salt {sign}", 8) == "oil|salt {sign}"
}

test "wording without spaces breaks at its punctuation" {
  expect wrapped("salt,oats(2,5%),sun-dried/fresh", 7) == "salt,|oats|(2,5%),|sun-|dried/|fresh"
  expect wrapped("Icing:sugar", 7) == "Icing:|sugar"
}

test "a word is never cut" {
  expect wrapped("salt, mozzarella", 10) == "salt,|mozzarella"
  expect wrapped("salt, mozzarella.", 10) fails :too_wide(
    source.Position { line: 1, column: 7 },
    10,
    "mozzarella.",
  )
}

type WordSize = Int where 1 <= it <= 9
type Width = Int where 9 <= it <= 30

test "no other way of breaking takes fewer lines" (sizes: List<WordSize>, width: Width) {
  var fewest: List<Int> = [0]
  for end in 1..=sizes.size {
    var best = end
    for start in 0..end {
      if sizes[start..end].sum(size => size + 1) - 1 <= width {
        best = min(best, fewest[start] + 1)
      }
    }

    fewest.push(best)
  }

  text = sizes.map(size => "x".repeat(size)).join(" ")
  run = matching.judge(tokens.of_text(text), sample_table())
  expect into_lines(run, width).size == fewest[sizes.size]
}
