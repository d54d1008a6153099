test "a line has a weight, a name and perhaps a file" {
  expect lines("40 Ham: ham.txt\n 080\t7 Grain #2 :acme/a: b.txt \n1\u{a0}Lettuce") == [
    Line { number: 1, entry: Entry { grams: 40, name: "Ham", file: "ham.txt" } },
    Line { number: 2, entry: Entry { grams: 80, name: "7 Grain #2", file: "acme/a: b.txt" } },
    Line { number: 3, entry: Entry { grams: 1, name: "Lettuce", file: none } },
  ]
}

test "blank lines and comments are skipped but counted, however lines end" {
  written = ["\u{feff}# Salad", "", " \u{a0}", "  # 5 Egg", "10 Lettuce", ""]
  expect lines(written.join(each("\n", "\r\n", "\r", "\u{2028}")))
    == [Line { number: 5, entry: Entry { grams: 10, name: "Lettuce", file: none } }]
  expect lines("").is_empty()
}

test "a bad line has no entry, and doesn't hide the next" {
  weight = each("0", "-5", "+5", "2.5", "1,000", "40g", "", "9223372036854775808")
  bad = each("{weight} Ham", "40", "40Ham", "40 : ham.txt", "40: ham.txt", "40 Ham: ")
  expect lines("{bad}\n5 Egg").map(line => (line.number, line.entry is none))
    == [(1, true), (2, false)]
}

test "bytes that aren't UTF-8 make a bad line, unless it's a comment" {
  latin: List<u8> = ['C', 'r', 0xe8, 'm', 'e']
  expect lines(concat(["# ", latin, "\n5 ", latin])) == [Line { number: 2, entry: none }]
}

test "no unit is taken for the start of a name, however it's written" {
  unit = each("g", "grams", "kg", "ml", "l", "oz", "lb", "lbs")
  written = each("{unit}", unit.upper_ascii(), "{unit[..1].upper_ascii()}{unit[1..]}")
  space = each(" ", "\t", "\u{a0}")
  rest = each("", ":ham.txt", "{space}Ham", "{space}Ham: ham.txt")
  expect lines("2{space}{written}{each("", ".")}{rest}") == [Line { number: 1, entry: none }]
}

test "a name may begin with a unit's letters, or have one later" {
  name = each("Gram flour", "Pound cake", "L-cysteine", "L.casei", "Lamb", "G&T jelly", "Ham 5 g")
  expect lines("2 {name}: g") == [Line { number: 1, entry: Entry { grams: 2, name, file: "g" } }]
}
