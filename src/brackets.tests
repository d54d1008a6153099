fn verdict(text: Str) -> Text {
  found = depths(tokens.of_text(text)) catch reason { return reason.message() }
  found.map(depth => "{depth}").join("")
}

test "brackets of any shape nest" {
  expect verdict("a (b [c \{d}], e) f") == "0011223321110"
  expect verdict("a （b)") == "0011"
}

test "a bracket is closed by its own shape alone, in either width" {
  (open, close) = (each(0..6), each(0..6))
  openers = ["(", "[", "\{", "\u{ff08}", "\u{ff3b}", "\u{ff5b}"]
  closers = [")", "]", "}", "\u{ff09}", "\u{ff3d}", "\u{ff5d}"]
  expect verdict(openers[open] + closers[close])
    == if open % 3 == close % 3 { "01" } else { "the bracket at 1:2 doesn't match the one at 1:1" }
}

test "an unbalanced bracket is pointed out" {
  expect verdict("a (b (c)") == "the bracket at 1:3 is never closed"
  expect verdict("a) (b") == "the bracket at 1:2 was never opened"
  expect verdict("a (b [c)]") == "the bracket at 1:8 doesn't match the one at 1:6"
}

test "brackets balance exactly when removing pairs leaves nothing" {
  size = 6
  for code in 0..Int(5).pow(size) {
    var text = ""
    for place in 0..size { text.push("()[] "[code / Int(5).pow(place) % 5]) }
    var left = text.replace(" ", "")
    for _ in 0..size { left = left.replace("()", "").replace("[]", "") }
    expect left.is_empty() == not verdict(text).contains("bracket")
  }
}
