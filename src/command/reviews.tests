// Which reason the command gives when it sends a label for review.
import server/scenarios { CommandResult }
import ../main { run }

test "each reason for review is explained, with its place" with scenarios {
  (input, reason) = each(
    ("oil\u{1b}", "the character at 1:4 can't be printed"),
    ("oil<br>", "the markup at 1:4 isn't a known emphasis mark"),
    ("al-\nmond", "the hyphen at 1:3 may split a word in two"),
    ("oil\nsalt", "there are no commas to show whether 2:1 starts a new ingredient"),
    ("Ingredients:", "the statement has no ingredients"),
    ("oil (may contain nuts), salt", "the warning at 1:6 is inside an ingredient's brackets"),
    ("oil, may contain nuts, salt", "the warning at 1:6 can't be told apart from the ingredients"),
  )
  expect run("", input) == CommandResult { exit_code: 3, stderr: "stdin: needs review: {reason}\n" }
}

test "what could hide an allergen goes for review, both alone and in a dish" with scenarios {
  mixed = "may hold ingredients as well as a warning"
  (text, reason) = each<(Text, Text)>(
    (
      "Basil, hard pecorino (not suitable for vegetarians; MILK, salt, rennet).\n",
      "the brackets at 1:22 {mixed}",
    ),
    (
      "Pasta, pesto (made in our kitchen from basil, CASHEWS, PARMESAN).\n",
      "the brackets at 1:14 {mixed}",
    ),
    ("Rice, chocolate (may contain NUTS; sugar, MILK).\n", "the brackets at 1:17 {mixed}"),
    ("Rice, ground-NUT oil.\n", "the hyphen at 1:13 may hide peanut"),
    ("Sugar, pea- nuts, salt.\n", "the hyphen at 1:11 may hide peanut"),
    ("Sugar, colour E- 150d.\n", "the hyphen at 1:16 may hide sulfite"),
    ("Rice, shell- fish, salt.\n", "the hyphen at 1:12 may hide shellfish"),
    (
      "Apricots, preservative sulphur\n\ndioxide, salt.\n",
      "the blank line or page break before 3:1 may hide sulfite",
    ),
    (
      "Apricots, preservative sulphur\n\u{c}dioxide, salt.\n",
      "the blank line or page break before 3:1 may hide sulfite",
    ),
  )
  files: List<(Str, Str)> = [("goods/part.txt", text)]
  stderr = "goods/part.txt: needs review: {reason}\n"
  expect run("goods/part.txt", files: files) == CommandResult { exit_code: 3, stderr }
  expect run("--goods goods", "200 Rice\n30 Part: part.txt\n", files)
    == CommandResult { exit_code: 3, stderr: "stdin: line 2: {stderr}" }
}
