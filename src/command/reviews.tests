// Which reason the command gives when it sends a label for review.
import server/scenarios { CommandResult }
import ../main { run }

test "each reason to review a statement is explained, with any place" with scenarios {
  (input, reason) = each<([u8], Str)>(
    (['o', 'i', 'l', 0xe8], "the statement isn't UTF-8 text"),
    ("oil\u{1b}", "the character at 1:4 can't be printed"),
    ("oil<br>", "the markup at 1:4 isn't a known emphasis mark"),
    ("al-\nmond", "the hyphen at 1:3 may split a word in two"),
    ("ground-nut", "the hyphen at 1:7 may hide peanut"),
    ("oil, sulphur\n\ndioxide", "the blank line or page break before 3:1 may hide sulfite"),
    ("oil\nsalt", "there are no commas to show whether 2:1 starts a new ingredient"),
    ("Ingredients:", "the statement has no ingredients"),
    ("oil (palm", "the bracket at 1:5 is never closed"),
    ("oil)", "the bracket at 1:4 was never opened"),
    ("oil (palm]", "the bracket at 1:10 doesn't match the one at 1:5"),
    ("oil (may contain nuts), salt", "the warning at 1:6 is inside an ingredient's brackets"),
    (
      "oil (may contain nuts; salt)",
      "the brackets at 1:5 may hold ingredients as well as a warning",
    ),
    ("oil, may contain nuts, salt", "the warning at 1:6 can't be told apart from the ingredients"),
    ("oil, rosemary", "the word at 1:6 doesn't fit in 7 columns"),
    ("oil, salt", "it takes 2 lines, and the label holds 1"),
  )
  expect run("-w 7 -l 1", input)
    == CommandResult { exit_code: 3, stderr: "stdin: needs review: {reason}\n" }
}

test "each reason that only a dish has is explained, with its part" with scenarios {
  files = [("rind", "Rind may contain wax."), ("tea", "Contains MILK.")]
  (part, subject, reason) = each(
    ("Gouda: rind", "./rind", "the warning at 1:6 can't be moved out of its sentence"),
    ("Tea: tea", "./tea", "the statement has nothing to put in the part's brackets"),
    (
      "Dip. May contain nuts",
      "the name \"Dip. May contain nuts\"",
      "a part's name can't have a warning",
    ),
  )
  expect run("--goods .", "5 {part}", files)
    == CommandResult { exit_code: 3, stderr: "stdin: line 1: {subject}: needs review: {reason}\n" }
}

test "of two faults, the one that's checked first is reported, wherever it is" with scenarios {
  in_order = [
    ("Oil, salt\u{1b}.", "can't be printed"),
    ("Oil, salt<br>.", "isn't a known emphasis mark"),
    ("Oil, sun-\ndried figs.", "may split a word"),
    ("Oil, salt).", "was never opened"),
    ("Oil, may contain nuts, salt.", "can't be told apart"),
    ("Oil (may contain nuts; salt).", "may hold ingredients"),
    ("Oil,\nrice\nsalt.", "there are no commas"),
    ("Oil, silicon di-oxide.", "may split a word"),
    ("Oil, ground-nut.", "may hide peanut"),
  ]
  for at, (first, reason) in in_order {
    for (later, _) in in_order[at..] {
      expect run("", "{first} {later}").stderr.contains(reason)
      expect run("", "{later} {first}").stderr.contains(reason)
    }
  }

  expect run("", "Rice, ground-\nNUT oil (refined.\n") == CommandResult {
    exit_code: 3,
    stderr: "stdin: needs review: the hyphen at 1:13 may split a word in two\n",
  }
}

test "a split word goes for review even if it hides no allergen" with scenarios {
  files = [
    ("a.txt", "Salt, silicon di-oxide.\n"),
    ("b.txt", "Rice, sun-\ndried figs.\n"),
    ("c.txt", "Oil (2-20%), mono-\nand diglycerides, sun-dried figs.\n"),
  ]
  expect run("-w 80 a.txt b.txt c.txt", files: files) == CommandResult {
    exit_code: 3,
    stdout: """
      ==> a.txt <==

      ==> b.txt <==

      ==> c.txt <==
      Oil (2-20%), mono- and diglycerides, sun-dried figs.

      """,
    stderr: """
      a.txt: needs review: the hyphen at 1:17 may split a word in two
      b.txt: needs review: the hyphen at 1:10 may split a word in two

      """,
  }
}

test "a warning goes for review unless its bounds are clear" with scenarios {
  files = [
    ("a.txt", "Chocolate (may contain NUTS), salt.\n"),
    ("b.txt", "Rice, salt. May contain NUTS 1% max. Sugar, oil.\n"),
    ("c.txt", "Rice, salt. May contain NUTS, e.g. ALMONDS, incl. shells. Keep cold.\n"),
  ]
  expect run("-w 80 a.txt b.txt c.txt", files: files) == CommandResult {
    exit_code: 3,
    stdout: """
      ==> a.txt <==

      ==> b.txt <==

      ==> c.txt <==
      Rice, salt.
      May contain <b>NUTS</b>, e.g. <b>ALMONDS</b>, incl. shells.
      Keep cold.

      """,
    stderr: """
      a.txt: needs review: the warning at 1:12 is inside an ingredient's brackets
      b.txt: needs review: the warning at 1:13 can't be told apart from the ingredients

      """,
  }
}

test "what could hide an allergen goes for review, both alone and in a dish" with scenarios {
  mixed = "may hold ingredients as well as a warning"
  (text, reason) = each<(Text, Text)>(
    (
      "Basil, hard pecorino (not suitable for vegetarians; MILK, salt, rennet).\n",
      "the brackets at 1:22 {mixed}",
    ),
    (
      "Pasta, pesto (made in our kitchen from basil, CASHEWS, PARMESAN).\n",
      "the brackets at 1:14 {mixed}",
    ),
    ("Rice, chocolate (may contain NUTS; sugar, MILK).\n", "the brackets at 1:17 {mixed}"),
    ("Rice, ground-NUT oil.\n", "the hyphen at 1:13 may hide peanut"),
    ("Sugar, pea- nuts, salt.\n", "the hyphen at 1:11 may hide peanut"),
    ("Sugar, colour E- 150d.\n", "the hyphen at 1:16 may hide sulfite"),
    ("Rice, shell- fish, salt.\n", "the hyphen at 1:12 may hide shellfish"),
    (
      "Apricots, preservative sulphur\n\ndioxide, salt.\n",
      "the blank line or page break before 3:1 may hide sulfite",
    ),
    (
      "Apricots, preservative sulphur\n\u{c}dioxide, salt.\n",
      "the blank line or page break before 3:1 may hide sulfite",
    ),
  )
  files: List<(Str, Str)> = [("goods/part.txt", text)]
  stderr = "goods/part.txt: needs review: {reason}\n"
  expect run("goods/part.txt", files: files) == CommandResult { exit_code: 3, stderr }
  expect run("--goods goods", "200 Rice\n30 Part: part.txt\n", files)
    == CommandResult { exit_code: 3, stderr: "stdin: line 2: {stderr}" }
}
