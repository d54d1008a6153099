// These tests run the real main on a simulated machine.
import server/scenarios { CommandResult, run_command, start_command }
import ./kitchens
import ./samples { table_text }
import ./suppliers { Parts }

const store_table = """
  # Allergens (ours)
  milk: butter, buttermilk, cheese, crème fraîche, parmesan, whey
  egg: mayonnaise
  wheat: soy sauce
  soy: soy sauce, soya
  Tree Nuts: nut, almond, almond milk, cashew, hazelnut
  peanut: groundnut, peanut butter
  sesame: tahini
  mustard:
  sulfite: sulphur dioxide, E150d
  fish:
  shellfish:
  MILK: cream
  except: cocoa butter, butter (cocoa)
  """

// Runs the command on a new machine that has these files, with `rows` as its table.
fn run(
  arguments: Str,
  input: [u8] = [],
  files: [(Str, Str)] = [],
  rows: Str = store_table,
) -> CommandResult {
  var ran = CommandResult {}
  scenarios.run(
    main,
    autostart: false,
    files: files.map(((path, text)) => (path, text.bytes)),
    () => {
      scenarios.write_file("table.txt", rows)
      ran = run_command("-a table.txt {arguments}", input: input)
    },
  )

  ran
}

const bar = "Cocoa butter, MILK (20%). May contain NUTS.\n"
const bar_label = "Cocoa butter, <b>MILK</b> (20%).\nMay contain <b>NUTS</b>.\n"

test "a statement comes from a file or from standard input" with scenarios {
  expect run("bar", files: [("bar", bar)]) == CommandResult { stdout: bar_label }
  expect run("-w 5 -l 2", "salt, EGG") == CommandResult { stdout: "salt,\n<b>EGG</b>\n" }
}

test "disagreements are reported, and the label follows the table" with scenarios {
  expect run("", "COCOA BUTTER, cream,\n**lupin**", rows: table_text) == CommandResult {
    exit_code: 1,
    stdout: "COCOA BUTTER, <b>cream</b>, lupin\n",
    stderr: """
      stdin:1:1: "COCOA BUTTER" is emphasized by the supplier, but is an exception in the table
      stdin:1:15: "cream" is not emphasized by the supplier, but is milk in the table
      stdin:2:3: "lupin" is emphasized by the supplier, but is not in the table

      """,
  }
}

test "a statement that needs review gets no label" with scenarios {
  expect run("", "ham (pork") == CommandResult {
    exit_code: 3,
    stderr: "stdin: needs review: the bracket at 1:5 is never closed\n",
  }

  expect run("--lines 1 bar", files: [("bar", bar)]) == CommandResult {
    exit_code: 3,
    stderr: "bar: needs review: it takes 2 lines, and the label holds 1\n",
  }

  expect run("--width 5 bar", files: [("bar", bar)]) == CommandResult {
    exit_code: 3,
    stderr: "bar: needs review: the word at 1:7 doesn't fit in 5 columns\n",
  }
}

test "each reason for review is explained, with its place" with scenarios {
  (input, reason) = each(
    ("oil\u{1b}", "the character at 1:4 can't be printed"),
    ("oil<br>", "the markup at 1:4 isn't a known emphasis mark"),
    ("al-\nmond", "the hyphen at 1:3 may split a word in two"),
    ("oil\nsalt", "there are no commas to show whether 2:1 starts a new ingredient"),
    ("Ingredients:", "the statement has no ingredients"),
    ("oil (may contain nuts), salt", "the warning at 1:6 is inside an ingredient's brackets"),
    ("oil, may contain nuts, salt", "the warning at 1:6 can't be told apart from the ingredients"),
  )
  expect run("", input) == CommandResult { exit_code: 3, stderr: "stdin: needs review: {reason}\n" }
}

test "a batch carries on past a bad statement, and exits with its worst outcome" with scenarios {
  files = [("ham", "pork)"), ("flan", "egg"), ("bar", bar)]
  expect run("ham flan bar", files: files) == CommandResult {
    exit_code: 3,
    stdout: "==> ham <==\n\n==> flan <==\n<b>egg</b>\n\n==> bar <==\n{bar_label}",
    stderr: """
      ham: needs review: the bracket at 1:5 was never opened
      flan:1:1: "egg" is not emphasized by the supplier, but is egg in the table

      """,
  }

  expect run("flan bar", files: files).exit_code == 1
  unread = run("x ham bar", files: files)
  expect unread.exit_code == 2 and unread.stdout.ends_with(bar_label)
}

test "a bad file or option exits with 2" with scenarios {
  missing = CommandResult { exit_code: 2, stderr: "deli-label: \"x\": no such file or folder\n" }
  expect run("x") == missing
  for arguments in ["-w 0 bar", "-l 0 bar"] {
    expect run(arguments, files: [("bar", bar)]) is CommandResult { exit_code: 2, stdout: "", .. }
  }

  scenarios.run(main, autostart: false, files: [("bar", bar.bytes)], () => {
    expect run_command("-a x bar") == missing
    expect run_command("bar") is CommandResult { exit_code: 2, stdout: "", .. }
    expect run_command("--help").stdout.contains("usage")
  })
}

test "a table that contradicts itself is refused" with scenarios {
  expect run("", bar, rows: "milk: whey\nexcept: whey") == CommandResult {
    exit_code: 2,
    stderr: "deli-label: table.txt: line 2: \"whey\" is both an allergen and an exception\n",
  }
}

type Width = Int where 8 <= it <= 60

test "a drawn statement gets exactly its label, and a report for each disagreement" (
  parts: Parts,
  width: Width,
) with scenarios {
  draft = suppliers.draft_of(parts)
  for option in ["", "--capitals"] {
    ran = run("-w {width} {option}", draft.statement, rows: table_text)
    expected = draft.label(width, has_bold: option == "")
    expect ran.stdout == (expected else "")
    expect ran.stderr.count("by the supplier") == draft.misemphasized
    expect ran.exit_code == if expected is none { 3 } else { min(draft.misemphasized, 1) }
  }
}

test "a reader that goes away ends the tool with 141" with scenarios {
  scenarios.run(
    main,
    autostart: false,
    files: [("table", store_table.bytes), ("bar", bar.bytes)],
    () => {
      process = start_command("-a table bar")
      process.close_output()
      expect process.wait_for_exit(1m) == 141
    },
  )
}

test "an allergen that's listed in the plural is marked and reported in the singular"
    with scenarios {
  rows = "eggs:\nnuts: almonds, brazil nuts\nfish: anchovies\n"
  expect run("-w 80", "Flour, egg, almond paste, anchovy, salt.\n", rows: rows) == CommandResult {
    exit_code: 1,
    stdout: "Flour, <b>egg</b>, <b>almond</b> paste, <b>anchovy</b>, salt.\n",
    stderr: """
      stdin:1:8: "egg" is not emphasized by the supplier, but is eggs in the table
      stdin:1:13: "almond" is not emphasized by the supplier, but is nuts in the table
      stdin:1:27: "anchovy" is not emphasized by the supplier, but is fish in the table

      """,
  }

  expect run("-w 80", "Sugar, BRAZIL NUT, ALMOND oil, nutmeg.\n", rows: rows)
    == CommandResult { stdout: "Sugar, <b>BRAZIL NUT</b>, <b>ALMOND</b> oil, nutmeg.\n" }
  expect run("-w 80", "Sugar, al- mond paste, salt.\n", rows: rows) == CommandResult {
    exit_code: 3,
    stderr: "stdin: needs review: the hyphen at 1:10 may split a word in two\n",
  }
}

test "an exception covers its singular, and can undo an allergen's" with scenarios {
  rows = "milk: butter\nsulfite: bitters\nexcept: butter beans, bitter, cocoa butter\n"
  expect run("-w 80", "Butter bean, bitter orange, BITTERS, BUTTER.\n", rows: rows)
    == CommandResult { stdout: "Butter bean, bitter orange, <b>BITTERS</b>, <b>BUTTER</b>.\n" }
  expect run("-w 80", "Sugar, cocoa\nbutter, salt.\n", rows: rows)
    == CommandResult { stdout: "Sugar, cocoa butter, salt.\n" }
}

test "a warning that begins with may have or might be gets its own line" with scenarios {
  (input, stdout) = each(
    (
      "Pork, salt. May have come into contact with NUTS.\n",
      "Pork, salt.\nMay have come into contact with <b>NUTS</b>.\n",
    ),
    (
      "Pork, salt. Allergy advice: this product might be contaminated with EGG. Keep cold.\n",
      "Pork, salt.\nAllergy advice: this product might be contaminated with <b>EGG</b>.\nKeep cold.\n",
    ),
  )
  expect run("-w 80", input) == CommandResult { stdout }
}

test "may have in the middle of a sentence isn't a warning, and nor is May Farm" with scenarios {
  input = "Sugar, colour (may have faded), EGGS. May Farm honey, salt.\n"
  stdout = "Sugar, colour (may have faded), <b>EGGS</b>. May Farm honey, salt.\n"
  expect run("-w 80", input) == CommandResult { stdout }
}

test "the limits in README.md are as it gives them" with scenarios {
  (input, stdout) = each(
    ("Pork, salt. Could have touched NUTS.", "Pork, salt. Could have touched <b>NUTS</b>.\n"),
    ("Sugar, cocoa\nbutter, salt.", "Sugar, cocoa butter, salt.\n"),
    ("Oil. May contain NUTS,\nsugar, water.", "Oil.\nMay contain <b>NUTS</b>, sugar, water.\n"),
    ("Oil. May contain NUTS\n\nEGG", "Oil.\nMay contain <b>NUTS</b>\n<b>EGG</b>\n"),
    ("Dip (made on site from oil and EGG).", "Dip\n(made on site from oil and <b>EGG</b>).\n"),
    ("Bar (may contain NUTS, oil, EGG).", "Bar\n(may contain <b>NUTS</b>, oil, <b>EGG</b>).\n"),
  )
  expect run("", input) == CommandResult { stdout }
}

test "paired asterisks are emphasis, and so are capitals beside a sentence in small letters"
    with scenarios {
  (input, stdout, reports) = each(
    ("Pork, *cane sugar*", "Pork, cane sugar\n", 1),
    ("PORK, SALT. Keep cold.", "PORK, SALT. Keep cold.\n", 2),
  )
  ran = run("", input)
  expect ran.stdout == stdout and ran.stderr.count("is emphasized by the supplier") == reports
}

test "a recipe gets one label" with scenarios {
  files = [
    ("sandwich.txt", "# Ham sandwich\n40 Ham: ham.txt\n\n80 Bread: acme/bread.txt\n10 Lettuce\n"),
    ("goods/ham.txt", "Pork, salt.\n"),
    ("goods/acme/bread.txt", "Ingredients: WHEAT flour, water. May contain SESAME.\n"),
  ]
  expect run("--goods goods -w 60 sandwich.txt", files: files) == CommandResult {
    stdout: """
      Bread (<b>WHEAT</b> flour, water), Ham (Pork, salt), Lettuce.
      Contains: <b>wheat</b>.
      May contain <b>SESAME</b>.

      """,
  }
}

test "a dish's label is wrapped as a whole" with scenarios {
  files = [("goods/dressing.txt", "ALMOND MILK, SOY SAUCE, cocoa butter. May contain EGG.\n")]
  input = "9 Sesame seeds\n30 Dressing: dressing.txt\n9 Beans\n200 Rice\n"
  expect run("--goods goods -w 30 -l 7", input, files) == CommandResult {
    stdout: """
      Rice, Dressing (<b>ALMOND MILK</b>,
      <b>SOY SAUCE</b>, cocoa butter),
      <b>Sesame</b> seeds, Beans.
      Contains: <b>wheat</b>, <b>soy</b>, <b>Tree</b>
      <b>Nuts</b>, <b>sesame</b>.
      May contain <b>EGG</b>.

      """,
  }
}

test "a disagreement is reported even in wording that's left out" with scenarios {
  files = [
    (
      "goods/turkey.txt",
      "INGREDIENTS: Turkey, water. Contains 2% or less of salt. Contains WHEY.\n",
    ),
    ("goods/roll.txt", "WHEAT flour, CREAM. Contains: WHEAT, MILK and eggs.\n"),
  ]
  input = "70 Roll: roll.txt\n50 Turkey: turkey.txt\n"
  expect run("--goods goods -w 200", input, files) == CommandResult {
    exit_code: 1,
    stdout: """
      Roll (<b>WHEAT</b> flour, <b>CREAM</b>), Turkey (Turkey, water. Contains 2% or less of salt. Contains <b>WHEY</b>).
      Contains: <b>milk</b>, <b>egg</b>, <b>wheat</b>.

      """,
    stderr: "goods/roll.txt:1:47: \"eggs\" is not emphasized by the supplier, but is egg in the table\n",
  }
}

test "warnings move to the end, and each is printed once" with scenarios {
  files = [
    ("goods/olives.txt", "Olives, brine. may contain <b>sesame</b>\n"),
    ("goods/ham.txt", "Pork, salt. May contain SESAME. Keep cold.\n"),
    ("goods/relish.txt", "Base: onion, vinegar\n\nSpices: pepper, clove (May contain SOYA).\n"),
  ]
  input = "5 Relish: relish.txt\n20 Olives: olives.txt\n100 Ham: ham.txt\n"
  expect run("--goods goods -w 200", input, files) == CommandResult {
    stdout: """
      Ham (Pork, salt. Keep cold), Olives (Olives, brine), Relish (Base: onion, vinegar, Spices: pepper, clove).
      May contain <b>SESAME</b>.
      (May contain <b>SOYA</b>).

      """,
  }
}

test "each statement that needs review is named" with scenarios {
  files = [
    ("goods/ham.txt", "Pork, cure (salt, sugar.\n"),
    ("goods/pickle.txt", "Cucumber, vinegar), dill.\n"),
  ]
  input = "50 Ham: ham.txt\n20 Pickle: pickle.txt\n"
  expect run("--goods goods", input, files) == CommandResult {
    exit_code: 3,
    stderr: """
      stdin: line 1: goods/ham.txt: needs review: the bracket at 1:12 is never closed
      stdin: line 2: goods/pickle.txt: needs review: the bracket at 1:18 was never opened

      """,
  }
}

test "a warning that can't be moved sends the recipe for review" with scenarios {
  files = [("goods/gouda.txt", "MILK, salt. Rind not suitable for consumption.\n")]
  input = "50 Gouda: gouda.txt\n20 Apple\n"
  expect run("--goods goods", input, files) == CommandResult {
    exit_code: 3,
    stderr: "stdin: line 1: goods/gouda.txt: needs review: the warning at 1:18 can't be moved out of its sentence\n",
  }
}

test "a dish's label has to fit" with scenarios {
  files = [
    ("goods/ham.txt", "Pork, salt.\n"),
    ("goods/bread.txt", "Ingredients: WHEAT flour, water. May contain SESAME.\n"),
  ]
  input = "40 Ham: ham.txt\n80 Bread: bread.txt\n"
  expect run("--goods goods -w 60 -l 2", input, files) == CommandResult {
    exit_code: 3,
    stderr: "stdin: needs review: it takes 3 lines, and the label holds 2\n",
  }
}

test "a batch of recipes carries on past a bad one" with scenarios {
  files = [
    ("a.txt", "40 Ham: ham.txt\n0 Lettuce\n"),
    ("b.txt", "40 Ham: ../table.txt\n"),
    ("c.txt", "40 Ham: ham.txt\n5 Butter\n"),
    ("goods/ham.txt", "Pork, salt.\n"),
  ]
  expect run("--goods goods a.txt b.txt c.txt", files: files) == CommandResult {
    exit_code: 2,
    stdout: """
      ==> a.txt <==

      ==> b.txt <==

      ==> c.txt <==
      Ham (Pork, salt), <b>Butter</b>.
      Contains: <b>milk</b>.

      """,
    stderr: """
      deli-label: a.txt: line 2: expected "GRAMS NAME" or "GRAMS NAME: FILE", where a weight is 1 or more whole grams with no unit
      deli-label: b.txt: line 1: goods/../table.txt: it isn't a path inside the folder

      """,
  }
}

test "a recipe with no parts exits with 2" with scenarios {
  expect run("--goods goods", each("", "# Soup\n\n"))
    == CommandResult { exit_code: 2, stderr: "deli-label: stdin: the recipe has no parts\n" }
}

test "one run tells of every bad part, and exits with the worst" with scenarios {
  files = [("goods/jam", "Figs, butter. Stones may contain soya"), ("goods/tea", "Contains MILK.")]
  input = "5 Dip (hot: lost\n\n5 Jam: jam\n5 Tea: tea\n5 Oil (may contain egg)\n5 Ham: /table.txt\n"
  expect run("--goods goods", input, files) == CommandResult {
    exit_code: 2,
    stderr: """
      deli-label: stdin: line 1: goods/lost: no such file or folder
      stdin: line 1: the name "Dip (hot": needs review: the bracket at 1:5 is never closed
      goods/jam:1:7: "butter" is not emphasized by the supplier, but is milk in the table
      goods/jam:1:34: "soya" is not emphasized by the supplier, but is soy in the table
      stdin: line 3: goods/jam: needs review: the warning at 1:22 can't be moved out of its sentence
      stdin: line 4: goods/tea: needs review: the statement has nothing to put in the part's brackets
      stdin: line 5: the name "Oil (may contain egg)": needs review: a part's name can't have a warning
      deli-label: stdin: line 6: /table.txt: it isn't a path inside the folder

      """,
  }
}

test "a part's name is marked by the table, and never reported" with scenarios {
  expect run("--goods goods", "2 **HAM**\n1 cheese")
    == CommandResult { stdout: "HAM, <b>cheese</b>.\nContains: <b>milk</b>.\n" }
}

test "a statement needn't fit the label by itself" with scenarios {
  files = [("goods/ham", "Ingredients:\n\nPork.\n\nSalt.\n\nOil.")]
  expect run("--goods goods -w 11 -l 2", "1 Ham: ham", files)
    == CommandResult { stdout: "Ham (Pork.\nSalt. Oil).\n" }
}

test "a word that's too wide for a dish's label is quoted" with scenarios {
  files = [("goods/ham", "Pork, rosemary.")]
  expect run("--goods goods -w 9", "1 Ham: ham", files) == CommandResult {
    exit_code: 3,
    stderr: "stdin: needs review: \"rosemary).\" doesn't fit in 9 columns\n",
  }
}

type Items = List<kitchens.Item> where 1 <= it.size <= 4

test "a drawn recipe gets exactly its label, and a report for each disagreement" (
  items: Items,
  width: Width,
) with scenarios {
  statements = List.filled_by(items.size, at => ("{at}.txt", items[at].statement()))
  files = statements.map(((path, text)) => (path[..], text[..]))
  for option in ["", "--capitals"] {
    ran = run("--goods . -w {width} {option}", kitchens.recipe(items), files, table_text)
    expected = kitchens.label(items, width, has_bold: option == "")
    reports = kitchens.reports(items)
    expect ran.stdout == (expected else "")
    expect ran.stderr.count("by the supplier") == reports
    expect ran.exit_code == if expected is none { 3 } else { min(reports, 1) }
  }
}

test "even free from an allergen counts, as README.md says" with scenarios {
  expect run("--goods goods", "1 Ham: ham", [("goods/ham", "Pork. Free from MILK.")])
    == CommandResult { stdout: "Ham (Pork. Free from <b>MILK</b>).\nContains: <b>milk</b>.\n" }
}

test "a Contains line leaves a part's brackets, but not the statement's own label" with scenarios {
  files = [("goods/hummus.txt", "Chickpeas, TAHINI, oil\nContains: SESAME and MUSTARD\n")]
  (arguments, stdout) = each(
    (
      "--goods goods",
      "Hummus (Chickpeas, <b>TAHINI</b>, oil), Carrot.\nContains: <b>sesame</b>, <b>mustard</b>.\n",
    ),
    (
      "goods/hummus.txt",
      "Chickpeas, <b>TAHINI</b>, oil Contains: <b>SESAME</b> and <b>MUSTARD</b>\n",
    ),
  )
  expect run("{arguments} -w 60", "60 Hummus: hummus.txt\n20 Carrot\n", files)
    == CommandResult { stdout }
}

test "with --capitals, a label has capitals in place of marks" with scenarios {
  (arguments, input, stdout) = each(
    (
      "",
      "Potatoes, <b>crème fraîche</b>, salt. May contain **mustard**.\n",
      "Potatoes, CRÈME FRAÎCHE, salt.\nMay contain MUSTARD.\n",
    ),
    (
      "-w 20 -l 3",
      "Pasta (<b>wheat</b> flour, <b>eggs</b>), <b>peanut butter</b>, water, salt.\n",
      "Pasta (WHEAT flour,\nEGGS), PEANUT\nBUTTER, water, salt.\n",
    ),
  )
  expect run("--capitals {arguments}", input) == CommandResult { stdout }
}

test "with --capitals, a report quotes the supplier's spelling" with scenarios {
  input = "Sugar, cocoa butter, PEANUT BUTTER 12%, Almonds.\n"
  expect run("--capitals -w 60", input) == CommandResult {
    exit_code: 1,
    stdout: "Sugar, cocoa butter, PEANUT BUTTER 12%, ALMONDS.\n",
    stderr: "stdin:1:41: \"Almonds\" is not emphasized by the supplier, but is Tree Nuts in the table\n",
  }
}

test "with --capitals, only allergens are in capitals, whoever wrote the word" with scenarios {
  files = [("goods/bar", "Sugar, COCOA BUTTER, whey. MAY CONTAIN EGG.")]
  expect run("--capitals --goods goods -w 80", "2 Bar: bar\n1 HAM", files) == CommandResult {
    exit_code: 1,
    stdout: "Bar (Sugar, cocoa butter, WHEY), ham.\nContains: MILK.\nmay contain EGG.\n",
    stderr: """
      goods/bar:1:8: "COCOA BUTTER" is emphasized by the supplier, but is an exception in the table
      goods/bar:1:22: "whey" is not emphasized by the supplier, but is milk in the table

      """,
  }
}

test "--capitals covers a dish's names, Contains line and warnings" with scenarios {
  files = [
    ("goods/ham.txt", "Pork, salt.\n"),
    ("goods/bread.txt", "Ingredients: <b>Wheat</b> flour, water. May contain <b>sesame</b>.\n"),
  ]
  input = "40 Ham: ham.txt\n80 Bread: bread.txt\n5 Butter\n10 Sliced almonds\n"
  expect run("--capitals --goods goods -w 80", input, files) == CommandResult {
    stdout: """
      Bread (WHEAT flour, water), Ham (Pork, salt), Sliced ALMONDS, BUTTER.
      Contains: MILK, WHEAT, TREE NUTS.
      May contain SESAME.

      """,
  }
}

test "--capitals leaves a batch's headings alone" with scenarios {
  files = [
    ("egg.txt", "Boiled <b>egg</b>, cress.\n"),
    ("cheese.txt", "<b>Cheese</b> (<b>milk</b>, salt.\n"),
  ]
  expect run("--capitals egg.txt cheese.txt", files: files) == CommandResult {
    exit_code: 3,
    stdout: "==> egg.txt <==\nBoiled EGG, cress.\n\n==> cheese.txt <==\n",
    stderr: "cheese.txt: needs review: the bracket at 1:15 is never closed\n",
  }
}

test "a table with a list in brackets, or a numbered row, is refused" with scenarios {
  (rows, input, reason) = each(
    (
      "milk: butter\nnut: tree nuts (almond, cashew, walnut)\n",
      "Sugar, almond, walnut.\n",
      "line 2: \"tree nuts (almond\" has a bracket, which only an exception may have",
    ),
    (
      "Milk (dairy): butter\n",
      "Flour, milk.\n",
      "line 1: \"Milk (dairy)\" has a bracket, which only an exception may have",
    ),
    (
      "1. Milk: butter\n",
      "Flour, milk.\n",
      "line 1: the name \"1. Milk\" can't start with a number and a full stop",
    ),
  )
  expect run("", input, rows: rows)
    == CommandResult { exit_code: 2, stderr: "deli-label: table.txt: {reason}\n" }
}

test "what could hide an allergen goes for review, both alone and in a dish" with scenarios {
  mixed = "may hold ingredients as well as a warning"
  (text, reason) = each<(Text, Text)>(
    (
      "Basil, hard pecorino (not suitable for vegetarians; MILK, salt, rennet).\n",
      "the brackets at 1:22 {mixed}",
    ),
    (
      "Pasta, pesto (made in our kitchen from basil, CASHEWS, PARMESAN).\n",
      "the brackets at 1:14 {mixed}",
    ),
    ("Rice, chocolate (may contain NUTS; sugar, MILK).\n", "the brackets at 1:17 {mixed}"),
    ("Rice, ground-NUT oil.\n", "the hyphen at 1:13 may hide peanut"),
    ("Sugar, pea- nuts, salt.\n", "the hyphen at 1:11 may hide peanut"),
    ("Sugar, colour E- 150d.\n", "the hyphen at 1:16 may hide sulfite"),
    ("Rice, shell- fish, salt.\n", "the hyphen at 1:12 may hide shellfish"),
    (
      "Apricots, preservative sulphur\n\ndioxide, salt.\n",
      "the blank line or page break before 3:1 may hide sulfite",
    ),
    (
      "Apricots, preservative sulphur\n\u{c}dioxide, salt.\n",
      "the blank line or page break before 3:1 may hide sulfite",
    ),
  )
  files: List<(Str, Str)> = [("goods/part.txt", text)]
  stderr = "goods/part.txt: needs review: {reason}\n"
  expect run("goods/part.txt", files: files) == CommandResult { exit_code: 3, stderr }
  expect run("--goods goods", "200 Rice\n30 Part: part.txt\n", files)
    == CommandResult { exit_code: 3, stderr: "stdin: line 2: {stderr}" }
}

test "brackets that begin with may, or follow a full stop, can list a warning's foods"
    with scenarios {
  (input, stdout) = each(
    (
      "Rice, chocolate (may contain NUTS, MILK).\n",
      "Rice, chocolate\n(may contain <b>NUTS</b>, <b>MILK</b>).\n",
    ),
    (
      "Rice, salt. (Made in a factory that handles NUTS, MILK.)\n",
      "Rice, salt.\n(Made in a factory that handles <b>NUTS</b>, <b>MILK</b>.)\n",
    ),
  )
  expect run("-w 80", input) == CommandResult { stdout }
}

test "hyphens and blank lines that hide nothing keep their label" with scenarios {
  input = "Rice, hazel-NUTS, BUTTER-MILK, SULPHUR-DIOXIDE, butter (cocoa), salt\n\nKeep cold.\n"
  expect run("-w 80", input) == CommandResult {
    stdout: """
      Rice, hazel-<b>NUTS</b>, <b>BUTTER</b>-<b>MILK</b>, <b>SULPHUR</b>-<b>DIOXIDE</b>, butter (cocoa), salt
      Keep cold.

      """,
  }
}

test "a unit after a weight makes a bad line, but a name that's like one doesn't" with scenarios {
  files = [
    ("goods/ham.txt", "Pork, salt.\n"),
    ("a.txt", "50 Ham\n1 kg Potatoes\n"),
    ("b.txt", "10 g Ham: ham.txt\n"),
    ("c.txt", "2 OZ. Butter\n"),
    ("d.txt", "30 Gram flour\n80 Pound cake\n5 L-cysteine\n"),
  ]
  reason = "expected \"GRAMS NAME\" or \"GRAMS NAME: FILE\", where a weight is 1 or more whole grams with no unit"
  expect run("--goods goods a.txt b.txt c.txt d.txt", files: files) == CommandResult {
    exit_code: 2,
    stdout: """
      ==> a.txt <==

      ==> b.txt <==

      ==> c.txt <==

      ==> d.txt <==
      Pound cake, Gram flour, L-cysteine.

      """,
    stderr: """
      deli-label: a.txt: line 2: {reason}
      deli-label: b.txt: line 1: {reason}
      deli-label: c.txt: line 1: {reason}

      """,
  }
}
