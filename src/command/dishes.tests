// What the command prints for a recipe.
import server/scenarios { CommandResult }
import ../kitchens
import ../main { run }
import ../samples { table_text }
import ../suppliers { Width }

test "a recipe gets one label" with scenarios {
  files = [
    ("sandwich.txt", "# Ham sandwich\n40 Ham: ham.txt\n\n80 Bread: acme/bread.txt\n10 Lettuce\n"),
    ("goods/ham.txt", "Pork, salt.\n"),
    ("goods/acme/bread.txt", "Ingredients: WHEAT flour, water. May contain SESAME.\n"),
  ]
  expect run("--goods goods -w 60 sandwich.txt", files: files) == CommandResult {
    stdout: """
      Bread (<b>WHEAT</b> flour, water), Ham (Pork, salt), Lettuce.
      Contains: <b>wheat</b>.
      May contain <b>SESAME</b>.

      """,
  }
}

test "a dish's label is wrapped as a whole" with scenarios {
  files = [("goods/dressing.txt", "ALMOND MILK, SOY SAUCE, cocoa butter. May contain EGG.\n")]
  input = "9 Sesame seeds\n30 Dressing: dressing.txt\n9 Beans\n200 Rice\n"
  expect run("--goods goods -w 30 -l 7", input, files) == CommandResult {
    stdout: """
      Rice, Dressing (<b>ALMOND MILK</b>,
      <b>SOY SAUCE</b>, cocoa butter),
      <b>Sesame</b> seeds, Beans.
      Contains: <b>wheat</b>, <b>soy</b>, <b>Tree</b>
      <b>Nuts</b>, <b>sesame</b>.
      May contain <b>EGG</b>.

      """,
  }
}

test "a statement needn't fit the label by itself" with scenarios {
  files = [("goods/ham", "Ingredients:\n\nPork.\n\nSalt.\n\nOil.")]
  expect run("--goods goods -w 11 -l 2", "1 Ham: ham", files)
    == CommandResult { stdout: "Ham (Pork.\nSalt. Oil).\n" }
}

test "a part's name is marked by the table, and never reported" with scenarios {
  expect run("--goods goods", "2 **HAM**\n1 cheese")
    == CommandResult { stdout: "HAM, <b>cheese</b>.\nContains: <b>milk</b>.\n" }
}

test "a Contains line leaves a part's brackets, but not the statement's own label" with scenarios {
  files = [("goods/hummus.txt", "Chickpeas, TAHINI, oil\nContains: SESAME and MUSTARD\n")]
  (arguments, stdout) = each(
    (
      "--goods goods",
      "Hummus (Chickpeas, <b>TAHINI</b>, oil), Carrot.\nContains: <b>sesame</b>, <b>mustard</b>.\n",
    ),
    (
      "goods/hummus.txt",
      "Chickpeas, <b>TAHINI</b>, oil Contains: <b>SESAME</b> and <b>MUSTARD</b>\n",
    ),
  )
  expect run("{arguments} -w 60", "60 Hummus: hummus.txt\n20 Carrot\n", files)
    == CommandResult { stdout }
}

test "a disagreement is reported even in wording that's left out" with scenarios {
  files = [
    (
      "goods/turkey.txt",
      "INGREDIENTS: Turkey, water. Contains 2% or less of salt. Contains WHEY.\n",
    ),
    ("goods/roll.txt", "WHEAT flour, CREAM. Contains: WHEAT, MILK and eggs.\n"),
  ]
  input = "70 Roll: roll.txt\n50 Turkey: turkey.txt\n"
  expect run("--goods goods -w 200", input, files) == CommandResult {
    exit_code: 1,
    stdout: """
      Roll (<b>WHEAT</b> flour, <b>CREAM</b>), Turkey (Turkey, water. Contains 2% or less of salt. Contains <b>WHEY</b>).
      Contains: <b>milk</b>, <b>egg</b>, <b>wheat</b>.

      """,
    stderr: "goods/roll.txt:1:47: \"eggs\" is not emphasized by the supplier, but is egg in the table\n",
  }
}

test "warnings move to the end, and each is printed once" with scenarios {
  files = [
    ("goods/olives.txt", "Olives, brine. may contain <b>sesame</b>\n"),
    ("goods/ham.txt", "Pork, salt. May contain SESAME. Keep cold.\n"),
    ("goods/relish.txt", "Base: onion, vinegar\n\nSpices: pepper, clove (May contain SOYA).\n"),
  ]
  input = "5 Relish: relish.txt\n20 Olives: olives.txt\n100 Ham: ham.txt\n"
  expect run("--goods goods -w 200", input, files) == CommandResult {
    stdout: """
      Ham (Pork, salt. Keep cold), Olives (Olives, brine), Relish (Base: onion, vinegar, Spices: pepper, clove).
      May contain <b>SESAME</b>.
      (May contain <b>SOYA</b>).

      """,
  }
}

type Items = List<kitchens.Item> where 1 <= it.size <= 4

test "a drawn recipe gets exactly its label, and a report for each disagreement" (
  items: Items,
  width: Width,
) with scenarios {
  statements = List.filled_by(items.size, at => ("{at}.txt", items[at].statement()))
  files = statements.map(((path, text)) => (path[..], text[..]))
  for option in ["", "--capitals"] {
    ran = run("--goods . -w {width} {option}", kitchens.recipe(items), files, table_text)
    expected = kitchens.label(items, width, has_bold: option == "")
    reports = kitchens.reports(items)
    expect ran.stdout == (expected else "")
    expect ran.stderr.count("by the supplier") == reports
    expect ran.exit_code == if expected is none { 3 } else { min(reports, 1) }
  }
}

test "each statement that needs review is named" with scenarios {
  files = [
    ("goods/ham.txt", "Pork, cure (salt, sugar.\n"),
    ("goods/pickle.txt", "Cucumber, vinegar), dill.\n"),
  ]
  input = "50 Ham: ham.txt\n20 Pickle: pickle.txt\n"
  expect run("--goods goods", input, files) == CommandResult {
    exit_code: 3,
    stderr: """
      stdin: line 1: goods/ham.txt: needs review: the bracket at 1:12 is never closed
      stdin: line 2: goods/pickle.txt: needs review: the bracket at 1:18 was never opened

      """,
  }
}

test "a warning that can't be moved sends the recipe for review" with scenarios {
  files = [("goods/gouda.txt", "MILK, salt. Rind not suitable for consumption.\n")]
  input = "50 Gouda: gouda.txt\n20 Apple\n"
  expect run("--goods goods", input, files) == CommandResult {
    exit_code: 3,
    stderr: "stdin: line 1: goods/gouda.txt: needs review: the warning at 1:18 can't be moved out of its sentence\n",
  }
}

test "a dish's label has to fit" with scenarios {
  files = [
    ("goods/ham.txt", "Pork, salt.\n"),
    ("goods/bread.txt", "Ingredients: WHEAT flour, water. May contain SESAME.\n"),
  ]
  input = "40 Ham: ham.txt\n80 Bread: bread.txt\n"
  expect run("--goods goods -w 60 -l 2", input, files) == CommandResult {
    exit_code: 3,
    stderr: "stdin: needs review: it takes 3 lines, and the label holds 2\n",
  }
}

test "a word that's too wide for a dish's label is quoted" with scenarios {
  files = [("goods/ham", "Pork, rosemary.")]
  expect run("--goods goods -w 9", "1 Ham: ham", files) == CommandResult {
    exit_code: 3,
    stderr: "stdin: needs review: \"rosemary).\" doesn't fit in 9 columns\n",
  }
}

test "a recipe with no parts exits with 2" with scenarios {
  expect run("--goods goods", each("", "# Soup\n\n"))
    == CommandResult { exit_code: 2, stderr: "deli-label: stdin: the recipe has no parts\n" }
}

test "a unit after a weight makes a bad line, but a name that's like one doesn't" with scenarios {
  files = [
    ("goods/ham.txt", "Pork, salt.\n"),
    ("a.txt", "50 Ham\n1 kg Potatoes\n"),
    ("b.txt", "10 g Ham: ham.txt\n"),
    ("c.txt", "2 OZ. Butter\n"),
    ("d.txt", "30 Gram flour\n80 Pound cake\n5 L-cysteine\n"),
  ]
  reason = "expected \"GRAMS NAME\" or \"GRAMS NAME: FILE\", where a weight is 1 or more whole grams with no unit"
  expect run("--goods goods a.txt b.txt c.txt d.txt", files: files) == CommandResult {
    exit_code: 2,
    stdout: """
      ==> a.txt <==

      ==> b.txt <==

      ==> c.txt <==

      ==> d.txt <==
      Pound cake, Gram flour, L-cysteine.

      """,
    stderr: """
      deli-label: a.txt: line 2: {reason}
      deli-label: b.txt: line 1: {reason}
      deli-label: c.txt: line 1: {reason}

      """,
  }
}

test "one run tells of every bad part, and exits with the worst" with scenarios {
  files = [("goods/jam", "Figs, butter. Stones may contain soya"), ("goods/tea", "Contains MILK.")]
  input = "5 Dip (hot: lost\n\n5 Jam: jam\n5 Tea: tea\n5 Oil (may contain egg)\n5 Ham: /table.txt\n"
  expect run("--goods goods", input, files) == CommandResult {
    exit_code: 2,
    stderr: """
      deli-label: stdin: line 1: goods/lost: no such file or folder
      stdin: line 1: the name "Dip (hot": needs review: the bracket at 1:5 is never closed
      goods/jam:1:7: "butter" is not emphasized by the supplier, but is milk in the table
      goods/jam:1:34: "soya" is not emphasized by the supplier, but is soy in the table
      stdin: line 3: goods/jam: needs review: the warning at 1:22 can't be moved out of its sentence
      stdin: line 4: goods/tea: needs review: the statement has nothing to put in the part's brackets
      stdin: line 5: the name "Oil (may contain egg)": needs review: a part's name can't have a warning
      deli-label: stdin: line 6: /table.txt: it isn't a path inside the folder

      """,
  }
}

test "a batch of recipes carries on past a bad one" with scenarios {
  files = [
    ("a.txt", "40 Ham: ham.txt\n0 Lettuce\n"),
    ("b.txt", "40 Ham: ../table.txt\n"),
    ("c.txt", "40 Ham: ham.txt\n5 Butter\n"),
    ("goods/ham.txt", "Pork, salt.\n"),
  ]
  expect run("--goods goods a.txt b.txt c.txt", files: files) == CommandResult {
    exit_code: 2,
    stdout: """
      ==> a.txt <==

      ==> b.txt <==

      ==> c.txt <==
      Ham (Pork, salt), <b>Butter</b>.
      Contains: <b>milk</b>.

      """,
    stderr: """
      deli-label: a.txt: line 2: expected "GRAMS NAME" or "GRAMS NAME: FILE", where a weight is 1 or more whole grams with no unit
      deli-label: b.txt: line 1: goods/../table.txt: it isn't a path inside the folder

      """,
  }
}

test "a batch of recipes carries on past one that needs review" with scenarios {
  files = [
    ("a.txt", "20 Dip (may contain nuts)\n"),
    ("b.txt", "10 Cream\n90 Pilaf: pilaf.txt\n"),
    ("goods/pilaf.txt", "Rice, herbs etc. May contain NUTS.\n"),
  ]
  expect run("--goods goods a.txt b.txt", files: files) == CommandResult {
    exit_code: 3,
    stdout: """
      ==> a.txt <==

      ==> b.txt <==
      Pilaf (Rice, herbs etc), <b>Cream</b>.
      Contains: <b>milk</b>.
      May contain <b>NUTS</b>.

      """,
    stderr: "a.txt: line 1: the name \"Dip (may contain nuts)\": needs review: a part's name can't have a warning\n",
  }
}
