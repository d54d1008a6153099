// What the command prints for a scale that has no bold.
import server/scenarios { CommandResult }
import ../main { run }

test "with --capitals, a label has capitals in place of marks" with scenarios {
  (arguments, input, stdout) = each(
    (
      "",
      "Potatoes, <b>crème fraîche</b>, salt. May contain **mustard**.\n",
      "Potatoes, CRÈME FRAÎCHE, salt.\nMay contain MUSTARD.\n",
    ),
    (
      "-w 20 -l 3",
      "Pasta (<b>wheat</b> flour, <b>eggs</b>), <b>peanut butter</b>, water, salt.\n",
      "Pasta (WHEAT flour,\nEGGS), PEANUT\nBUTTER, water, salt.\n",
    ),
  )
  expect run("--capitals {arguments}", input) == CommandResult { stdout }
}

test "with --capitals, a report quotes the supplier's spelling" with scenarios {
  input = "Sugar, cocoa butter, PEANUT BUTTER 12%, Almonds.\n"
  expect run("--capitals -w 60", input) == CommandResult {
    exit_code: 1,
    stdout: "Sugar, cocoa butter, PEANUT BUTTER 12%, ALMONDS.\n",
    stderr: "stdin:1:41: \"Almonds\" is not emphasized by the supplier, but is Tree Nuts in the table\n",
  }
}

test "with --capitals, only allergens are in capitals, whoever wrote the word" with scenarios {
  files = [("goods/bar", "Sugar, COCOA BUTTER, whey. MAY CONTAIN EGG.")]
  expect run("--capitals --goods goods -w 80", "2 Bar: bar\n1 HAM", files) == CommandResult {
    exit_code: 1,
    stdout: "Bar (Sugar, cocoa butter, WHEY), ham.\nContains: MILK.\nmay contain EGG.\n",
    stderr: """
      goods/bar:1:8: "COCOA BUTTER" is emphasized by the supplier, but is an exception in the table
      goods/bar:1:22: "whey" is not emphasized by the supplier, but is milk in the table

      """,
  }
}

test "with --capitals, an acronym loses its capitals, and ß is wrapped as SS" with scenarios {
  expect run("--capitals -w 20", "Cocoa BUTTER, <b>grieß</b>, EDTA, vitamin A.\n")
    == CommandResult {
      exit_code: 1,
      stdout: "Cocoa butter,\nGRIESS, edta,\nvitamin A.\n",
      stderr: """
        stdin:1:7: "BUTTER" is emphasized by the supplier, but is an exception in the table
        stdin:1:29: "EDTA" is emphasized by the supplier, but is not in the table

        """,
    }
}

test "--capitals covers a dish's names, Contains line and warnings" with scenarios {
  files = [
    ("goods/ham.txt", "Pork, salt.\n"),
    ("goods/bread.txt", "Ingredients: <b>Wheat</b> flour, water. May contain <b>sesame</b>.\n"),
  ]
  input = "40 Ham: ham.txt\n80 Bread: bread.txt\n5 Butter\n10 Sliced almonds\n"
  expect run("--capitals --goods goods -w 80", input, files) == CommandResult {
    stdout: """
      Bread (WHEAT flour, water), Ham (Pork, salt), Sliced ALMONDS, BUTTER.
      Contains: MILK, WHEAT, TREE NUTS.
      May contain SESAME.

      """,
  }
}

test "--capitals leaves a batch's headings alone" with scenarios {
  files = [
    ("egg.txt", "Boiled <b>egg</b>, cress.\n"),
    ("cheese.txt", "<b>Cheese</b> (<b>milk</b>, salt.\n"),
  ]
  expect run("--capitals egg.txt cheese.txt", files: files) == CommandResult {
    exit_code: 3,
    stdout: "==> egg.txt <==\nBoiled EGG, cress.\n\n==> cheese.txt <==\n",
    stderr: "cheese.txt: needs review: the bracket at 1:15 is never closed\n",
  }
}
