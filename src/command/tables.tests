// How the command reads the store's table.
import server/scenarios { CommandResult }
import ../main { run }

test "an allergen that's listed in the plural is marked and reported in the singular"
    with scenarios {
  rows = "eggs:\nnuts: almonds, brazil nuts\nfish: anchovies\n"
  expect run("-w 80", "Flour, egg, almond paste, anchovy, salt.\n", rows: rows) == CommandResult {
    exit_code: 1,
    stdout: "Flour, <b>egg</b>, <b>almond</b> paste, <b>anchovy</b>, salt.\n",
    stderr: """
      stdin:1:8: "egg" is not emphasized by the supplier, but is eggs in the table
      stdin:1:13: "almond" is not emphasized by the supplier, but is nuts in the table
      stdin:1:27: "anchovy" is not emphasized by the supplier, but is fish in the table

      """,
  }

  expect run("-w 80", "Sugar, BRAZIL NUT, ALMOND oil, nutmeg.\n", rows: rows)
    == CommandResult { stdout: "Sugar, <b>BRAZIL NUT</b>, <b>ALMOND</b> oil, nutmeg.\n" }
  expect run("-w 80", "Sugar, al- mond paste, salt.\n", rows: rows) == CommandResult {
    exit_code: 3,
    stderr: "stdin: needs review: the hyphen at 1:10 may split a word in two\n",
  }
}

test "an exception covers its singular, and can undo an allergen's" with scenarios {
  rows = "milk: butter\nsulfite: bitters\nexcept: butter beans, bitter, cocoa butter\n"
  expect run("-w 80", "Butter bean, bitter orange, BITTERS, BUTTER.\n", rows: rows)
    == CommandResult { stdout: "Butter bean, bitter orange, <b>BITTERS</b>, <b>BUTTER</b>.\n" }
  expect run("-w 80", "Sugar, cocoa\nbutter, salt.\n", rows: rows)
    == CommandResult { stdout: "Sugar, cocoa butter, salt.\n" }
}

test "a table that contradicts itself is refused" with scenarios {
  (allergen, exception) = each(("whey", "whey"), ("butter", "BUTTER"))
  expect run("", "Rice, salt.\n", rows: "milk: {allergen}\nexcept: {exception}\n")
    == CommandResult {
      exit_code: 2,
      stderr: "deli-label: table.txt: line 2: \"{exception}\" is both an allergen and an exception\n",
    }
}

test "a table with a list in brackets, or a numbered row, is refused" with scenarios {
  (rows, input, reason) = each(
    (
      "milk: butter\nnut: tree nuts (almond, cashew, walnut)\n",
      "Sugar, almond, walnut.\n",
      "line 2: \"tree nuts (almond\" has a bracket, which only an exception may have",
    ),
    (
      "Milk (dairy): butter\n",
      "Flour, milk.\n",
      "line 1: \"Milk (dairy)\" has a bracket, which only an exception may have",
    ),
    (
      "1. Milk: butter\n",
      "Flour, milk.\n",
      "line 1: the name \"1. Milk\" can't start with a number and a full stop",
    ),
  )
  expect run("", input, rows: rows)
    == CommandResult { exit_code: 2, stderr: "deli-label: table.txt: {reason}\n" }
}
