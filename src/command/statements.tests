// What the command prints for a supplier's statement.
import server/scenarios { CommandResult }
import ../main { run }
import ../samples { table_text }
import ../suppliers { Fillings, Width }

test "disagreements are reported, and the label follows the table" with scenarios {
  expect run("", "COCOA BUTTER, cream,\n**lupin**", rows: table_text) == CommandResult {
    exit_code: 1,
    stdout: "COCOA BUTTER, <b>cream</b>, lupin\n",
    stderr: """
      stdin:1:1: "COCOA BUTTER" is emphasized by the supplier, but is an exception in the table
      stdin:1:15: "cream" is not emphasized by the supplier, but is milk in the table
      stdin:2:3: "lupin" is emphasized by the supplier, but is not in the table

      """,
  }
}

test "paired asterisks are emphasis, and so are capitals beside a sentence in small letters"
    with scenarios {
  (input, stdout, reports) = each(
    ("Pork, *cane sugar*", "Pork, cane sugar\n", 1),
    ("PORK, SALT. Keep cold.", "PORK, SALT. Keep cold.\n", 2),
  )
  ran = run("", input)
  expect ran.stdout == stdout and ran.stderr.count("is emphasized by the supplier") == reports
}

test "the longest phrase is marked, and a footnote's asterisks stay" with scenarios {
  input = "Sugar*, **peanut butter** bean dip, butter beans, cocoa, __butter__. *Organic.\n"
  stdout = "Sugar*, <b>peanut butter</b> bean dip, butter beans, cocoa, <b>butter</b>. *Organic.\n"
  expect run("-w 80", input) == CommandResult { stdout }
}

test "capitals aren't emphasis if all the ingredients are in them" with scenarios {
  expect run("", "SUGAR, CREAM, COCOA BUTTER.\n") == CommandResult {
    exit_code: 1,
    stdout: "SUGAR, <b>CREAM</b>, COCOA BUTTER.\n",
    stderr: "stdin:1:8: \"CREAM\" is not emphasized by the supplier, but is MILK in the table\n",
  }
}

test "a warning that begins with may have or might be gets its own line" with scenarios {
  (input, stdout) = each(
    (
      "Pork, salt. May have come into contact with NUTS.\n",
      "Pork, salt.\nMay have come into contact with <b>NUTS</b>.\n",
    ),
    (
      "Pork, salt. Allergy advice: this product might be contaminated with EGG. Keep cold.\n",
      "Pork, salt.\nAllergy advice: this product might be contaminated with <b>EGG</b>.\nKeep cold.\n",
    ),
  )
  expect run("-w 80", input) == CommandResult { stdout }
}

test "may have in the middle of a sentence isn't a warning, and nor is May Farm" with scenarios {
  input = "Sugar, colour (may have faded), EGGS. May Farm honey, salt.\n"
  stdout = "Sugar, colour (may have faded), <b>EGGS</b>. May Farm honey, salt.\n"
  expect run("-w 80", input) == CommandResult { stdout }
}

test "brackets that begin with may, or follow a full stop, can list a warning's foods"
    with scenarios {
  (input, stdout) = each(
    (
      "Rice, chocolate (may contain NUTS, MILK).\n",
      "Rice, chocolate\n(may contain <b>NUTS</b>, <b>MILK</b>).\n",
    ),
    (
      "Rice, salt. (Made in a factory that handles NUTS, MILK.)\n",
      "Rice, salt.\n(Made in a factory that handles <b>NUTS</b>, <b>MILK</b>.)\n",
    ),
  )
  expect run("-w 80", input) == CommandResult { stdout }
}

test "hyphens and blank lines that hide nothing keep their label" with scenarios {
  input = "Rice, hazel-NUTS, BUTTER-MILK, SULPHUR-DIOXIDE, butter (cocoa), salt\n\nKeep cold.\n"
  expect run("-w 80", input) == CommandResult {
    stdout: """
      Rice, hazel-<b>NUTS</b>, <b>BUTTER</b>-<b>MILK</b>, <b>SULPHUR</b>-<b>DIOXIDE</b>, butter (cocoa), salt
      Keep cold.

      """,
  }
}

test "a drawn statement gets exactly its label, and a report for each disagreement" (
  fillings: Fillings,
  width: Width,
) with scenarios {
  draft = suppliers.draft_of(fillings)
  for option in ["", "--capitals"] {
    ran = run("-w {width} {option}", draft.statement, rows: table_text)
    expected = draft.label(width, has_bold: option == "")
    expect ran.stdout == (expected else "")
    expect ran.stderr.count("by the supplier") == draft.misemphasized
    expect ran.exit_code == if expected is none { 3 } else { min(draft.misemphasized, 1) }
  }
}
