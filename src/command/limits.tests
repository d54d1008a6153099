// The wrong labels that README.md warns of under Limits.
import server/scenarios { CommandResult }
import ../main { run }

test "the limits in README.md are as it gives them" with scenarios {
  (input, stdout) = each(
    ("Pork, salt. Could have touched NUTS.", "Pork, salt. Could have touched <b>NUTS</b>.\n"),
    ("Sugar, cocoa\nbutter, salt.", "Sugar, cocoa butter, salt.\n"),
    ("Oil. May contain NUTS,\nsugar, water.", "Oil.\nMay contain <b>NUTS</b>, sugar, water.\n"),
    ("Oil. May contain NUTS\n\nEGG", "Oil.\nMay contain <b>NUTS</b>\n<b>EGG</b>\n"),
    ("Dip (made on site from oil and EGG).", "Dip\n(made on site from oil and <b>EGG</b>).\n"),
    ("Bar (may contain NUTS, oil, EGG).", "Bar\n(may contain <b>NUTS</b>, oil, <b>EGG</b>).\n"),
  )
  expect run("", input) == CommandResult { stdout }
}

test "even free from an allergen counts, as README.md says" with scenarios {
  expect run("--goods goods", "1 Ham: ham", [("goods/ham", "Pork. Free from MILK.")])
    == CommandResult { stdout: "Ham (Pork. Free from <b>MILK</b>).\nContains: <b>milk</b>.\n" }
}
