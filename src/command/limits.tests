// The wrong labels that README.md warns of under Limits, in its order.
import server/scenarios { CommandResult }
import ../main { run }

test "a table can miss what it seems to list" with scenarios {
  (rows, food) = each(
    ("tartrazine: Yellow #5, E102", "E102"),
    ("sulfite: E220-E228", "E220"),
    ("nut: cashew and walnut", "walnut"),
    ("nut:\tcashew\twalnut", "walnut"),
    ("sulfite: E220", "E.220"),
    ("peanut: ground-nut", "groundnut"),
    ("sulfite: sulphur - dioxide", "sulphur dioxide"),
  )
  expect run("", "Sugar, {food}.", rows: rows) == CommandResult { stdout: "Sugar, {food}.\n" }
}

test "a second table replaces the first" with scenarios {
  expect run("-a extra", "Sugar, milk.", [("extra", "kiwi:")])
    == CommandResult { stdout: "Sugar, milk.\n" }
}

test "a longer phrase gives only its own allergens" with scenarios {
  expect run("--goods goods", "1 Almond milk chocolate")
    == CommandResult { stdout: "<b>Almond milk</b> chocolate.\nContains: <b>Tree Nuts</b>.\n" }
}

test "pasted text can get a wrong label" with scenarios {
  (input, stdout) = each(
    ("Salt, skimmed\u{200b}milk", "Salt, skimmedmilk\n"),
    ("Salt, al\u{ad} monds", "Salt, al monds\n"),
    ("Sugar\tcocoa\tbutter", "Sugar cocoa butter\n"),
    ("Rice • may contain NUTS • MILK", "Rice\n• may contain <b>NUTS</b> • <b>MILK</b>\n"),
    ("Sugar, cocoa\nbutter, salt.", "Sugar, cocoa butter, salt.\n"),
    ("Salt, crÃ¨me fraÃ®che.", "Salt, crÃ¨me fraÃ®che.\n"),
    ("Rice, salt. Contains:", "Rice, salt. Contains:\n"),
    ("<!--StartFragment-->Sugar, salt.", "<!--StartFragment-->Sugar, salt.\n"),
    ("Sugar, **_milk_**, salt.", "Sugar, **<b>milk</b>**, salt.\n"),
  )
  expect run("", input) == CommandResult { stdout }
}

test "a warning can be missed, or get the wrong bounds" with scenarios {
  (input, stdout) = each(
    ("Pork, salt. Could have touched NUTS.", "Pork, salt. Could have touched <b>NUTS</b>.\n"),
    ("Flour, this may contain NUTS, MILK.", "Flour,\nthis may contain <b>NUTS</b>, <b>MILK</b>.\n"),
    ("Oil. May contain NUTS,\nsugar, water.", "Oil.\nMay contain <b>NUTS</b>, sugar, water.\n"),
    ("Dip (made on site from oil and EGG).", "Dip\n(made on site from oil and <b>EGG</b>).\n"),
    ("Bar (may contain NUTS, oil, EGG).", "Bar\n(may contain <b>NUTS</b>, oil, <b>EGG</b>).\n"),
    ("Dip. (Made on site; oil, EGG.)", "Dip.\n(Made on site; oil, <b>EGG</b>.)\n"),
    ("Oil. May contain: 1. NUTS", "Oil.\nMay contain: 1.\n<b>NUTS</b>\n"),
    ("Oil. May contain L. casei and EGG", "Oil.\nMay contain L.\ncasei and <b>EGG</b>\n"),
    ("Oil. May contain misc. NUTS", "Oil.\nMay contain misc.\n<b>NUTS</b>\n"),
    ("Oil. May contain:-\n\nNUTS", "Oil.\nMay contain:-\n<b>NUTS</b>\n"),
    ("Oil. May contain NUTS\n\nEGG", "Oil.\nMay contain <b>NUTS</b>\n<b>EGG</b>\n"),
    ("Oil. It is free from\ntraces of NUTS.", "Oil.\nIt is free from\ntraces of <b>NUTS</b>.\n"),
  )
  expect run("", input) == CommandResult { stdout }
}

test "a recipe's line with no colon is just a name" with scenarios {
  expect run("--goods goods", "5 Ham; ham.txt", [("goods/ham.txt", "Pork, MILK.")])
    == CommandResult { stdout: "Ham; ham.txt.\n" }
}

test "a part's brackets and the Contains line can mislead" with scenarios {
  (text, stdout) = each(
    ("Ingredients list: Pork, salt.", "Ham (list: Pork, salt).\n"),
    ("Pork. Free from MILK.", "Ham (Pork. Free from <b>MILK</b>).\nContains: <b>milk</b>.\n"),
    ("Pork. Made on site with EGG.", "Ham (Pork).\nMade on site with <b>EGG</b>.\n"),
  )
  expect run("--goods goods", "1 Ham: ham", [("goods/ham", text)]) == CommandResult { stdout }
}

test "a line can break inside a number" with scenarios {
  expect run("-w 26", "Pork, salt. Made with 125,5g pork per 100g.")
    == CommandResult { stdout: "Pork, salt. Made with 125,\n5g pork per 100g.\n" }
}

test "capitals can't always stand in for bold" with scenarios {
  (input, stdout) = each(
    ("Salt. See ingredients in bold.", "Salt. See ingredients in bold.\n"),
    ("Salt, <b>E220</b>, E330.", "Salt, E220, E330.\n"),
    ("Salt, <b>卵</b>.", "Salt, 卵.\n"),
  )
  expect run("--capitals", input, rows: "sulfite: E220\negg: 卵") == CommandResult { stdout }
}
