// These tests and those in command/ run the real main on a simulated machine. The ones here are
// about its arguments, its streams and its exit codes.
import server/scenarios { CommandResult, run_command, start_command }

const store_table = """
  # Allergens (ours)
  milk: butter, buttermilk, cheese, crème fraîche, parmesan, whey
  egg: mayonnaise
  wheat: grieß, soy sauce
  soy: soy sauce, soya
  Tree Nuts: nut, almond, almond milk, cashew, hazelnut
  peanut: groundnut, peanut butter
  sesame: tahini
  mustard:
  sulfite: sulphur dioxide, E150d, E220
  fish:
  shellfish:
  MILK: cream
  except: cocoa butter, butter (cocoa), butter bean
  """

// Runs the command on a new machine that has these files, with `rows` as its table.
pub fn run(
  arguments: Str,
  input: [u8] = [],
  files: [(Str, Str)] = [],
  rows: Str = store_table,
) -> CommandResult {
  var ran = CommandResult {}
  scenarios.run(
    main,
    autostart: false,
    files: files.map(((path, text)) => (path, text.bytes)),
    () => {
      scenarios.write_file("table.txt", rows)
      ran = run_command("-a table.txt {arguments}", input: input)
    },
  )

  ran
}

const bar = "Cocoa butter, MILK (20%). May contain NUTS.\n"
const bar_label = "Cocoa butter, <b>MILK</b> (20%).\nMay contain <b>NUTS</b>.\n"

test "a statement comes from a file or from standard input" with scenarios {
  expect run("bar", files: [("bar", bar)]) == CommandResult { stdout: bar_label }
  expect run("-w 5 -l 2", "salt, EGG") == CommandResult { stdout: "salt,\n<b>EGG</b>\n" }
}

test "a statement that needs review gets no label" with scenarios {
  expect run("", "ham (pork") == CommandResult {
    exit_code: 3,
    stderr: "stdin: needs review: the bracket at 1:5 is never closed\n",
  }

  expect run("--lines 1 bar", files: [("bar", bar)]) == CommandResult {
    exit_code: 3,
    stderr: "bar: needs review: it takes 2 lines, and the label holds 1\n",
  }

  expect run("--width 5 bar", files: [("bar", bar)]) == CommandResult {
    exit_code: 3,
    stderr: "bar: needs review: the word at 1:7 doesn't fit in 5 columns\n",
  }
}

test "a batch carries on past a bad statement, and exits with its worst outcome" with scenarios {
  files = [("ham", "pork)"), ("flan", "egg"), ("bar", bar)]
  expect run("ham flan bar", files: files) == CommandResult {
    exit_code: 3,
    stdout: "==> ham <==\n\n==> flan <==\n<b>egg</b>\n\n==> bar <==\n{bar_label}",
    stderr: """
      ham: needs review: the bracket at 1:5 was never opened
      flan:1:1: "egg" is not emphasized by the supplier, but is egg in the table

      """,
  }

  expect run("flan bar", files: files).exit_code == 1
  unread = run("x ham bar", files: files)
  expect unread.exit_code == 2 and unread.stdout.ends_with(bar_label)
}

test "a bad file or option exits with 2" with scenarios {
  missing = CommandResult { exit_code: 2, stderr: "deli-label: \"x\": no such file or folder\n" }
  expect run("x") == missing
  for arguments in ["-w 0 bar", "-l 0 bar"] {
    expect run(arguments, files: [("bar", bar)]) is CommandResult { exit_code: 2, stdout: "", .. }
  }

  scenarios.run(main, autostart: false, files: [("bar", bar.bytes)], () => {
    expect run_command("-a x bar") == missing
    expect run_command("bar") is CommandResult { exit_code: 2, stdout: "", .. }
    expect run_command("--help").stdout.contains("usage")
  })
}

test "a reader that goes away ends the tool with 141" with scenarios {
  scenarios.run(
    main,
    autostart: false,
    files: [("table", store_table.bytes), ("bar", bar.bytes)],
    () => {
      process = start_command("-a table bar")
      process.close_output()
      expect process.wait_for_exit(1m) == 141
    },
  )
}
