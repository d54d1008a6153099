// The command: reads the table and the statements, and prints their labels.
import cli
import io
import printf
import system
import ./allergens { Table }
import ./brackets
import ./emphasis { Disagreement }
import ./label { Room }
import ./source
import ./statement

// Only print_label can print a label, so its claims cover them all.
claim never uses Stdout except [print_label, print_heading, cli.read, cli.report]

// Marks the allergens in a supplier's ingredient statement, and wraps it for a scale's label.
data Options {
  files: List<cli.File>,    // one statement in each, or else standard input
  allergens: cli.File,      // the store's table of phrases and exceptions
  width: label.Count = 40,  // how many columns the label has
  lines: label.Count?,      // how many lines the label holds
}

Options is cli.Cli {
  files as "STATEMENT",
  allergens as "-a --allergens TABLE",
  width as "-w --width",
  lines as "-l --lines"
}

// A run exits with the code of its worst outcome, and these go from best to worst.
table Outcome  | exit_code: u8 {
  ready        | 0
  disagrees    | 1
  needs_review | 3
  failed       | 2
}

fn complain(message: Str) { Log.line("{system.unquoted_line(message)}") }

fn read_table(file: cli.File) -> Table? {
  text = io.read_text(file.path()) catch e {
    complain("deli-label: {e}")
    return none
  }

  allergens.parse(text) catch mistake {
    complain("deli-label: {file.text()}: {mistake.message()}")
    return none
  }
}

fn process(file: cli.File?, listed: Table, room: Room) -> Outcome {
  claim if result is :ready | :disagrees {
    any print_label(_, _, _, _) returned outcome { outcome == result }
  } else {
    Console.print never called
  }

  name = file?.text() else "stdin"
  bytes = io.reader_or_stdin(file?.path()).read_all() catch e {
    complain("deli-label: {e}")
    return :failed
  }

  print_label(name, bytes, listed, room) catch reason {
    complain("{name}: needs review: {reason.message()}")
    :needs_review
  }
}

fn print_label(name: Str, bytes: [u8], listed: Table, room: Room) -> Outcome {
  // A statement that goes for review gets no label, not even a part of one.
  claim if fails { Console.print never called }

  // What's printed is just the lines that were laid out, and they spell out the statement.
  claim if succeeds {
    bytes.utf8() is some(text)
      and brackets.is_balanced_text(text)
      and label.lay_out(statement.parse(bytes, listed), room) returns blocks
      and io.printed() == label.printed(blocks)
      and statement.spell_out(label.tokens_on(blocks), source.characters(text))
  }

  // Each disagreement is reported, and a label that has one is never called ready.
  claim if succeeds {
    any report(_, all) returned _ {
      all == emphasis.disagreements(statement.parse(bytes, listed))
    }
  }

  claim if succeeds {
    if emphasis.disagreements(statement.parse(bytes, listed)).is_empty() {
      result is :ready
    } else {
      result is :disagrees
    }
  }

  paragraphs = statement.parse(bytes, listed)
  disagreements = emphasis.disagreements(paragraphs)
  report(name, disagreements)
  Console.print(label.text(paragraphs, room).trim_suffix("\n"))
  if disagreements.is_empty() { :ready } else { :disagrees }
}

fn report(name: Str, disagreements: [Disagreement]) {
  claim Log.line.calls.size == disagreements.size

  for found in disagreements { complain("{name}:{found.position}: {found.message()}") }
}

fn print_heading(file: cli.File, is_first: Bool) {
  if not is_first { Console.print("") }
  Console.print("==> {printf.replace_control_chars(file.text())} <==")
}

fn main() -> u8 {
  claim if result == 0 {
    every process(_, _, _) returned outcome { outcome is :ready }
  }

  options = cli.read<Options>("deli-label") catch e { return cli.report(e) }
  listed = read_table(options.allergens) else return Outcome.failed.exit_code
  room = Room { width: options.width, lines: options.lines }
  if options.files.is_empty() { return process(none, listed, room).exit_code }

  var worst = Outcome.ready
  for at, file in options.files {
    if options.files.size > 1 { print_heading(file, at == 0) }
    outcome = process(file, listed, room)
    if Int(outcome) > Int(worst) { worst = outcome }
  }

  worst.exit_code
}
