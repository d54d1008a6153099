// The command: reads the table and a statement, and prints the label.
import cli
import io
import system
import ./allergens { Table }
import ./emphasis
import ./label { Room }
import ./statement

// Marks the allergens in a supplier's ingredient statement, and wraps it for a scale's label.
data Options {
  file: cli.File?,          // the statement, or else standard input
  allergens: cli.File,      // the store's table of phrases and exceptions
  width: label.Count = 40,  // how many columns the label has
  lines: label.Count?,      // how many lines the label holds
}

Options is cli.Cli {
  file as "STATEMENT",
  allergens as "-a --allergens TABLE",
  width as "-w --width",
  lines as "-l --lines"
}

table Outcome  | exit_code: u8 {
  ready        | 0
  disagrees    | 1
  needs_review | 3
  failed       | 2
}

fn complain(message: Str) { Log.line("{system.unquoted_line(message)}") }

fn read_table(file: cli.File) -> Table? {
  text = io.read_text(file.path()) catch e {
    complain("deli-label: {e}")
    return none
  }

  allergens.parse(text) catch mistake {
    complain("deli-label: {file.text()}: {mistake.message()}")
    return none
  }
}

fn process(file: cli.File?, listed: Table, room: Room) -> Outcome {
  name = file?.text() else "stdin"
  bytes = io.reader_or_stdin(file?.path()).read_all() catch e {
    complain("deli-label: {e}")
    return :failed
  }

  print_label(name, bytes, listed, room) catch reason {
    complain("{name}: needs review: {reason.message()}")
    :needs_review
  }
}

fn print_label(name: Str, bytes: [u8], listed: Table, room: Room) -> Outcome {
  // A statement that goes for review gets no label, not even a part of one.
  claim if fails { Console.print never called }

  paragraphs = statement.parse(bytes, listed)
  disagreements = emphasis.disagreements(paragraphs)
  for found in disagreements { complain("{name}:{found.position}: {found.message()}") }
  Console.print(label.text(paragraphs, room).trim_suffix("\n"))
  if disagreements.is_empty() { :ready } else { :disagrees }
}

fn main() -> u8 {
  options = cli.read<Options>("deli-label") catch e { return cli.report(e) }
  listed = read_table(options.allergens) else return Outcome.failed.exit_code
  room = Room { width: options.width, lines: options.lines }
  process(options.file, listed, room).exit_code
}
