// The command: reads the table and a statement, and prints the label.
import cli
import io
import system
import ./allergens { Table }
import ./label { Room }
import ./statement

// Marks the allergens in a supplier's ingredient statement, and wraps it for a scale's label.
data Options {
  file: cli.File?,          // the statement, or else standard input
  allergens: cli.File,      // the store's table of phrases and exceptions
  width: label.Count = 40,  // how many columns the label has
  lines: label.Count?,      // how many lines the label holds
}

Options is cli.Cli {
  file as "STATEMENT",
  allergens as "-a --allergens TABLE",
  width as "-w --width",
  lines as "-l --lines"
}

table Outcome  | exit_code: u8 {
  ready        | 0
  needs_review | 3
  failed       | 2
}

fn complain(message: Str) { Log.line("{system.unquoted_line(message)}") }

fn read_table(file: cli.File) -> Table? {
  text = io.read_text(file.path()) catch e {
    complain("deli-label: {e}")
    return none
  }

  allergens.parse(text) catch mistake {
    complain("deli-label: {file.text()}: {mistake.message()}")
    return none
  }
}

fn print_label(file: cli.File?, listed: Table, room: Room) -> Outcome {
  name = file?.text() else "stdin"
  bytes = io.reader_or_stdin(file?.path()).read_all() catch e {
    complain("deli-label: {e}")
    return :failed
  }

  text = label.text(statement.parse(bytes, listed), room) catch reason {
    complain("{name}: needs review: {reason.message()}")
    return :needs_review
  }

  Console.print(text.trim_suffix("\n"))
  :ready
}

fn main() -> u8 {
  options = cli.read<Options>("deli-label") catch e { return cli.report(e) }
  listed = read_table(options.allergens) else return Outcome.failed.exit_code
  room = Room { width: options.width, lines: options.lines }
  print_label(options.file, listed, room).exit_code
}
