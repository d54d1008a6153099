// The command: reads the table and the statements, and prints their labels.
import cli
import io
import printf
import ./allergens { Table }
import ./brackets
import ./dish
import ./emphasis
import ./gathering { Gathered }
import ./label { Format }
import ./recipe
import ./reports { Outcome, Reported, complain, report, send_for_review, worse }
import ./source
import ./statement

// Only print_label and print_dish can print a label, so their claims cover them all.
claim never uses Stdout except [print_label, print_dish, print_heading, cli.read, cli.report]

// Marks the allergens in a supplier's ingredient statement, and wraps it for a scale's label.
data Options {
  files: List<cli.File>,  // one statement in each, or else standard input
  allergens: cli.File,  // the store's table of phrases and exceptions
  width: label.Count = 40,  // how many columns the label has
  lines: label.Count?,  // how many lines the label holds
  goods_folder: cli.File?,  // read recipes instead, whose parts' statements are in this folder
  capitals: Bool,  // emphasize allergens by capitals and not marks, for a scale that has no bold
}

Options is cli.Cli {
  files as "STATEMENT",
  allergens as "-a --allergens TABLE",
  width as "-w --width",
  lines as "-l --lines",
  goods_folder as "--goods FOLDER"
}

fn read_table(file: cli.File) -> Table? {
  text = io.read_text(file.path()) catch e {
    complain("deli-label: {e}")
    return none
  }

  allergens.parse(text) catch mistake {
    complain("deli-label: {file.text()}: {mistake.message()}")
    return none
  }
}

fn process(file: cli.File?, goods_folder: cli.File?, listed: Table, format: Format) -> Outcome {
  claim if result is :ready | :disagrees {
    if goods_folder is none {
      any print_label(_, _, _, _) returned outcome { outcome == result }
    } else {
      any process_recipe(_, _, _, _, _) returned outcome { outcome == result }
    }
  } else {
    Console.print never called
  }

  name = file?.text() else "stdin"
  bytes = io.reader_or_stdin(file?.path()).read_all() catch e {
    complain("deli-label: {e}")
    return :failed
  }

  if goods_folder is some(folder) { return process_recipe(name, bytes, folder, listed, format) }
  print_label(name, bytes, listed, format) catch reason { send_for_review(name, reason.message()) }
}

fn print_label(name: Str, bytes: [u8], listed: Table, format: Format) -> Outcome {
  // A statement that goes for review gets no label, not even a part of one.
  claim if fails { Console.print never called }

  // What's printed is just the lines that were laid out, and they spell out the statement. With
  // capitals, lay_out's claims say how those words change case.
  claim if succeeds {
    bytes.utf8() is some(text)
      and brackets.is_balanced_text(text)
      and label.lay_out(statement.parse(bytes, listed), format) returns blocks
      and io.printed() == label.printed(blocks, format.style)
      and statement.spell_out(
        statement.tokens_of(statement.parse(bytes, listed)),
        source.characters(text),
      )
      and (format.style is :capitals
        or statement.spell_out(label.tokens_on(blocks), source.characters(text)))
  }

  // Each disagreement is reported, and a label that has one is never called ready.
  claim if succeeds {
    any report(_, all) returned _ {
      all == emphasis.disagreements(statement.parse(bytes, listed))
    }
  }

  claim if succeeds {
    if emphasis.disagreements(statement.parse(bytes, listed)).is_empty() {
      result is :ready
    } else {
      result is :disagrees
    }
  }

  Reported { paragraphs, outcome } = reports.parse_and_report(name, bytes, listed)
  Console.print(label.text(paragraphs, format).trim_suffix("\n"))
  outcome
}

fn process_recipe(
  name: Str,
  bytes: [u8],
  folder: cli.File,
  listed: Table,
  format: Format,
) -> Outcome {
  // A label is printed only when each of the recipe's lines has given its part.
  claim before print_dish(parts, _, _) {
    gathering.are_parts_of(parts, recipe.lines(bytes), listed)
  }

  claim if result is :ready | :disagrees {
    print_dish returned _
  } else {
    Console.print never called
  }

  claim if result is :ready {
    every gathering.load(_, _, _, _) returned loaded { loaded.outcome is :ready }
  }

  Gathered { parts, outcome } = gathering.gather(name, bytes, folder, listed)
  if outcome is :needs_review | :failed { return outcome }
  print_dish(parts, listed, format) catch reason {
    return send_for_review(name, reason.message_for_dish())
  }

  outcome
}

fn print_dish(parts: [dish.Part], listed: Table, format: Format) {
  claim if fails { Console.print never called }
  claim if succeeds {
    label.lay_out(dish.wording(parts, listed), format) returns blocks
      and io.printed() == label.printed(blocks, format.style)
  }

  Console.print(label.text(dish.wording(parts, listed), format).trim_suffix("\n"))
}

fn print_heading(file: cli.File, is_first: Bool) {
  if not is_first { Console.print("") }
  Console.print("==> {printf.replace_control_chars(file.text())} <==")
}

fn main() -> u8 {
  claim if result == 0 {
    every process(_, _, _, _) returned outcome { outcome is :ready }
  }

  options = cli.read<Options>("deli-label") catch e { return cli.report(e) }
  listed = read_table(options.allergens) else return Outcome.failed.exit_code
  style: label.Style = if options.capitals { :capitals } else { :marks }
  format = Format { width: options.width, lines: options.lines, style }
  if options.files.is_empty() {
    return process(none, options.goods_folder, listed, format).exit_code
  }

  var worst = Outcome.ready
  for at, file in options.files {
    if options.files.size > 1 { print_heading(file, at == 0) }
    worst = worse(worst, process(file, options.goods_folder, listed, format))
  }

  worst.exit_code
}
