// Gathers a dish's parts, from its recipe and the statements in the goods folder.
import cli
import io
import system
import ./allergens { Table }
import ./dish { Part, SuppliedStatement }
import ./emphasis
import ./recipe { Entry }
import ./reports { Outcome, Reported, complain, report, send_for_review, worse }

// Parts may be missing, unless the outcome is one that gets a label.
pub data Gathered { parts: List<Part>, outcome: Outcome }

// Each of the recipe's lines has given its part.
pub spec fn are_parts_of(parts: [Part], lines: [recipe.Line], listed: Table) -> Bool {
  parts.size == lines.size
    and every at, line in lines { is_part_for(parts[at], line.entry, listed) }
}

spec fn is_part_for(part: Part, line: Entry?, listed: Table) -> Bool {
  line is some(entry)
    and part.grams == entry.grams
    and dish.parse_name(entry.name, listed) returns name
    and part.name == name
    and (part.supplied is none) == (entry.file is none)
}

pub fn gather(name: Str, bytes: [u8], folder: cli.File, listed: Table) -> Gathered {
  claim if result.outcome is :ready | :disagrees {
    are_parts_of(result.parts, recipe.lines(bytes), listed)
  }

  lines = recipe.lines(bytes)
  if lines.is_empty() {
    complain("deli-label: {name}: the recipe has no parts")
    return Gathered { parts: [], outcome: :failed }
  }

  // This carries on past a bad part, so that one run tells of them all.
  var parts = List<Part>(), worst = Outcome.ready
  for at, line in lines {
    // Until a line fails, each has given its part.
    invariant if worst is :ready | :disagrees {
      parts.size == at
        and every done in 0..at { is_part_for(parts[done], lines[done].entry, listed) }
    }

    outcome = add_part(edit parts, "{name}: line {line.number}", line.entry, folder, listed)
    worst = worse(worst, outcome)
  }

  Gathered { parts, outcome: worst }
}

fn add_part(
  edit parts: List<Part>,
  place: Str,
  line: Entry?,
  folder: cli.File,
  listed: Table,
) -> Outcome {
  claim if result is :ready | :disagrees {
    parts.last() is some(part) and parts == old parts + [part] and is_part_for(part, line, listed)
  }

  entry = line else {
    complain(
      "deli-label: {place}: expected \"GRAMS NAME\" or \"GRAMS NAME: FILE\", where a weight is 1 or more whole grams with no unit"
    )
    return :failed
  }

  Loaded { supplied, outcome } = load(place, entry.file, folder, listed)
  name = dish.parse_name(entry.name, listed) catch reason {
    return worse(outcome, send_for_review("{place}: the name \"{entry.name}\"", reason.message()))
  }

  parts.push(Part { grams: entry.grams, name, supplied })
  outcome
}

pub data Loaded { supplied: SuppliedStatement? = none, outcome: Outcome }

// Loads a part's statement, if it names one.
pub fn load(place: Str, named: Text?, folder: cli.File, listed: Table) -> Loaded {
  claim if result.outcome is :ready | :disagrees { (result.supplied is none) == (named is none) }

  // Each disagreement is reported, and a part that has one is never called ready.
  claim if result.supplied is some(supplied) {
    (any report(_, all) returned _ { all == emphasis.disagreements(supplied.paragraphs) })
      and (result.outcome is :ready) == emphasis.disagreements(supplied.paragraphs).is_empty()
  }

  file = named else return Loaded { outcome: :ready }
  name = path_to_show(folder, file)
  bytes = read_inside(folder, file) catch unread {
    complain("deli-label: {place}: {name}: {unread.reason}")
    return Loaded { outcome: :failed }
  }

  {
    Reported { paragraphs, outcome } = reports.parse_and_report(name, bytes, listed)
    Loaded { supplied: SuppliedStatement(paragraphs, listed), outcome }
  } catch reason {
    Loaded { outcome: send_for_review("{place}: {name}", reason.message()) }
  }
}

fn path_to_show(folder: cli.File, file: Str) -> Text {
  if file.starts_with("/") { file } else { "{folder.text().trim_suffix("/")}/{file}" }
}

data Unreadable { reason: Text }

fn read_inside(folder: cli.File, file: Str) -> List<u8> {
  io.read(folder.path().resolve_inside(file)) catch e {
    reason = match e {
      system.OutsideError(_) => "it isn't a path inside the folder"
      io.Error(error) => "{error.reason}"
    }

    fail Unreadable { reason }
  }
}
