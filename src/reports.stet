// Tells the user what's wrong, on standard error, and says what that means for the exit code.
import system
import ./allergens { Table }
import ./emphasis { Disagreement }
import ./statement { Paragraph }

// A run exits with the code of its worst outcome, and these go from best to worst.
pub table Outcome | exit_code: u8 {
  ready           | 0
  disagrees       | 1
  needs_review    | 3
  failed          | 2
}

pub fn worse(a: Outcome, b: Outcome) -> Outcome {
  if Int(b) > Int(a) { b } else { a }
}

pub fn complain(message: Str) { Log.line("{system.unquoted_line(message)}") }

pub fn send_for_review(name: Str, reason: Str) -> Outcome {
  complain("{name}: needs review: {reason}")
  :needs_review
}

// A statement whose disagreements with the table have been reported.
pub data Reported { paragraphs: List<Paragraph>, outcome: Outcome }

pub fn parse_and_report(name: Str, bytes: [u8], listed: Table) -> Reported {
  claim if succeeds { result.paragraphs == statement.parse(bytes, listed) }
  claim if succeeds {
    if emphasis.disagreements(result.paragraphs).is_empty() {
      result.outcome is :ready
    } else {
      result.outcome is :disagrees
    }
  }

  paragraphs = statement.parse(bytes, listed)
  disagreements = emphasis.disagreements(paragraphs)
  report(name, disagreements)
  Reported { paragraphs, outcome: if disagreements.is_empty() { :ready } else { :disagrees } }
}

pub fn report(name: Str, disagreements: [Disagreement]) {
  claim Log.line.calls.size == disagreements.size

  for found in disagreements { complain("{name}:{found.position}: {found.message()}") }
}
