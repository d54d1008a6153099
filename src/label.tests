import tasks
import ./emphasis
import ./samples { sample_table }

fn label_for(wording: Str, width: Count, lines: Count? = none) -> Text {
  text(statement.parse(wording, sample_table()), Format { width, lines })
}

test "marks take no room, and are closed on each line" {
  expect label_for("Milk, peanut butter", 19) == "<b>Milk</b>, <b>peanut butter</b>\n"
  expect label_for("Milk, peanut butter", 18) == "<b>Milk</b>, <b>peanut</b>\n<b>butter</b>\n"
}

test "a warning keeps its own line even if the label is then too small" {
  expect label_for("Oil. May contain egg", 40, 2) == "Oil.\nMay contain <b>egg</b>\n"
  expect label_for("Oil. May contain egg", 40, 1) fails :too_long(2, 1)
}

table Food      | written: Str    | expected: Str {
  salt          | "Salt"          | "Salt"
  milk          | "MILK 2,5%"     | "<b>MILK</b> 2,5%"
  cocoa         | "cocoa"         | "cocoa"
  butter        | "Butter"        | "<b>Butter</b>"
  cocoa_butter  | "cocoa BUTTER"  | "cocoa BUTTER"
  peanut_butter | "peanut butter" | "<b>peanut butter</b>"
  puree         | "almond purée"  | "<b>almond</b> purée"
}

type Ingredient { food: Food, parts: List<Food> }
type Width = Int where 10 <= it <= 40

fn Ingredient.spelled(self, spell: fn(Food) -> Text) -> Text {
  if @parts.is_empty() { spell(@food) } else { "{spell(@food)} ({@parts.map(spell).join(", ")})" }
}

// Leaves what doesn't depend on where the lines break.
fn unwrapped(label: Str) -> Text { label.replace("\n", " ").replace("</b> <b>", " ") }

test "the printed label has every ingredient and allergen, and fits" (
  first: Ingredient,
  others: List<Ingredient>,
  trace_of: Food,
  width: Width,
) {
  ingredients = [first] + others
  written = ingredients.map(item => item.spelled(food => food.written)).join(", ")
  expected = ingredients.map(item => item.spelled(food => food.expected)).join(", ")
  wording = "{written}. May contain {trace_of.written}"
  label = label_for(wording, width)
  expect unwrapped(label) == "{expected}. May contain {trace_of.expected} "
  expect label.contains(".\nMay")
  for line in label.lines() {
    expect line.replace("<b>", "").replace("</b>", "").char_count() <= width
  }

  lines = label.count("\n")
  expect label_for(wording, width, lines) == label
  expect label_for(wording, width, lines - 1) fails :too_long(_, _)
}

// Changes bytes of a valid statement, or truncates it.
test "damaged input doesn't crash or hang the program" (changes: List<(u16, u8?)>) {
  var input = copy "Ingredients: <b>egg</b> (2,5% [e.g. **nut**-oil]), MILK*.\n\n(May contain: soy.) Made in a plant".bytes
  for (position, new_byte) in changes {
    index = Int(position) % input.size
    if new_byte is some(byte) { input[index] = byte } else { input.truncate(index + 1) }
  }

  tasks.isolated(limits: tasks.Limits { cpu: :total(1s), memory: 1 << 28 }, () => {
    paragraphs = statement.parse(input, sample_table()) catch _ { return }
    _ = emphasis.disagreements(paragraphs)
    _ = text(paragraphs, Format { width: 20, lines: none }) catch _ { return }
  })
}
