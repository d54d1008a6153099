// Makes up recipes and their statements, along with what their labels have to say under the sample
// table. It shares no code with the program.
import ./suppliers { Draft }

const allergens_in_order: List<Text> = ["milk", "wheat", "soy", "peanut", "nut", "egg"]

// In `expected`, each allergen word is between tildes.
pub table Name | written: Str   | expected: Str    | allergens: Str {
  ham          | "HAM"          | "HAM"            | ""
  cocoa        | "Hot cocoa"    | "Hot cocoa"      | ""
  butter       | "Butter"       | "~Butter~"       | "milk"
  dip          | "Dip (almond)" | "Dip (~almond~)" | "nut"
}

// A sentence that's left out of the label has nothing expected.
pub table Sentence | written: Str                        | expected: Str                       | allergens: Str | reports: Int {
  pork             | "Pork, cure (salt [sea])."          | "Pork, cure (salt [sea])."          | ""             | 0
  cocoa            | "Oil,\ncocoa"                       | "Oil, cocoa"                        | ""             | 0
  butter           | "Butter, salt"                      | "~Butter~, salt"                    | "milk"         | 1
  sauce            | "Dip: **soy sauce**, cocoa butter!" | "Dip: ~soy~ ~sauce~, cocoa butter!" | "soy wheat"    | 0
  paste            | "Figs, PEANUT BUTTER."              | "Figs, ~PEANUT~ ~BUTTER~."          | "peanut"       | 0
  cream            | "Contains **cream**."               | "Contains ~cream~."                 | "milk"         | 0
  eggs             | "Contains: eggs, and SOY."          | ""                                  | "egg soy"      | 1
  rice             | "Rice, oil\ncontains: EGG"          | "Rice, oil"                         | "egg"          | 0
  wheat            | "Contains WHEAT"                    | ""                                  | "wheat"        | 0
}

// Those of the same group differ only in capitals, emphasis, spacing or a final full stop.
pub table Warning | written: Str                         | expected: Str                   | group: Int {
  nuts            | "May contain NUTS, EGG."             | "May contain ~NUTS~, ~EGG~."    | 1
  bold_nuts       | "may  contain <b>nuts</b>,\n__egg__" | "may contain ~nuts~, ~egg~"     | 1
  fewer           | "May contain NUTS."                  | "May contain ~NUTS~."           | 2
  bracketed       | "(May contain NUTS)."                | "(May contain ~NUTS~)."         | 3
  bakery          | "Made in a bakery with MILK."        | "Made in a bakery with ~MILK~." | 4
}

pub data Step { sentence: Sentence, warning: Warning?, has_blank_line: Bool }
pub type Steps = List<Step> where 1 <= it.size <= 4
pub type Grams = Int where 8 <= it <= 11
pub data Item { grams: Grams, name: Name, has_heading: Bool, steps: Steps? }

pub fn recipe(items: [Item]) -> Text {
  var text = ""
  for at, item in items {
    file = if item.steps is none { "" } else { ": {at}.txt" }
    text.add("{item.grams} {item.name.written}{file}\n")
  }

  text
}

pub fn Item.statement(self) -> Text {
  var text = if @has_heading { "Ingredients: " } else { "" }
  for step in @all_steps() {
    text.add(step.sentence.written)
    if step.warning is some(warning) { text.add("\n\n{warning.written}") }
    text.add(if step.runs_on() { " " } else { "\n\n" })
  }

  text
}

fn Item.all_steps(self) -> List<Step> { @steps else [] }

// The next sentence follows on the same line.
fn Step.runs_on(self) -> Bool {
  last = @warning?.written else @sentence.written
  not @has_blank_line and (last.ends_with(".") or last.ends_with("!"))
}

fn Step.is_divided(self) -> Bool { @warning is not none or not @runs_on() }

fn Item.bracketed(self) -> Text {
  var text = "", is_divided = false
  for step in @all_steps() {
    if step.sentence.expected != "" {
      if text != "" {
        text.add(if is_divided and not text.ends_with(".") { ", " } else { " " })
      }

      text.add(step.sentence.expected)
      is_divided = false
    }

    if step.is_divided() { is_divided = true }
  }

  text.trim_suffix(".")
}

pub fn reports(items: [Item]) -> Int {
  items.sum(item => item.all_steps().sum(step => step.sentence.reports))
}

// Returns none if the recipe goes for review.
pub fn label(items: [Item], width: Int, has_bold: Bool) -> Text? {
  var parts = List<Text>(), found = Set<Text>(), warnings = Map<Int, Text>()
  for grams in reverse 8..=11 {
    for item in items.filter(item => item.grams == grams) {
      if item.steps is not none and item.bracketed() == "" { return none }
      brackets = if item.steps is none { "" } else { " ({item.bracketed()})" }
      parts.push("{item.name.expected}{brackets}")
      found.add(item.name.allergens)
      for step in item.all_steps() {
        for name in step.sentence.allergens.words() { found.add(name) }
        if step.warning is some(warning) {
          _ = warnings.get_or_insert(warning.group, warning.expected)
        }
      }
    }
  }

  var paragraphs: List<Text> = ["{parts.join(", ")}."]
  names = allergens_in_order.filter(name => found.has(name)).map(name => "~{name}~")
  if not names.is_empty() { paragraphs.push("Contains: {names.join(", ")}.") }
  Draft { paragraphs: paragraphs + warnings.values() }.label(width, has_bold)
}
