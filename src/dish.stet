// Joins the parts of a dish into the wording of one label.
import ./allergens { Table }
import ./contents { comma }
import ./matching { Judged }
import ./recipe { Grams }
import ./review { Review }
import ./sections { Role }
import ./statement { Paragraph }
import ./tokens

const open_bracket: List<Judged> = matching.unmarked(" (")
const close_bracket: List<Judged> = matching.unmarked(")")
const full_stop: List<Judged> = matching.unmarked(".")
const contains_heading: List<Judged> = matching.unmarked("Contains:")

// A supplier's statement, and what the part's brackets hold of it.
pub type Goods { pub readonly paragraphs: List<Paragraph>, pub readonly bracketed: List<Judged> }

pub fn Goods.new(take paragraphs: List<Paragraph>, listed: Table) -> Goods {
  bracketed = contents.of(paragraphs, listed)
  Goods { paragraphs, bracketed }
}

pub data Part { grams: Grams, name: Paragraph, goods: Goods? }

pub fn parse_name(text: Str, listed: Table) -> Paragraph {
  // A name is on one line, so only a warning can divide it.
  [name] = statement.parse(text, listed) else fail Review.warning_in_name
  name
}

// The parts, then any "Contains:" line, then each warning.
pub fn wording(parts: [Part], listed: Table) -> List<Paragraph> {
  ordered = heaviest_first(parts)
  var paragraphs: List<Paragraph> = [Paragraph { role: :ingredients, words: list_parts(ordered) }]
  names = allergen_names(parts, listed)
  if not names.is_empty() {
    paragraphs.push(Paragraph { role: :ingredients, words: list_allergens(names, listed) })
  }

  paragraphs + without_repeats(ordered.flat_map(part => part.paragraphs(:warning)))
}

fn heaviest_first(parts: [Part]) -> List<Part> {
  var ordered = copy parts
  ordered.sort_by_int(part => -part.grams)
  ordered
}

fn Part.paragraphs(self, role: Role) -> List<Paragraph> {
  goods = @goods else return []
  goods.paragraphs.filter(paragraph => paragraph.role == role)
}

fn Part.words(self) -> List<Judged> {
  goods = @goods else return @name.words
  @name.words + open_bracket + goods.bracketed + close_bracket
}

fn list_parts(parts: [Part]) -> List<Judged> { as_sentence(parts.map(part => part.words())) }

// In the table's order and spelling.
fn allergen_names(parts: [Part], listed: Table) -> List<Text> {
  found = parts
    .flat_map(part => [part.name] + part.paragraphs(:ingredients))
    .flat_map(paragraph => matching.allergens_among(paragraph.words, listed))
  keys = Set.of(found.map(name => allergens.caseless(name)))
  var names = List<Text>()
  for key, name in listed.names {
    if keys.has(key) { names.push(name) }
  }

  names
}

fn list_allergens(names: [Text], listed: Table) -> List<Judged> {
  contains_heading + as_sentence(names.map(name => matching.judge(tokens.of_text(name), listed)))
}

// Puts a space before each item, commas between them and a full stop after.
fn as_sentence(items: [List<Judged>]) -> List<Judged> {
  var words = List<Judged>()
  for at, item in items {
    if at > 0 { words.extend(comma) }
    words.push(item[0].with_gap(:space))
    words.extend(item[1..])
  }

  words + full_stop
}

fn without_repeats(warnings: [Paragraph]) -> List<Paragraph> {
  var kept = List<Paragraph>(), seen = Set<List<Text>>()
  for warning in warnings {
    if seen.add(gist(warning.words)) { kept.push(warning) }
  }

  kept
}

// A warning without its capitals, emphasis, spacing and final full stop. Its words stay apart,
// since "pea nuts" aren't "peanuts".
fn gist(warning: [Judged]) -> List<Text> {
  size = if warning.last()?.token.key == "." { warning.size - 1 } else { warning.size }
  warning[..size].map(word => allergens.caseless(word.token.text))
}
