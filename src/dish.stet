// Joins the parts of a dish into the wording of one label.
import ./allergens { Table }
import ./contents { comma }
import ./matching { Judged }
import ./recipe { Grams }
import ./review { Review }
import ./statement { Paragraph }
import ./tokens

const open_bracket: List<Judged> = matching.added_wording(" (")
const close_bracket: List<Judged> = matching.added_wording(")")
const full_stop: List<Judged> = matching.added_wording(".")
const contains_heading: List<Judged> = matching.added_wording("Contains:")

// A supplier's statement, and what the part's brackets hold of it.
pub type SuppliedStatement {
  pub readonly paragraphs: List<Paragraph>,
  pub readonly bracketed: List<Judged>,
}

pub fn SuppliedStatement.new(take paragraphs: List<Paragraph>, listed: Table) -> SuppliedStatement {
  claim if succeeds {
    result.paragraphs == old paragraphs and result.bracketed == contents.of(old paragraphs, listed)
  }

  bracketed = contents.of(paragraphs, listed)
  SuppliedStatement { paragraphs, bracketed }
}

pub data Part { grams: Grams, name: Paragraph, supplied: SuppliedStatement? }

pub fn parse_name(text: Str, listed: Table) -> Paragraph {
  claim if succeeds { statement.parse(text, listed) == [result] }

  // A name is on one line, so only a warning can divide it.
  [name] = statement.parse(text, listed) else fail Review.warning_in_name
  name
}

// Each word's text, and whether it's marked.
spec fn shown(words: [Judged]) -> [(Text, Bool)] {
  words.map(word => (word.token.text, word.is_allergen()))
}

spec fn with_commas(items: [List<Judged>]) -> [(Text, Bool)] {
  last = items.last() else return []
  if items.size == 1 {
    shown(last)
  } else {
    with_commas(items[..items.size - 1]) + [(",", false)] + shown(last)
  }
}

spec fn has_allergen(part: Part, listed: Table, name: Text) -> Bool {
  matching.has_allergen(part.name.words, listed, name)
    or (part.supplied is some(supplied)
      and any paragraph in supplied.paragraphs { lists(paragraph, listed, name) })
}

spec fn lists(paragraph: Paragraph, listed: Table, name: Text) -> Bool {
  paragraph.role is :ingredients and matching.has_allergen(paragraph.words, listed, name)
}

spec fn says(paragraphs: [Paragraph], warning: Paragraph) -> Bool {
  any paragraph in paragraphs { gist(paragraph.words) == gist(warning.words) }
}

spec fn gives_warnings(paragraphs: [Paragraph], parts: [Part]) -> Bool {
  (every printed in paragraphs {
    any part in parts { has_warning(part, printed) }
  })
    and every part in parts {
      every warning: Paragraph {
        if has_warning(part, warning) { says(paragraphs, warning) }
      }
    }
}

spec fn has_warning(part: Part, warning: Paragraph) -> Bool {
  warning.role is :warning and part.supplied is some(supplied) and supplied.paragraphs.has(warning)
}

// The parts, then any "Contains:" line, then each warning.
pub fn wording(parts: [Part], listed: Table) -> List<Paragraph> {
  // The first paragraph is just the parts.
  claim result.size > 0
    and shown(result[0].words)
      == with_commas(heaviest_first(parts).map(part => part.words())) + [(".", false)]

  // If there are allergens, the second is just their names.
  spec has_allergens = not allergen_names(parts, listed).is_empty()
  claim if has_allergens {
    result.size > 1 and result[1].words == list_allergens(allergen_names(parts, listed), listed)
  }

  // Each of the others is one part's warning, word for word, and no warning is missing.
  claim gives_warnings(result[if has_allergens { 2 } else { 1 }..], heaviest_first(parts))

  ordered = heaviest_first(parts)
  var paragraphs: List<Paragraph> = [Paragraph { role: :ingredients, words: list_parts(ordered) }]
  names = allergen_names(parts, listed)
  if not names.is_empty() {
    paragraphs.push(Paragraph { role: :ingredients, words: list_allergens(names, listed) })
  }

  paragraphs + warnings(ordered)
}

fn heaviest_first(parts: [Part]) -> List<Part> {
  claim keeps_ties(result, parts, (a, b) => -a.grams < -b.grams)
  claim every later in 0..result.size {
    every earlier in 0..later { result[earlier].grams >= result[later].grams }
  }

  var ordered = copy parts
  ordered.sort_by_int(part => -part.grams)
  ordered
}

fn Part.warnings(self) -> List<Paragraph> {
  supplied = @supplied else return []
  supplied.paragraphs.filter(paragraph => paragraph.role is :warning)
}

fn Part.words(self) -> List<Judged> {
  claim shown(result)
    == if @supplied is some(supplied) {
      shown(@name.words) + [("(", false)] + shown(supplied.bracketed) + [(")", false)]
    } else {
      shown(@name.words)
    }

  supplied = @supplied else return @name.words
  @name.words + open_bracket + supplied.bracketed + close_bracket
}

fn list_parts(parts: [Part]) -> List<Judged> { as_sentence(parts.map(part => part.words())) }

fn Part.allergens(self, listed: Table) -> List<Text> {
  claim every name: Text { result.has(name) == has_allergen(self, listed, name) }
  claim every name in result { listed.names.has(allergens.caseless(name)) }

  var found = matching.allergens_found_in(@name.words, listed)
  supplied = @supplied else return found
  for at, paragraph in supplied.paragraphs {
    invariant every name: Text {
      found.has(name)
        == (matching.has_allergen(@name.words, listed, name)
          or any done in 0..at { lists(supplied.paragraphs[done], listed, name) })
    }

    if paragraph.role is :ingredients {
      found.append(matching.allergens_found_in(paragraph.words, listed))
    }
  }

  found
}

fn allergen_names(parts: [Part], listed: Table) -> List<Text> {
  // No part's allergen is missed.
  claim every part in parts {
    every name: Text {
      if has_allergen(part, listed, name) {
        listed.names.get(allergens.caseless(name)) is some(spelled) and result.has(spelled)
      }
    }
  }

  // None is made up.
  claim every spelled in result {
    any part in parts {
      any name: Text {
        has_allergen(part, listed, name) and listed.names.get(allergens.caseless(name)) == spelled
      }
    }
  }

  found = parts.flat_map(part => part.allergens(listed))
  prove every part in parts {
    every name in part.allergens(listed) { found.has(name) }
  }

  prove every name in found {
    any part in parts { has_allergen(part, listed, name) }
  }

  as_in_table(found, listed)
}

// Each allergen once, in the table's order and spelling.
fn as_in_table(found: [Text], listed: Table) -> List<Text> {
  claim every name in found {
    if listed.names.get(allergens.caseless(name)) is some(spelled) { result.has(spelled) }
  }

  claim every spelled in result {
    any name in found { listed.names.get(allergens.caseless(name)) == spelled }
  }

  keys = Set.of(found.map(name => allergens.caseless(name)))
  var names = List<Text>()
  for key, name in listed.names {
    invariant every done, spelled in listed.names {
      if keys.has(done) and not _rest.has(done) { names.has(spelled) }
    }

    invariant every spelled in names {
      any done in keys { listed.names.get(done) == spelled }
    }

    if keys.has(key) { names.push(name) }
  }

  names
}

fn list_allergens(names: [Text], listed: Table) -> List<Judged> {
  contains_heading + as_sentence(names.map(name => matching.judge(tokens.of_text(name), listed)))
}

// Puts a space before each item, commas between them and a full stop after.
fn as_sentence(items: [List<Judged>]) -> List<Judged> {
  claim shown(result) == with_commas(items) + [(".", false)]

  var words = List<Judged>()
  for at, item in items {
    if at > 0 { words.extend(comma) }
    words.push(item[0].with_gap(:space))
    words.extend(item[1..])
  }

  words + full_stop
}

fn warnings(parts: [Part]) -> List<Paragraph> {
  claim gives_warnings(result, parts)

  without_repeats(parts.flat_map(part => part.warnings()))
}

fn without_repeats(all: [Paragraph]) -> List<Paragraph> {
  claim every kept in result { all.has(kept) }
  claim every warning in all { says(result, warning) }

  var kept = List<Paragraph>(), seen = Set<List<Text>>()
  for warning in all {
    invariant every said in seen {
      any paragraph in kept { gist(paragraph.words) == said }
    }

    if seen.add(gist(warning.words)) { kept.push(warning) }
  }

  kept
}

// A warning without its capitals, emphasis, spacing and final full stop. Its words stay apart,
// since "pea nuts" aren't "peanuts".
fn gist(warning: [Judged]) -> List<Text> {
  size = if warning.last()?.token.key == "." { warning.size - 1 } else { warning.size }
  warning[..size].map(word => allergens.caseless(word.token.text))
}
