// Divides a statement into sections of ingredients and may-contain warnings.
import ./brackets
import ./review { Review }
import ./sentences
import ./tokens { Token }
import ./vocabulary
import ./warnings

pub type Role = ingredients | warning

// Each section starts a new line on the label.
pub data Section { role: Role, tokens: List<Token> }

// Each section has the role that its place in the statement gives it.
pub spec fn has_right_roles(sections: [Section], run: [Token]) -> Bool {
  every at, section in sections {
    is_right(
      section.role,
      run,
      size_of(sections[..at]),
      size_of(sections[..at]) + section.tokens.size,
    )
  }
}

spec fn size_of(sections: [Section]) -> Int { sections.sum(section => section.tokens.size) }

spec fn is_right(role: Role, run: [Token], start: Int, end: Int) -> Bool {
  0 <= start < end <= run.size and match role {
    :ingredients => warnings.has_no_warning(run, start, end)
    :warning => warnings.begins_as_warning(run, start, end)
      and sentences.is_end(run, end)
      and every at in start + 1..end { not sentences.is_end(run, at) }
  }
}

// A warning in an ingredient's brackets lists nothing, unless it's foods that "may" be there.
pub spec fn has_no_list_in_warning(sections: [Section]) -> Bool {
  every at in 1..sections.size {
    if are_its_brackets(sections[at - 1], sections[at]) {
      every token in sections[at].tokens {
        token.key != ";" and (token.key != "," or begins_with_may(sections[at].tokens))
      }
    }
  }
}

spec fn are_its_brackets(list: Section, warning: Section) -> Bool {
  list.role is :ingredients
    and warning.role is :warning
    and warning.tokens.first()?.kind is some(:open(_))
    and any at, token in list.tokens {
      may_end_ingredient(token)
        and every later in at..list.tokens.size { list.tokens[later].key != "." }
    }
}

spec fn begins_with_may(run: [Token]) -> Bool {
  any at, token in run {
    token.key == "may" and every earlier in 0..at { run[earlier].kind is not :word }
  }
}

// This is true of the A in "vitamin A" and the number in "E220", though neither names a food.
fn may_end_ingredient(token: Token) -> Bool {
  not vocabulary.is_lead_in_or_sign(token) and not vocabulary.is_heading(token)
}

pub fn split(run: [Token]) -> List<Section> {
  claim if succeeds { result.flat_map(section => section.tokens) == run }
  claim if succeeds { brackets.is_balanced(run) }

  // No warning starts among the ingredients, and each runs just to the end of its sentence.
  claim if succeeds { has_right_roles(result, run) }
  claim if succeeds { has_no_list_in_warning(result) }

  depths = brackets.depths(run)
  var sections = List<Section>(), placed = 0, start = 0
  for end in 1..run.size + 1 {
    // The sentence is run[start..end], and run[placed..start] is ingredients with no section yet.
    invariant is_placed(sections, run, placed) and warnings.has_no_warning(run, placed, start)

    if end < run.size and (depths[end] > 0 or not sentences.ends_sentence(run[..end], run[end..])) {
      continue
    }

    if warnings.find(run, depths, start, end) is some(warning_at) {
      // Words before a warning in its sentence could be of either kind, so they get their own line.
      place(edit sections, :ingredients, run, placed, start)
      place(edit sections, :ingredients, run, start, warning_at)
      place(edit sections, :warning, run, warning_at, end)
      placed = end
    } else if run[start].gap is :blank_line {
      place(edit sections, :ingredients, run, placed, start)
      placed = start
    }

    start = end
  }

  place(edit sections, :ingredients, run, placed, run.size)
  check_no_mixed_brackets(sections)
  sections
}

// warnings.find has judged where a warning's brackets stand in their sentence, and this judges what
// they hold. It's a later pass because the ingredient that they follow can be in an earlier
// sentence, and because a nested or unclear warning is reported first, even one that comes after
// them.
fn check_no_mixed_brackets(sections: [Section]) {
  claim if succeeds { has_no_list_in_warning(sections) }

  var follows_ingredient = false
  for at, section in sections {
    invariant if 0 < at < sections.size and are_its_brackets(sections[at - 1], sections[at]) {
      follows_ingredient
    }

    run = section.tokens
    if section.role is :warning {
      if follows_ingredient and warnings.may_share_brackets(run) {
        fail Review.mixed_brackets(run[0].position)
      }

      follows_ingredient = false
    } else if run.last_where(token => token.key == "." or may_end_ingredient(token)) is some(last) {
      follows_ingredient = last.key != "."
    }
  }
}

spec fn is_placed(sections: [Section], run: [Token], end: Int) -> Bool {
  0 <= end <= run.size
    and size_of(sections) == end
    and sections.flat_map(section => section.tokens) == run[..end]
    and has_right_roles(sections, run)
}

fn place(edit sections: List<Section>, role: Role, run: [Token], start: Int, end: Int) {
  proved require is_placed(sections, run, start), start == end or is_right(role, run, start, end)
  claim is_placed(sections, run, end)

  if start < end { sections.push(Section { role, tokens: run[start..end] }) }
}
