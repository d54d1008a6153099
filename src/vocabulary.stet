// The English that statements use around the names of their ingredients.
import ./tokens { Token }

const max_tokens_before_contain = 4

const warning_openers: List<Text> = [
  "may contains",
  "contains traces",
  "contains a trace",
  "contains trace amounts",
  "may have traces",
  "traces of",
  "traces :",
  "not suitable for",
  "unsuitable for",
]

// These point to a warning, but not to where it starts, as in "nuts may be present".
const warning_hints: List<Text> = [
  "may be present",
  "may also be present",
  "may also contains",
  "traces",
  "trace of",
  "trace amount",
  "trace amounts",
  "trace levels",
  "trace quantities",
  "contamination",
  "cross contact",
  "cannot guarantee",
  "handles",
  "handled",
  "processes",
  "facility",
  "facilities",
  "factory",
  "premises",
  "equipment",
]

// These make up warnings such as "packed in a bakery that handles nuts".
const making_verbs: List<Text> = [
  "made", "produced", "manufactured", "processed", "prepared", "packed", "packaged", "baked",
  "sliced",
]

const workplaces: List<Text> = [
  "facility", "facilities", "factory", "plant", "bakery", "kitchen", "site", "premises",
  "environment", "area", "equipment", "line", "lines",
]

const max_words_before_workplace = 4

// These belong to a warning if they come just before it, as in "Allergy advice: this product".
const lead_ins: List<Text> = [
  "allergy", "allergen", "allergens", "advice", "information", "statement", "warning", "caution",
  "please", "note", "this", "these", "our", "product", "products", "it", "is", "are", "was", "has",
  "been", "also", "and", "but", "possible",
]

// These introduce a list, so a colon after one doesn't begin anything new.
const list_openers: List<Text> = [
  "contain", "include", "of", "traces", "following", "handles", "handling", "processes", "uses",
  "with", "including",
]

const other_boilerplate: List<Text> = [
  "ingredient", "ingredients", "contains", "may", "might", "can", "could", "still", "not",
  "suitable", "for", "in", "on", "a", "an", "the", "same", "shared", "that", "which", "where", "or",
]

// A sentence can't end with one of these.
const leading_words: List<Text> = [
  "and", "or", "but", "also", "an", "the", "our", "other", "same", "shared", "that", "which",
  "where", "of", "with", "in", "on", "at", "for", "to", "from", "as", "is", "are", "may", "might",
  "could", "not", "contain", "contains", "containing", "include", "including", "following",
  "handles", "handling", "processes", "uses",
]

// A list of ingredients can't begin with one of these, unless it has a capital, as in "With ham".
const carrying_words: List<Text> = [
  "and", "or", "but", "also", "that", "which", "where", "of", "with", "in", "on", "at", "for", "to",
  "from", "as", "is", "are", "contain", "containing", "include", "including", "handles", "handling",
  "processes", "uses", "traces", "products", "allergens", "allergy", "allergies", "sufferers",
  "facility", "facilities", "factory", "premises", "environment", "equipment",
]

// What has to follow an abbreviation's stop to leave no doubt that its sentence goes on.
type Continuation = anything | number | small_letter | never_sure

// The stop after one of these abbreviations doesn't end its sentence.
table continuation_of(key: Str) -> Continuation? {
  "eg" or "ie" or "incl" or "approx" => :anything
  "min" or "max"                     => :number
  "inc"                              => :small_letter
  "g"                                => :never_sure
  else                               => none
}

// The stop after one of these may or may not end its sentence.
const doubtful_abbreviations: List<Text> = [
  "etc", "esp", "viz", "ex", "excl", "no", "vit", "veg", "st", "dr", "mr", "mrs", "co", "corp",
  "ltd", "pty", "bros", "mfg",
]

pub fn opens_warning(run: [Token]) -> Bool {
  says_may_contain(run)
    or names_workplace(run)
    or warning_openers.any(opener => starts_with(run, opener))
}

// "May have" and the like open a warning only at the start of a sentence.
pub fn says_may_have(run: [Token]) -> Bool {
  if not (run.first() is some(first) and first.key is "may" | "might") { return false }
  next = run[1..].first_where(token => token.kind is :word | :number or token.is_stop())
  next?.key is some("also" | "have" | "be" | "come")
}

pub fn hints_at_warning(run: [Token]) -> Bool {
  warning_hints.any(hint => starts_with(run, hint))
    or (run is [first, second, ..] and first.key == "handling" and workplaces.has(second.key))
}

pub fn is_lead_in(token: Token) -> Bool { lead_ins.has(token.key) }

// A sentence still begins with the word that follows any number of these.
pub fn is_lead_in_or_sign(token: Token) -> Bool {
  is_lead_in(token) or token.kind is not :word | :number
}

pub fn opens_list(token: Token) -> Bool { list_openers.has(token.key) }

// Whatever comes next belongs with this token. That's so of "a", but not of the A in "vitamin A".
pub fn leads_on(token: Token) -> Bool {
  token.kind is :open(_)
    or token.key is "," | ";" | ":" | "&" | "/"
    or token.text == "a"
    or leading_words.has(token.key)
}

// A warning such as "may have come into contact with nuts" can't end between these two tokens.
pub fn continues_may_have(last: Token, next: Token) -> Bool {
  last.key is "have" | "be" | "been" | "come" | "into"
    or (last.key is "contact" | "contaminated" | "exposed" and carries_on(next))
}

// This token belongs with whatever came before it.
pub fn carries_on(token: Token) -> Bool {
  token.kind is :open(_) | :close(_)
    or token.key is "," | ";" | ":" | "&" | "/" | "." | "!" | "%"
    or (carrying_words.has(token.key) and not is_capitalized(token))
}

fn is_capitalized(token: Token) -> Bool { token.text.bytes is ['A'..='Z', 'a'..='z', ..] }

pub fn is_heading(token: Token) -> Bool { token.key is "ingredient" | "ingredients" }

pub fn is_abbreviation(token: Token) -> Bool { continuation_of(token.key) is not none }

// Whether a stop between these two tokens can only be an abbreviation's, as in "max. 1%".
pub fn continues_abbreviation(word: Token, next: Token) -> Bool {
  continuation = continuation_of(word.key) else return false
  match continuation {
    :anything => true
    :number => next.kind is :number
    :small_letter => next.has_small_initial()
    :never_sure => false
  }
}

pub fn may_be_abbreviation(token: Token) -> Bool { doubtful_abbreviations.has(token.key) }

// Returns true for a word that could be part of a food's name.
pub fn may_name_food(token: Token) -> Bool {
  token.kind is :word
    and not is_lead_in(token)
    and not opens_list(token)
    and not making_verbs.has(token.key)
    and not workplaces.has(token.key)
    and not other_boilerplate.has(token.key)
}

fn starts_with(run: [Token], phrase: Str) -> Bool {
  var at = 0
  for word in phrase.words() {
    if at > 0 and run.get(at) is some(hyphen) and hyphen.key == "-" { at += 1 }
    token = run.get(at) else return false
    if token.key != word { return false }
    at += 1
  }

  true
}

// Other words may come between the two, as in "might also contain" or "may, however, include".
fn says_may_contain(run: [Token]) -> Bool {
  if not (run.first() is some(first) and is_modal(first)) { return false }
  for at in 1..min(run.size, max_tokens_before_contain + 2) {
    token = run[at]
    if token.key is "contain" | "include" { return true }

    // The first word was a noun in "a can may contain", but not in "may or may not contain".
    if is_modal(token) and run[at - 1].key != "or" { break }
    if token.kind is not :word and token.key is not "," | "-" | "(" | ")" { break }
  }

  false
}

fn is_modal(token: Token) -> Bool { token.key is "may" | "might" | "can" | "could" }

// If these tokens start with words like "made in" or "made and packed in", returns the rest.
fn after_made_in(run: [Token]) -> [Token]? {
  if not making_verbs.has((try run.first()).key) { return none }
  has_two_verbs =
    run is [_, joint, verb, ..] and joint.key is "and" | "&" and making_verbs.has(verb.key)
  at = if has_two_verbs { 3 } else { 1 }
  if (try run.get(at)).key is "in" | "on" | "at" { run[at + 1..] } else { none }
}

fn names_workplace(run: [Token]) -> Bool {
  rest = after_made_in(run) else return false
  var words = 0
  for at, token in rest {
    // Tuna that's "packed in plant oil" has no warning.
    is_food = token.key == "plant"
      and rest.get(at + 1) is some(next)
      and next.gap is not :blank_line
      and (may_name_food(next) or next.key == "-")
    if workplaces.has(token.key) and not is_food { return true }
    if token.key == "-" { continue }
    if token.kind is not :word or words == max_words_before_workplace { break }
    words += 1
  }

  false
}
