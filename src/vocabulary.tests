// The claims about warnings take these lists as given, so the wordings are written out again here.
fn opens(text: Str) -> Bool { opens_warning(tokens.of_text(text)) }

test "each wording opens a warning, whatever its capitals and hyphens" {
  wording = each(
    "may contain",
    "may also contain",
    "may still contain",
    "may contains",
    "might contain",
    "can contain",
    "could contain",
    "may include",
    "contains traces",
    "traces of",
    "traces:",
    "not suitable for",
  )
  expect opens("{each(wording, wording.upper_ascii(), wording.replace(" ", "-"))} nuts")
}

test "saying where a food was made opens a warning" {
  verbs = "made produced manufactured processed prepared packed packaged baked sliced"
  places = "facility facilities factory plant bakery kitchen site premises environment area"
  preposition = each("in", "on", "at")
  for verb in verbs.words() {
    for place in "{places} equipment line lines".words() {
      expect opens("{verb} {preposition} our {place} with nuts")
    }
  }

  expect opens("made in a shared nut-handling factory")
}

test "other wording opens none" {
  expect not opens(
    each(
      "",
      "may",
      "mayonnaise",
      "contains milk",
      "packed in plant-based oil",
      "made of plant",
      "baked in a hot stone bread oven kitchen",
    )
  )
}
