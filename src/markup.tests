// Shows what was marked between square brackets.
fn stripped(text: Str) -> Text {
  runs = strip(source.characters(text)).chunks_by(character => character.has_supplier_marks)
  runs
    .map(run => if run[0].has_supplier_marks {
      "[{source.text_of(run)}]"
    } else {
      source.text_of(run)
    })
    .join("")
}

test "tags and paired marks are emphasis" {
  word = each(
    "<b>egg</b>",
    "<STRONG>egg</strong>",
    "<u><i>egg</i></u>",
    "<em>egg</em>",
    "*egg*",
    "**egg**",
    "***egg***",
    "_egg_",
    "__egg__",
  )
  expect stripped("salt, {word}, ({word})") == "salt, [egg], ([egg])"
}

test "emphasis may cover part of a word, or several ingredients" {
  expect stripped("butter**milk**, <b>soy</b>bean") == "butter[milk], [soy]bean"
  expect stripped("**egg, milk.** Salt") == "[egg, milk.] Salt"
  expect stripped("oil</b>, <b>egg, salt") == "oil, [egg, salt]"
}

test "a mark closes only the latest of its own kind" {
  expect stripped("<b><i>egg</i> yolk</b> oil") == "[egg yolk] oil"
  expect stripped("*Organic *egg*") == "*Organic [egg]"
  text = each("_sugar*", "_sugar**", "*sugar; cocoa*", "*Organic * Local")
  expect stripped(text) == text
}

test "footnotes and other signs are wording" {
  text = each(
    "sugar*, cocoa**, oil*. *organic **fair trade",
    "*sugar,*cocoa, **oil,**rice",
    "*sugar, cocoa*",
    "sugar**5%, cocoa**2%",
    "**Fair trade. Icing: sugar**",
    "salt <2%, M&M; half & half; <",
  )
  expect stripped(text) == text
}

test "a footnote's mark may touch a closing mark" {
  expect stripped("**milk***, cocoa**, *egg**") == "[milk]*, cocoa**, [egg]*"
  expect stripped("*salt*** 12.5% (_almond_** (*almond**))")
    == "[salt]** 12.5% ([almond]** ([almond]*))"
  expect stripped("*Organic**Fair trade") == "*Organic**Fair trade"
}

test "a single mark between two letters keeps their words apart" {
  text = each("skimmed_milk_powder", "salt*milk*sugar", "sugar*milk*")
  expect stripped(text) == text
  expect stripped("_skimmed_milk_") == "[skimmed_milk]"
}

test "other markup goes for review" {
  expect stripped(
    each(
      "egg<br>milk",
      "<b class=x>egg</b>",
      "<<b>b>salt",
      "<*b*>salt",
      "cr&egrave;me",
      "cr&#232;me",
    )
  ) fails :unknown_markup(_)
}

test "emphasis may start with a number" {
  expect stripped("preservative (**220**), **2% milk**") == "preservative ([220]), [2% milk]"
}

test "paired marks mean the same as tags, whatever they're around" {
  mark = each("*", "**", "_", "__")
  wording = each("milk", "220", "2% milk", "(milk)", "[E220]", "\"milk\"", "“milk”", "éclair")
  (before, after) = each(("", ""), ("salt*, ", ", oil*"), ("salt,", "."), ("salt (", ")"))
  expect stripped("{before}{mark}{wording}{mark}{after}") == "{before}[{wording}]{after}"
  expect stripped("{before}<b>{wording}</b>{after}") == "{before}[{wording}]{after}"
}

test "footnotes on either side of a bracket or a blank line aren't emphasis" {
  text = each("*MILK (CREAM*)", "chocolate (*cocoa) sugar*", "**Fair trade\n\nIcing: sugar**")
  expect stripped(text) == text
}

table Link   | text: Str {
  comma      | ", "
  semicolon  | "; "
  stop       | ". "
  round      | " ("
  square     | "\u{ff3b}"
  blank_line | "\n \n"
}

table Food | text: Str {
  plain    | "salt"
  before   | "*salt"
  after    | "salt*"
}

test "a footnote on any ingredient stays, however deep the brackets go" (
  items: List<(Link, Food)>,
) {
  var text = "*oil"
  for (link, food) in items { text.add("{link.text}{food.text}") }
  expect stripped(text) == text
  expect stripped("(*oil) {text[1..]}") == "(*oil) {text[1..]}"
}

test "emphasis may have whole brackets or a line break in it" {
  expect stripped("*milk (whole)*, *egg [free range] yolk*")
    == "[milk (whole)], [egg [free range] yolk]"
  expect stripped("**milk\npowder**, **milk (whole**)") == "[milk\npowder], [milk (whole])"
}
