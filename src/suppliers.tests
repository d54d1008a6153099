// Makes up suppliers' statements, along with what their labels have to say under the sample table.
// It shares no code with the program.

// In `expected`, each allergen word is between tildes.
pub table Food  | written: Str    | expected: Str       | is_wrong_plain: Bool | is_wrong_bold: Bool {
  salt          | "salt"          | "salt"              | false                | true
  milk          | "milk"          | "~milk~"            | true                 | false
  cocoa         | "cocoa"         | "cocoa"             | false                | true
  butter        | "Butter"        | "~Butter~"          | true                 | false
  cocoa_butter  | "cocoa butter"  | "cocoa butter"      | false                | true
  peanut_butter | "peanut butter" | "~peanut~ ~butter~" | true                 | false
  puree         | "almond paste"  | "~almond~ paste"    | true                 | true
}

pub table Style | before: Str   | after: Str {
  plain         | ""            | ""
  capitals      | ""            | ""
  star          | "*"           | "*"
  stars         | "**"          | "**"
  underscore    | "_"           | "_"
  underscores   | "__"          | "__"
  tag           | "<b>"         | "</b>"
  tags          | "<STRONG><u>" | "</u></strong>"
}

pub table Note | text: Str {
  nothing      | ""
  star         | "*"
  stars        | "**"
  percentage   | " 2,5%"
  both         | "** 12.5%"
}

pub table Bracket | open: Str | close: Str {
  round           | "("       | ")"
  square          | "["       | "]"
  curly           | "\{"      | "}"
}

pub data Mention { food: Food, style: Style, note: Note }

// What comes between an ingredient and the one before it.
pub type Link = comma | new_line | open(Bracket) | close

pub data Filling { first: Mention, others: List<(Link, Mention)>, trace_of: Mention? }
pub type Fillings = List<Filling> where 1 <= it.size <= 3
pub type Width = Int where 8 <= it <= 60

// `paragraphs` has the wording that has to start on a new line, with tildes as in Food.
pub data Draft { statement: Text = "", paragraphs: List<Text> = [], misemphasized: Int = 0 }

pub fn draft_of(fillings: [Filling]) -> Draft {
  var draft = Draft {}
  for filling in fillings {
    draft.start_paragraph("\n\n", "Filling: ")
    draft.add_list(filling)
    draft.add(". *Organic **Fair trade.")
    if filling.trace_of is some(mention) {
      draft.start_paragraph(" ", "May contain ")
      draft.add_mention(mention)
      draft.add(".")
    }
  }

  draft
}

fn Draft.add_list(edit self, filling: Filling) {
  var still_open = List<Bracket>()
  @add_mention(filling.first)
  for (link, mention) in filling.others {
    match link {
      :comma => @add(", ")
      :new_line => @add_as(",\r\n  ", ", ")
      :close => @add("{still_open.pop()?.close else ""}; ")
      :open(bracket) => {
        @add(" {bracket.open}")
        still_open.push(bracket)
      }
    }

    @add_mention(mention)
  }

  for bracket in reverse still_open { @add(bracket.close) }
}

fn Draft.add_mention(edit self, mention: Mention) {
  Mention { food, style, note } = mention
  written: Text = if style is :capitals { food.written.upper_ascii() } else { food.written }
  expected: Text = if style is :capitals { food.expected.upper_ascii() } else { food.expected }
  @add_as("{style.before}{written}{style.after}", expected)
  @add(note.text)
  is_wrong = if style is :plain { food.is_wrong_plain } else { food.is_wrong_bold }
  if is_wrong { @misemphasized += 1 }
}

fn Draft.start_paragraph(edit self, gap: Str, words: Str) {
  @paragraphs.push("")
  @add_as("{gap}{words}", words)
}

fn Draft.add(edit self, text: Str) { @add_as(text, text) }

fn Draft.add_as(edit self, written: Str, expected: Str) {
  @statement.add(written)
  @paragraphs[@paragraphs.size - 1].add(expected)
}

// Wraps at spaces, since these statements have nowhere else to break. Returns none if a word is too
// wide.
pub fn Draft.label(self, width: Int, has_bold: Bool) -> Text? {
  var label = ""
  for paragraph in @paragraphs {
    var used = 0
    for word in paragraph.words() {
      size = word.size - word.count("~")
      if size > width { return none }
      if used > 0 {
        fits = used + 1 + size <= width
        label.add(if fits { " " } else { "\n" })
        used = if fits { used + 1 } else { 0 }
      }

      label.add(word)
      used += size
    }

    label.add("\n")
  }

  var marked = ""
  for at, piece in label.replace("~ ~", " ").split('~').list() {
    if has_bold {
      marked.add(if at % 2 == 1 { "<b>{piece}</b>" } else { "{piece}" })
    } else {
      marked.add(if at % 2 == 1 { piece.upper_ascii() } else { unemphasized(piece) })
    }
  }

  marked
}

// These statements have no word that's only partly in capitals, apart from its first letter.
fn unemphasized(text: Str) -> Text {
  var plain = ""
  for at, byte in text.bytes {
    is_by_capital = text.get(at - 1) is some('A'..='Z') or text.get(at + 1) is some('A'..='Z')
    plain.push(if is_by_capital { byte.lower_ascii() } else { byte })
  }

  plain
}
