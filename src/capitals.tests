import ./label { Count, Format }
import ./samples { table_text }
import ./statement
import ./allergens
import ./dish

fn label_for(text: Str, width: Count = 80, lines: Count? = none) -> Text {
  listed = allergens.parse("{table_text}\nmilk: crème fraîche\nwheat: grieß\nfish:")
  label.text(statement.parse(text, listed), Format { width, lines, style: :capitals }).trim()
}

test "an allergen is printed in capitals, with its accents" {
  (written, expected) = each(
    ("Crème fraîche", "CRÈME FRAÎCHE"),
    ("cre\u{300}me frai\u{302}che", "CRE\u{300}ME FRAI\u{302}CHE"),
    ("goat’s cheese", "GOAT’S CHEESE"),
    ("peanut-butter", "PEANUT-BUTTER"),
    ("e220", "E220"),
    ("\u{fb01}sh", "FISH"),
    ("𝐌𝐢𝐥𝐤", "MILK"),
    ("milĸ", "MILK"),
  )
  expect label_for("Salt, {written}. May contain {written}.")
    == "Salt, {expected}.\nMay contain {expected}."
}

test "every letter that can spell an English allergen has a capital" {
  for code in 0..0x20000 {
    c = Char.of(u32(code)) else continue
    if not unicode.is_lower(c) { continue }
    [token] = tokens.of_text("{c}") else continue
    if token.key.is_ascii() {
      expect not in_capitals(token.text).chars.any(x => unicode.is_lower(x))
    }
  }
}

test "a supplier's capitals come off a word that's no allergen" {
  (written, expected) = each(
    ("Cocoa BUTTER, BUTTER", "Cocoa butter, BUTTER"),
    ("INGREDIENTS: PORK, MILK. MAY CONTAIN NUTS.", "ingredients: pork, MILK.\nmay contain NUTS."),
    ("ALMOND PURÉE, cocoNUT, EDTA", "ALMOND purée, coconut, edta"),
    ("BAKER’S YEAST, GOAT'S CHEESE", "baker’s yeast, GOAT'S CHEESE"),
    ("VITAMINS A, B12 AND 'D', E330", "vitamins A, B12 and 'D', E330"),
    ("𝐒𝐀𝐋𝐓", "salt"),
  )
  expect label_for(written) == expected
}

test "any other word keeps its spelling" {
  text = "Potatoes, McIntosh apples, Piment d'Espelette, O'Brien's salt, E150d, 2 µg"
  expect label_for(each("{text}", "<b>{text}</b>")) == text
}

test "a word is measured in its capitals" {
  expect label_for("Oil, grieß", 11) == "Oil, GRIESS"
  expect label_for("Oil, grieß", 10) == "Oil,\nGRIESS"
  expect label_for("Oil, grieß", 10, 1) fails :too_long(2, 1)
  expect label_for("Oil, grieß", 5) fails :too_wide(_, 5, "GRIESS")
}

test "the pieces of a mark never join up, whatever is taken out between them" {
  mark = each("<b>", "</b>", "<B>")
  between = each("", "<i>", "**", "_", "\u{200b}", "\n", "\nContains: milk.", "\nMay contain egg.")
  listed = allergens.parse(table_text)
  format = Format { width: 80, lines: none, style: :capitals }
  for at in 1..mark.size {
    text = "Oil, salt {mark[..at]}{between}{mark[at..]}{between} egg"
    paragraphs = statement.parse(text, listed) catch _ { continue }
    expect not has_mark(label.text(paragraphs, format))
    supplied = dish.SuppliedStatement(paragraphs, listed) catch :attached_warning(_) { continue }
    part = dish.Part { grams: 1, name: dish.parse_name("Dip", listed), supplied }
    expect not has_mark(label.text(dish.wording([part], listed), format))
  }
}

fn has_mark(text: Str) -> Bool { text.contains("<b>") or text.contains("</b>") }
