// Reads a recipe, which has a line such as "40 Ham: ham.txt" for each part of a dish.
import unicode
import ./source

const units: List<Text> = ["g", "grams", "kg", "ml", "l", "oz", "lb", "lbs"]

pub type Grams = Int where it >= 1

pub data Entry { grams: Grams, name: Text, file: Text? }

// A bad line has no entry.
pub data Line { number: Int, entry: Entry? }

// Returns all but the blank lines and the comments.
pub fn lines(bytes: [u8]) -> List<Line> {
  text = bytes.utf8_lossy().trim_prefix("\u{feff}").replace("\r\n", "\n")
  var found = List<Line>()
  for at, written in unicode.split_where(text, c => source.ends_line(c)) {
    line = unicode.trim(written)
    if line.is_empty() or line.starts_with("#") { continue }
    found.push(Line { number: at + 1, entry: parse_entry(line) })
  }

  found
}

fn parse_entry(line: Str) -> Entry? {
  if line.contains("\u{fffd}") { return none }  // This stands for bytes that weren't UTF-8.
  (weight, rest) = unicode.split_prefix_where(line, c => not c.is_space())
  grams = try Grams.of(try weight.parse_digits(10))
  (before_colon, after_colon) = rest.cut(':')
  name = unicode.trim(before_colon)
  file = after_colon.map(written => unicode.trim(written))
  if name.is_empty() or starts_with_unit(name) or file == "" { return none }
  Entry { grams, name, file }
}

// "1 kg Potatoes" isn't one gram of "kg Potatoes".
fn starts_with_unit(name: Str) -> Bool {
  (word, _) = unicode.split_prefix_where(name, c => not c.is_space())
  units.has(word.trim_suffix(".").lower_ascii())
}
