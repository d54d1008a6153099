// Why a statement goes to a person and not to the scale.
import ./source { Position }

pub type Review =
  | not_utf8
  | unprintable(at: Position)
  | unknown_markup(at: Position)
  | hyphen_in_word(at: Position)
  | hyphen_hides_allergen(at: Position, allergen: Text)
  | blank_line_hides_allergen(before: Position, allergen: Text)
  | unseparated_lines(at: Position)
  | no_ingredients
  | unclosed_bracket(at: Position)
  | unopened_bracket(at: Position)
  | mismatched_bracket(at: Position, opened_at: Position)
  | nested_warning(at: Position)
  | mixed_brackets(at: Position)
  | unclear_warning(at: Position)
  | attached_warning(at: Position)
  | nothing_left
  | warning_in_name
  | too_wide(at: Position, width: Int, word: Text)
  | too_long(needed: Int, lines: Int)

pub fn Review.message(self) -> Text {
  match self {
    :not_utf8 => "the statement isn't UTF-8 text"
    :unprintable(at) => "the character at {at} can't be printed"
    :unknown_markup(at) => "the markup at {at} isn't a known emphasis mark"
    :hyphen_in_word(at) => "the hyphen at {at} may split a word in two"
    :hyphen_hides_allergen(at, allergen) => "the hyphen at {at} may hide {allergen}"
    :blank_line_hides_allergen(before, allergen) =>
      "the blank line or page break before {before} may hide {allergen}"
    :unseparated_lines(at) => "there are no commas to show whether {at} starts a new ingredient"
    :no_ingredients => "the statement has no ingredients"
    :unclosed_bracket(at) => "the bracket at {at} is never closed"
    :unopened_bracket(at) => "the bracket at {at} was never opened"
    :mismatched_bracket(at, opened_at) => "the bracket at {at} doesn't match the one at {opened_at}"
    :nested_warning(at) => "the warning at {at} is inside an ingredient's brackets"
    :mixed_brackets(at) => "the brackets at {at} may hold ingredients as well as a warning"
    :unclear_warning(at) => "the warning at {at} can't be told apart from the ingredients"
    :attached_warning(at) => "the warning at {at} can't be moved out of its sentence"
    :nothing_left => "the statement has nothing to put in the part's brackets"
    :warning_in_name => "a part's name can't have a warning"
    :too_wide(at, width, _) =>
      "the word at {at} doesn't fit in {width.with_noun("column", "columns")}"
    :too_long(needed, lines) => "it takes {needed} lines, and the label holds {lines}"
  }
}

// A dish's wording comes from several files, so a position wouldn't say which word is meant.
pub fn Review.message_for_dish(self) -> Text {
  :too_wide(_, width, word) = self else return @message()
  "\"{word}\" doesn't fit in {width.with_noun("column", "columns")}"
}
