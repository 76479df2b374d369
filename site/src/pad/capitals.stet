// An abbreviation that's typed with a capital, and the capital that its passage then starts with.
import unicode

// The text with its first character as a capital, if that's a small letter that has one.
pub fn capitalized(text: Str) -> Text? {
  var rest = text
  letter = try rest.next_char()
  "{try capital_of(letter)}{rest}"
}

fn capital_of(letter: Char) -> Char? {
  if unicode.category(letter) != :lowercase_letter { return none }
  capital = unicode.title_char(letter)
  if capital == letter { none } else { capital }
}
