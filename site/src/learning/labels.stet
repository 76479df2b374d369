// Guesses what a blank is for, from what has been in it and what comes before it.
import unicode
import ../snippets/dates { Weekday }
import ./tokens { names_month, words_in }

const greetings = ["dear", "hi", "hello", "hey"]

const small_words = [
  "a", "an", "the", "and", "or", "is", "of", "to", "in", "on", "at", "by", "for", "your", "within",
]

pub fn guess(values: [Text], wording_before: Str) -> Text {
  previous = words_in(wording_before).last() else ""
  if greetings.has(previous) { return "Name" }
  if values.all(it => it.has('@')) { return "Email" }
  if values.all(it => it.chars.any(c => c is '$' | '€' | '£')) { return "Amount" }
  if values.all(it => it.words().any(names_month)) { return "Date" }
  if values.all(it => Weekday.from_name(it.lower_ascii()) is not none) { return "Day" }
  if values.all(is_time) { return "Time" }
  if values.all(it => it.bytes.any(c => c.is_digit())) {
    return if previous.is_empty() or small_words.has(previous) {
      "Number"
    } else {
      label_from(previous)
    }
  }

  if values.all(it => it.first_chars(1).chars.any(unicode.is_upper)) { "Name" } else { "Detail" }
}

fn is_time(value: Str) -> Bool {
  (value.get(0)?.is_digit() else false)
    and (value.has(':') or value.ends_with("am") or value.ends_with("pm"))
}

// The word as a label, with a capital. Only letters are kept, since a colon would end the label.
fn label_from(word: Str) -> Text {
  letters = unicode.split_prefix_where(word, unicode.is_letter).0
  first = letters.first_chars(1)
  if first.is_empty() { "Number" } else { unicode.upper(first) + letters[first.size..] }
}
