// An abbreviation that's typed with a capital, and the capital that its passage then starts with.
import unicode
import ../span { Span }
import ./document { Document }

// Starts the passage that's at `span` with a capital. Its own fields are those from `first_new` on.
pub fn capitalize(edit document: Document, span: Span, first_new: Int) {
  text = document.text()
  (lead, rest) = unicode.split_prefix_where(text[span.from..span.to], c => is_lead_in(c))
  letter = first_char(rest) else return
  capital = capital_of(letter) else return
  at = span.from + lead.size
  index = document.pieces_holding(Span { from: at, to: at + letter.utf8_size() })[0]

  // A label isn't the passage's text, and a blank's other copies would have to change too.
  if document.pieces[index].field() is some(number) {
    if document.fields[number].value is none { return }
    if number < first_new or document.link_count(index) > 1 { return }
  }

  piece = document.span_of(index)
  document.respell(
    index,
    "{text[piece.from..at]}{capital}{text[at + letter.utf8_size()..piece.to]}",
  )
}

// White space, an opening bracket or any quote, since some languages open with ” or ».
fn is_lead_in(c: Char) -> Bool {
  c.is_space()
    or c is '"' | '\''
    or unicode.category(c) is :open_punctuation | :initial_punctuation | :final_punctuation
}

// The text with its first character as a capital, if that's a small letter that has one.
pub fn capitalized(text: Str) -> Text? {
  letter = try first_char(text)
  "{try capital_of(letter)}{text[letter.utf8_size()..]}"
}

fn first_char(text: Str) -> Char? {
  var rest = text
  rest.next_char()
}

fn capital_of(letter: Char) -> Char? {
  if unicode.category(letter) != :lowercase_letter { return none }
  capital = unicode.title_char(letter)
  if capital == letter { none } else { capital }
}
