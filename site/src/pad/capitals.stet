// An abbreviation that's typed with a capital, and the capital that its passage then starts with.
import unicode
import ../span { Span }
import ./document { Document }
import ./pieces { Field, bytes_of }

// Starts the passage that's at `span` with a capital. Its own fields are those from `first_new` on.
pub fn capitalize(edit document: Document, span: Span, first_new: Int) {
  claim is_capitalized(old document, span.from, span.to, first_new, document)

  text = document.text()
  (skipped, letter) = opening(text[span.from..span.to]) else return
  capital = capital_of(letter) else return
  place = Span { from: span.from + skipped, to: span.from + skipped + letter.utf8_size() }
  index = document.pieces_holding(place)[0]

  // A label isn't the passage's text, and a blank's other copies would have to change too.
  if document.pieces[index].field() is some(number) {
    if document.state_at(index) == :unfilled { return }
    if number < first_new or document.link_count(index) > 1 { return }
  }

  piece = document.span_of(index)
  document.respell(index, "{text[piece.from..place.from]}{capital}{text[place.to..piece.to]}")
}

// The first letter of `from..to` has become a capital if it may, and nothing else has changed.
pub spec fn is_capitalized(
  before: Document,
  from: Int,
  to: Int,
  first_new: Int,
  after: Document,
) -> Bool {
  was = bytes_of(before.pieces, before.fields)
  keeps_blanks(before, first_new, after) and 0 <= from <= to <= was.size and any passage: Text {
    passage.bytes == was[from..to]
      and if opening(passage) is some((skipped, letter)) {
        is_letter_raised(before, from + skipped, letter, first_new, after)
      } else {
        after == before
      }
  }
}

spec fn is_letter_raised(
  before: Document,
  start: Int,
  letter: Char,
  first_new: Int,
  after: Document,
) -> Bool {
  capital = capital_of(letter) else return after == before
  (was, now) = (bytes_of(before.pieces, before.fields), bytes_of(after.pieces, after.fields))
  end = start + letter.utf8_size()
  0 <= start and end <= was.size and any index in 0..before.pieces.size {
    before.start_of(index) <= start
      and end <= before.start_of(index + 1)
      and if takes_capital(before, index, first_new) {
        now == was[..start] + "{capital}".bytes + was[end..]
      } else {
        after == before
      }
  }
}

// It's wording, or the only copy of a new blank or date that has text.
spec fn takes_capital(document: Document, index: Int, first_new: Int) -> Bool {
  number = document.pieces[index].field() else return true
  number >= first_new
    and document.fields[number].value is not none
    and every other, piece in document.pieces { other == index or piece.field() != number }
}

// No link, label or option changes, no blank is filled, and those that were there keep their text.
spec fn keeps_blanks(before: Document, first_new: Int, after: Document) -> Bool {
  after.pieces.size == before.pieces.size
    and after.fields.size == before.fields.size
    and (every i, piece in before.pieces {
      after.pieces[i] == piece
        or (piece is not :blank(_)
          and after.pieces[i] is :expanded(_, passage)
          and passage == piece.passage())
    })
    and every number, was in before.fields {
      now = after.fields[number]
      now == was
        or (number >= first_new
          and was.value is not none
          and now.value is not none
          and now == Field { ..was, value: now.value })
    }
}

// The first character after any white space, opening brackets and quotes, and its offset.
fn opening(text: Str) -> (Size, Char)? {
  claim (result is none) == text.char_list().all(is_lead_in)
  claim if result is some((at, first)) {
    text[..at].char_list().all(is_lead_in)
      and not is_lead_in(first)
      and text[at..].char_list().first() == first
  }

  chars = text.char_list()
  count = try chars.find_where(c => not is_lead_in(c))
  at = text.first_chars(count).size
  proof utf8_chars_cut(text, at)
  (at, chars[count])
}

// White space, an opening bracket or any quote, since some languages open with ” or ».
fn is_lead_in(c: Char) -> Bool {
  c.is_space()
    or c is '"' | '\''
    or unicode.category(c) is :open_punctuation | :initial_punctuation | :final_punctuation
}

// The text with its first character as a capital, if that's a small letter that has one.
pub fn with_first_capital(text: Str) -> Text? {
  var rest = text
  letter = try rest.next_char()
  "{try capital_of(letter)}{rest}"
}

fn capital_of(letter: Char) -> Char? {
  if unicode.category(letter) != :lowercase_letter { return none }
  capital = unicode.title_char(letter)
  if capital == letter { none } else { capital }
}
