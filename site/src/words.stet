// Where a word ends.
import unicode

// The size of the word that a text starts with. "We'll", "A-1042", "$1,200.50" and "jo@example.com"
// are each one word, so that a blank never holds half of one.
pub fn word_size(text: Str) -> Size {
  var size: Size = 0
  for (at, c) in unicode.char_indices(text) {
    if unicode.is_word_char(c) or c is '$' | '€' | '£' {
      size = at + "{c}".size
    } else if at == 0
        or at > size
        or c is not '\'' | '’' | '-' | '_' | '.' | ',' | ':' | '/' | '@' {
      break
    }
  }

  size
}

// The end of the word that an offset is in the middle of, or else the offset. Just after a stop or
// a comma, it's in none, whatever comes next.
pub fn word_end(text: Str, at: Size) -> Size {
  var head = text[..at]
  last = head.next_back() else return at
  if last is '\'' | '’' | '-' { _ = head.next_back() }
  max(at, head.size + word_size(text[head.size..]))
}
