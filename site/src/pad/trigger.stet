// When what has been typed counts as an abbreviation.
import unicode
import ../snippets/library { Library }
import ../snippets/snippet { Snippet }
import ../span { Span }

pub data Trigger { span: Span, snippet: Snippet }

// The abbreviation that has just been typed before the caret, if there is one.
pub fn find(text: Str, caret: Size, library: Library) -> Trigger? {
  (from, to) = try word_before(text.char_list(), text[..caret].char_count())
  span = Span { from: text.first_chars(from).size, to: text.first_chars(to).size }
  Trigger { span, snippet: try library.find(text[span.from..span.to]) }
}

// A word runs from one space to the next, less the brackets, quotes and stops around it. So "sig"
// is a word in "(sig)." but not in "design", "e-sig", "sig's" or "sig.png".
fn word_before(chars: [Char], caret: Int) -> (Int, Int)? {
  require 0 <= caret <= chars.size

  // There's a space between the word and every letter or digit outside it.
  claim if result is some((from, to)) {
    0 <= from < to <= caret
      and (every i in 0..from {
        if unicode.is_word_char(chars[i]) { has_space(chars, i, from) }
      })
      and every i in to..chars.size {
        if unicode.is_word_char(chars[i]) { has_space(chars, to, i + 1) }
      }
  }

  var from = caret, to = caret
  while from > 0 and not is_space(chars[from - 1]) { from -= 1 }
  while to < chars.size and not is_space(chars[to]) { to += 1 }
  while from < to and is_among(chars[from], openers) { from += 1 }

  while from < to and is_among(chars[to - 1], closers) { to -= 1 }

  if from < to <= caret { (from, to) } else { none }
}

spec fn has_space(chars: [Char], from: Int, to: Int) -> Bool {
  any i in 0..chars.size { from <= i < to and is_space(chars[i]) }
}

const openers = "([\"'“‘«".char_list()
const closers = ")]\"'”’».,;:!?…".char_list()

fn is_space(c: Char) -> Bool { c is ' ' | '\n' | '\t' | '\u{a0}' }

fn is_among(c: Char, marks: [Char]) -> Bool { marks.has(c) and not unicode.is_word_char(c) }
