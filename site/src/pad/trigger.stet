// When what has been typed counts as an abbreviation.
import unicode
import ../snippets/library { Library }
import ../snippets/snippet { Snippet }
import ../span { Span }
import ./capitals { with_first_capital }

part proofs/trigger

pub data Trigger {
  span: Span,
  snippet: Snippet,
  adds_capital: Bool,  // It was typed with a capital that the snippet's abbreviation doesn't have.
}

// The abbreviation that has just been typed before the caret, if there is one.
pub fn find(text: Str, caret: Size, library: Library) -> Trigger? {
  require text.is_boundary(caret)

  // The bytes that get replaced spell an abbreviation from the library, and aren't in a longer
  // word.
  claim if result is some(Trigger { span, snippet, adds_capital }) {
    span.to <= caret
      and library.snippets.has(snippet)
      and text.slice(span.from, span.to) is some(word)
      and (if adds_capital {
        is_capital_form(word, snippet.abbreviation)
      } else {
        word == snippet.abbreviation
      })
      and stands_alone(
        text.char_list(),
        text[..span.from].char_count(),
        text[..span.to].char_count(),
      )
  }

  // An abbreviation that's typed by itself is always found.
  claim every snippet in library.snippets {
    if is_typed_alone(text, caret, snippet.abbreviation) {
      result is some(found)
        and found.snippet == snippet
        and found.span.to == caret
        and not found.adds_capital
    }
  }

  // A capital is never added where the word is an abbreviation as it stands.
  claim if result is some(found) and found.adds_capital {
    every snippet in library.snippets {
      text.slice(found.span.from, found.span.to) != snippet.abbreviation
    }
  }

  prove every snippet in library.snippets {
    if is_typed_alone(text, caret, snippet.abbreviation) {
      start = caret - snippet.abbreviation.size
      is_bare_word(text.char_list(), text[..start].char_count(), text[..caret].char_count())
        and text.first_chars(text[..start].char_count()).size == start
        and text.first_chars(text[..caret].char_count()).size == caret
    }
  } by {
    lone_abbreviation_is_bare(text, caret, snippet)
    count_gives_offset(text, caret - snippet.abbreviation.size)
  }

  (from, to) = try word_before(text.char_list(), text[..caret].char_count())
  span = Span { from: text.first_chars(from).size, to: text.first_chars(to).size }
  proof counts_keep_order(text, caret, span.to)
  word = text[span.from..span.to]
  if library.find(word) is some(snippet) { return Trigger { span, snippet, adds_capital: false } }
  Trigger { span, snippet: try find_by_capital(word, library), adds_capital: true }
}

// Two small letters can share a capital, as i and ı do, and then the usual one wins.
fn find_by_capital(word: Str, library: Library) -> Snippet? {
  claim (result is none) == not library.snippets.any(it => is_capital_form(word, it.abbreviation))
  claim if result is some(found) {
    library.snippets.has(found) and is_capital_form(word, found.abbreviation)
  }

  library.snippets.filter(it => is_capital_form(word, it.abbreviation)).min_by(it => {
    (unicode.lower_simple(it.abbreviation) != unicode.lower_simple(word), it.abbreviation[..])
  })
}

// One capital by itself is a word, such as "I" or "A".
fn is_capital_form(word: Str, abbreviation: Str) -> Bool {
  with_first_capital(abbreviation) == word and unicode.grapheme_count(abbreviation) >= 2
}

// Whether `word` ends at the caret, with white space or an end of the text on each side.
pub spec fn is_typed_alone(text: Str, caret: Int, word: Str) -> Bool {
  from = caret - word.size
  text.is_boundary(from)
    and text.is_boundary(caret)
    and text.bytes[from..caret] == word.bytes
    and (from == 0 or text[from - 1] is ' ' | '\n' | '\t')
    and (caret == text.size or text[caret] is ' ' | '\n' | '\t')
}

// A word runs from one space to the next, less the brackets, quotes and stops around it. So "sig"
// is a word in "(sig)." but not in "design", "e-sig", "sig's" or "sig.png".
fn word_before(chars: [Char], caret: Int) -> (Int, Int)? {
  require 0 <= caret <= chars.size

  claim if result is some((from, to)) { 0 <= from < to <= caret and stands_alone(chars, from, to) }
  claim if result is some((_, to)) {
    every i in to..caret { closers.has(chars[i]) }
  }

  claim every from in 0..caret {
    if is_bare_word(chars, from, caret) { result == some((from, caret)) }
  }

  var from = caret, to = caret
  while from > 0 and not is_space(chars[from - 1]) { from -= 1 }
  while to < chars.size and not is_space(chars[to]) { to += 1 }
  while from < to and is_among(chars[from], openers) { from += 1 }

  while from < to and is_among(chars[to - 1], closers) { to -= 1 }

  if from < to <= caret { (from, to) } else { none }
}

// There's a space between the word and every letter or digit outside it.
spec fn stands_alone(chars: [Char], from: Int, to: Int) -> Bool {
  every i, c in chars {
    if unicode.is_word_char(c) {
      (i >= from or has_space(chars, i, from)) and (i < to or has_space(chars, to, i + 1))
    }
  }
}

// It runs from one space to the next, with no punctuation at either end.
spec fn is_bare_word(chars: [Char], from: Int, to: Int) -> Bool {
  0 <= from < to <= chars.size
    and (from == 0 or is_space(chars[from - 1]))
    and (to == chars.size or is_space(chars[to]))
    and not is_among(chars[from], openers)
    and not is_among(chars[to - 1], closers)
    and every i in from..to { not is_space(chars[i]) }
}

// This lists the spaces again, so that a slip in is_space can't change the claim too.
spec fn has_space(chars: [Char], from: Int, to: Int) -> Bool {
  any i in 0..chars.size { from <= i < to and chars[i] is ' ' | '\n' | '\t' | '\u{a0}' }
}

const openers = "([\"'“‘«".char_list()
const closers = ")]\"'”’».,;:!?…".char_list()

fn is_space(c: Char) -> Bool { c is ' ' | '\n' | '\t' | '\u{a0}' }

fn is_among(c: Char, marks: [Char]) -> Bool { marks.has(c) and not unicode.is_word_char(c) }
