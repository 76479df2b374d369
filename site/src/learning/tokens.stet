// Splits texts into words and marks, numbered so that they're quick to compare.
import unicode
import ../span { Span }
import ../words { word_size }

pub data Token {
  source: Int,  // Which text it's in.
  span: Span,
  spelling: Int,  // Tokens that are spelled alike have the same number.
  spacing: Int,   // So do those that have the same white space before them.
  is_word: Bool,
  is_month: Bool,
  starts_line: Bool,
  ends_sentence: Bool,
}

const months = [
  "January", "February", "March", "April", "May", "June", "July", "August", "September", "October",
  "November", "December",
]

pub fn names_month(word: Str) -> Bool { months.has(word) }

pub fn tokenize(texts: [Text]) -> List<Token> {
  var tokens = List<Token>(), numbers = Map<Text, Bool>()
  for source, text in texts {
    var end: Size = 0
    for span in spans_in(text) {
      (space, spelled) = (text[end..span.from], text[span.from..span.to])
      (space_after, rest) = unicode.split_prefix_where(text[span.to..], c => c.is_space())
      tokens.push(Token {
        source,
        span,
        spelling: numbers.position_or_insert(spelled, true),
        spacing: numbers.position_or_insert(space, true),
        is_word: word_size(spelled) > 0,
        is_month: names_month(spelled),
        starts_line: end == 0 or space.has('\n'),
        ends_sentence: spelled is "." | "!" | "?" or space_after.has('\n') or rest.is_empty(),
      })

      end = span.to
    }
  }

  tokens
}

// A text's words in lower case, without its punctuation.
pub fn words_in(text: Str) -> List<Text> {
  spans_in(text)
    .map(span => unicode.lower_simple(text[span.from..span.to]))
    .filter(it => word_size(it) > 0)
}

fn spans_in(text: Str) -> List<Span> {
  var spans = List<Span>(), end = 0
  for (from, c) in unicode.char_indices(text) {
    if from < end or c.is_space() { continue }
    end = from + max(word_size(text[from..]), "{c}".size)
    spans.push(Span { from, to: end })
  }

  spans
}
