// Turns what passages happen to share into what a person would save.
import ./alignment { Column, gap_starts, is_sentence_edge, widest_gap }
import ./tokens { Token }

const min_fragment_words = 4

pub fn tidy(tokens: [Token], columns: [Column]) -> List<Column> {
  sentences = sentences_in(tokens, columns)
  first = sentences.find_where(it => is_substantial(tokens, it)) else return []
  last = sentences.find_last_where(it => is_substantial(tokens, it)) else first
  widen_blanks(tokens, sentences[first..last + 1].flatten())
}

pub fn word_count(tokens: [Token], columns: [Column]) -> Int {
  columns.count(column => tokens[column[0]].is_word)
}

fn sentences_in(tokens: [Token], columns: [Column]) -> List<List<Column>> {
  var sentences = List<List<Column>>(), start = 0
  for index, column in columns {
    if is_sentence_edge(tokens, column, 1) or index == columns.size - 1 {
      sentences.push(columns[start..index + 1])
      start = index + 1
    }
  }

  sentences
}

// Unrelated sentences often share an "I" or a "the". Those aren't worth starting or ending with.
fn is_substantial(tokens: [Token], sentence: [Column]) -> Bool {
  (first, last) = (sentence[0], sentence[sentence.size - 1])
  words = word_count(tokens, sentence)
  if words >= min_fragment_words { return true }
  if not is_sentence_edge(tokens, first, -1) or not is_sentence_edge(tokens, last, 1) {
    return false
  }

  varied = widest_gap(first, last) + 2 - sentence.size

  // A greeting has one word of its own, and a line to itself.
  is_whole_line = first.all(at => tokens[at].starts_line)
    and last.all(at => tokens.get(at + 1)?.starts_line else true)
  words > 0 and varied <= (if is_whole_line { words + 3 } else { words })
}

fn widen_blanks(tokens: [Token], columns: [Column]) -> List<Column> {
  var kept = List<Column>()
  for index, column in columns {
    is_absorbed = 0 < index < columns.size - 1
      and belongs_in_blank(tokens, columns[index - 1], column, columns[index + 1])
      and is_one_line(tokens, kept[kept.size - 1], columns[index + 1])
    if not is_absorbed { kept.push(column) }
  }

  kept
}

// "March 3" and "March 9" should make a blank for a date, and not for a day in March. "Ann" and
// "Ann Lee" should make one for a name, and not one that's sometimes empty.
fn belongs_in_blank(tokens: [Token], left: Column, column: Column, right: Column) -> Bool {
  (before, after) = (gap_starts(left, column).size, gap_starts(column, right).size)
  token = tokens[column[0]]
  if token.is_month { return before + after > 0 }
  token.is_word
    and (0 < after < column.size or (0 < before < column.size and not tokens[left[0]].is_word))
}

// Whether the gap between these columns is on one line, as a proposed blank has to be.
fn is_one_line(tokens: [Token], left: Column, right: Column) -> Bool {
  every row, at in left {
    not tokens[at + 2..right[row]].any(token => token.starts_line)
  }
}
