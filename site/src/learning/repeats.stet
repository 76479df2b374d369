// Finds the long phrases that come up more than once.
import ./alignment { Column }
import ./tidying { tidy, word_count }
import ./tokens { Token }

// A phrase counts as long if this many of its words are the same every time.
pub const min_words = 8

// The search starts wherever this many tokens in a row are repeated.
const seed_size = 4

// This many tokens hold a long phrase, even with a mark after each word.
const longest_seed = min_words * 2

pub data Repeat { columns: List<Column>, words_saved: Int }

// The most useful comes first, and no two of them overlap.
pub fn find(tokens: [Token]) -> List<Repeat> {
  var found = List<Repeat>(), is_free = List.filled(tokens.size, true)
  loop {
    // One that loses some text to a better one gets another chance, with what's left.
    round = candidates(tokens, is_free).sorted_by(it => -it.words_saved)
    if round.is_empty() { return found.sorted_by(it => -it.words_saved) }
    for repeat in round {
      covered = repeat.positions()
      if not covered.all(at => is_free[at]) { continue }
      for at in covered { is_free[at] = false }
      found.push(repeat)
    }
  }
}

fn candidates(tokens: [Token], is_free: [Bool]) -> List<Repeat> {
  var found = List<Repeat>(), is_in_repeat = Map<Column, Bool>()
  var waiting = seeds(tokens, is_free).reversed()
  while waiting.pop() is some(seed) {
    if not is_in_repeat.has(seed) {
      grown = alignment.grow(tokens, is_free, seed)
      columns = tidy(tokens, grown)
      words = word_count(tokens, columns)
      for column in grown { is_in_repeat[column] = words >= min_words }
      if words >= min_words {
        found.push(Repeat { columns, words_saved: words * (seed.size - 1) })
      }
    }

    // Some of the places may share a long phrase, though not all of them do.
    if not is_in_repeat[seed] { waiting.append(branches(tokens, seed)) }
  }

  found
}

// Sorts a seed's places into smaller groups, by the first token at which they differ.
fn branches(tokens: [Token], seed: Column) -> List<Column> {
  for offset in seed_size..longest_seed {
    var groups = Map<Int, Column>()
    for at in seed {
      if tokens.get(at + offset) is some(next) and next.source == tokens[at].source {
        groups.get_or_insert(next.spelling, []).push(at)
      }
    }

    if groups.all((_, group) => group.size < seed.size) {
      return groups.values().filter(group => group.size > 1)
    }
  }

  []
}

fn seeds(tokens: [Token], is_free: [Bool]) -> List<Column> {
  var places = Map<List<Int>, Column>()
  for at in 0..=tokens.size - seed_size {
    run = tokens[at..at + seed_size]
    if is_free[at..at + seed_size].has(false) or run[0].source != run[seed_size - 1].source {
      continue
    }

    edit seen = places.get_or_insert(run.map(token => token.spelling), [])
    if at >= (seen.last() else -seed_size) + seed_size { seen.push(at) }
  }

  places.values().filter(column => column.size > 1)
}

fn Repeat.positions(self) -> List<Int> {
  var positions = List<Int>()
  for row, first in @columns[0] {
    for at in first..=@columns[@columns.size - 1][row] { positions.push(at) }
  }

  positions
}

// The whole of one of the passages.
pub fn Repeat.passage(self, row: Int, tokens: [Token], texts: [Text]) -> Text {
  claim texts[tokens[@columns[0][row]].source].contains(result)

  (first, last) = (tokens[@columns[0][row]], tokens[@columns[@columns.size - 1][row]])
  passage = texts[first.source][first.span.from..last.span.to]
  prove appears_at(texts[first.source], passage, first.span.from)
  passage
}
