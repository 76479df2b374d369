// Lines up several passages, by working outward from a place where they agree.
import ./tokens { Token }

// The most tokens that one blank may stand for.
const max_gap = 7

// Passages that go this many gaps without sharing two words in a row have parted ways.
const max_doubtful_gaps = 4

// A token that all the passages share, as its position in each. What's between two columns is a
// gap.
pub type Column = List<Int>

// `is_free` says which tokens haven't been given to another phrase.
pub fn grow(tokens: [Token], is_free: [Bool], seed: Column) -> List<Column> {
  // Passages in one draft stop short of each other.
  after = extend(tokens, is_free, seed, seed[1..] + [tokens.size], 1)
  ends = after.last() else seed
  before = extend(tokens, is_free, seed, [-1] + ends[..ends.size - 1], -1)
  before.reversed() + [seed] + after
}

// The columns on one side of the seed, as far as the last that isn't likely to be a coincidence.
fn extend(
  tokens: [Token],
  is_free: [Bool],
  seed: Column,
  limits: [Int],
  step: Int,
) -> List<Column> {
  var columns = List<Column>(), front = copy seed, sure = 0, doubtful_gaps = 0
  while doubtful_gaps <= max_doubtful_gaps {
    next = next_column(tokens, is_free, front, limits, step) else break
    columns.push(next)
    if widest_gap(front, next) > 0 {
      doubtful_gaps += 1
    } else if tokens[front[0]].is_word and tokens[next[0]].is_word {
      doubtful_gaps = 0
    }

    if doubtful_gaps == 0 or is_sentence_edge(tokens, next, step) { sure = columns.size }
    front = next
  }

  columns[..sure]
}

// The nearest token that every passage comes to.
fn next_column(
  tokens: [Token],
  is_free: [Bool],
  front: Column,
  limits: [Int],
  step: Int,
) -> Column? {
  reaches = List.filled_by(front.size, row => reach(tokens, is_free, front[row], limits[row], step))
  var best: Column? = none
  for candidate in reaches[0] {
    if best is some(found) and (candidate - front[0]).abs() > widest_gap(front, found) { break }
    column = reaches.filter_map(
      row => row.first_where(at => tokens[at].spelling == tokens[candidate].spelling)
    )
    if column.size < front.size { continue }
    fits = if step > 0 {
      is_spaced_alike(tokens, front, column)
    } else {
      is_spaced_alike(tokens, column, front)
    }

    if best is some(found) and widest_gap(front, found) <= widest_gap(front, column) { continue }
    if fits { best = column }
  }

  best
}

// The positions that could be in the next column, nearest first. A gap stays on one line.
fn reach(tokens: [Token], is_free: [Bool], from: Int, limit: Int, step: Int) -> List<Int> {
  var positions = List<Int>()
  for distance in 1..=max_gap + 1 {
    at = from + distance * step
    if at == limit or not is_free[at] or tokens[at].source != tokens[from].source { break }
    positions.push(at)
    if distance > 1 and tokens[max(at, at - step)].starts_line { break }
  }

  positions
}

// Nobody wants to type white space into a blank, so what's around a gap has to be the same in each.
fn is_spaced_alike(tokens: [Token], left: Column, right: Column) -> Bool {
  starts = gap_starts(left, right)
  right.all(at => tokens[at].spacing == tokens[right[0]].spacing)
    and starts.all(at => tokens[at].spacing == tokens[starts[0]].spacing)
    and (starts.size == left.size or not starts.any(at => tokens[at].starts_line))
}

// Where the gap between two columns begins, in each passage that has anything there.
pub fn gap_starts(left: Column, right: Column) -> List<Int> {
  var starts = List<Int>()
  for row, at in left {
    if right[row] > at + 1 { starts.push(at + 1) }
  }

  starts
}

pub fn widest_gap(a: Column, b: Column) -> Int {
  var widest = 0
  for row, at in a { widest = max(widest, (b[row] - at).abs() - 1) }
  widest
}

// Whether every passage ends a sentence here, or starts one if `step` is negative.
pub fn is_sentence_edge(tokens: [Token], column: Column, step: Int) -> Bool {
  column.all(at => tokens.get(min(at, at + step))?.ends_sentence else true)
}
