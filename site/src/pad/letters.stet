// A line of three or more hyphens divides a draft into letters. Spaces and tabs may come before or
// after them, since those can't be seen.

// The offset of the line break that ends each such line.
pub fn dividers(text: [u8]) -> List<Int> {
  claim every at: Int { result.has(at) == ends_divider(text, at) }

  var found = List<Int>(), line = 0
  for at, byte in text {
    invariant 0 <= line <= at and (line == 0 or text[line - 1] == '\n')
    invariant every i in line..at { text[i] != '\n' }

    if byte == '\n' {
      if is_divider(text, line, at) { found.push(at) }
      line = at + 1
    }
  }

  found
}

fn is_divider(text: [u8], line: Int, end: Int) -> Bool {
  require 0 <= line <= end <= text.size
  claim result == any from in line..=end {
    any to in from + 3..=end { is_ruled(text, line, from, to, end) }
  }

  var from = line, to = end
  while from < to and text[from] is ' ' | '\t' { from += 1 }
  while from < to and text[to - 1] is ' ' | '\t' { to -= 1 }
  prove is_ruled(text, line, from, to, end) == text[from..to].all(byte => byte == '-')
  to - from >= 3 and text[from..to].all(byte => byte == '-')
}

pub spec fn ends_divider(text: [u8], at: Int) -> Bool {
  0 <= at < text.size and text[at] == '\n' and any line in 0..=at {
    (line == 0 or text[line - 1] == '\n') and any from in line..=at {
      any to in from + 3..=at { is_ruled(text, line, from, to, at) }
    }
  }
}

// `line..end` has hyphens in `from..to`, and only spaces and tabs before and after them.
spec fn is_ruled(text: [u8], line: Int, from: Int, to: Int, end: Int) -> Bool {
  0 <= line <= from <= to <= end <= text.size and every i in line..end {
    if from <= i < to { text[i] == '-' } else { text[i] is ' ' | '\t' }
  }
}

// Which letter an offset is in, counting from 0. A dividing line goes with the letter above it.
pub fn letter_at(dividers: [Int], offset: Int) -> Size { dividers.count(at => at < offset) }

pub spec fn is_one_letter(text: [u8], a: Int, b: Int) -> Bool {
  opaque

  every at in min(a, b)..max(a, b) { not ends_divider(text, at) }
}

pub proof fn same_letter(text: [u8], lines: [Int], a: Int, b: Int) {
  require every at: Int { lines.has(at) == ends_divider(text, at) }
  claim is_one_letter(text, a, b) == (lines.count(at => at < a) == lines.count(at => at < b))

  if a <= b { counts_tell_letters(lines, a, b) } else { counts_tell_letters(lines, b, a) }
}

// Two offsets have as many lines above them just when no line is between them.
proof fn counts_tell_letters(lines: [Int], a: Int, b: Int) {
  require a <= b
  claim lines.count(at => at < a) <= lines.count(at => at < b)
  claim (lines.count(at => at < a) == lines.count(at => at < b))
    == every at in lines { not (a <= at < b) }

  if lines.size > 0 { counts_tell_letters(lines[..lines.size - 1], a, b) }
}
