// A line of three or more hyphens and nothing else divides a draft into letters.

// The offset of the line break that ends each such line.
pub fn dividers(text: [u8]) -> List<Int> {
  claim every at: Int { result.has(at) == ends_divider(text, at) }

  var found = List<Int>(), line = 0, is_all_hyphens = true
  for at, byte in text {
    if byte == '\n' {
      if is_all_hyphens and at - line >= 3 { found.push(at) }
      (line, is_all_hyphens) = (at + 1, true)
    } else if byte != '-' {
      is_all_hyphens = false
    }
  }

  found
}

pub spec fn ends_divider(text: [u8], at: Int) -> Bool {
  0 <= at < text.size and text[at] == '\n' and any line in 0..=at - 3 {
    (line == 0 or text[line - 1] == '\n') and every i in line..at { text[i] == '-' }
  }
}

// Which letter an offset is in, counting from 0. A dividing line goes with the letter above it.
pub fn letter_at(dividers: [Int], offset: Int) -> Int { dividers.count(at => at < offset) }
