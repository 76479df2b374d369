// Tells a new proposal from one that has been saved or turned down already.
import ../snippets/template { Part }
import ./tokens { words_in }

// Each run of three words in a snippet's own wording. That's how a snippet is recognized after its
// blanks have been renamed, or a few words changed.
pub type Fingerprint { runs: Set<Text> }

pub fn Fingerprint.new(parts: [Part]) -> Fingerprint {
  words = own_words(parts)
  var runs = Set<Text>()
  for end in 3..=words.size { runs.add(words[end - 3..end].join(" ")) }
  Fingerprint { runs }
}

// Whether two thirds of this wording is in the other.
pub fn Fingerprint.is_mostly_in(self, other: Fingerprint) -> Bool {
  var shared = 0
  for run in @runs {
    if other.runs.has(run) { shared += 1 }
  }

  shared * 3 >= @runs.size * 2
}

pub fn own_words(parts: [Part]) -> List<Text> {
  parts.flat_map(part => if part is :wording(text) { words_in(text) } else { [] })
}
