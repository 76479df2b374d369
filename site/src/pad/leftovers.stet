// Text that looks like an unfilled blank but isn't one, as a label is once it's cut and pasted.
import unicode
import ../snippets/library { Library }
import ./document { Document }

// Each name of a snippet's blank that the draft has in square brackets, as it's written there.
pub fn plain_labels(document: Document, library: Library) -> List<Text> {
  var labels = Set<Text>(), lengths = Set<Size>()
  for snippet in library.snippets {
    for part in snippet.parts {
      :blank(blank) = part else continue
      label = "[{blank.link_key()}]"
      labels.add(label)
      lengths.add(label.char_count())
    }
  }

  // A name may have brackets of its own, so the next "]" needn't be its end.
  var found = List<Text>()
  for chars in between_unfilled(document) {
    for from, first in chars {
      if first != '[' { continue }
      for length in lengths {
        if chars.get(from + length - 1) != ']' { continue }
        written = chars[from..from + length].map(c => "{c}").join("")
        if labels.has(unicode.lower_simple(written)) { found.push_unique(written) }
      }
    }
  }

  found
}

// The stretches of text between the unfilled blanks. What's in a filled one counts as text.
fn between_unfilled(document: Document) -> List<List<Char>> {
  var stretches: List<List<Char>> = [[]]
  for piece in document.pieces {
    if piece.state(document.fields) == :unfilled {
      stretches.push([])
    } else {
      stretches[stretches.size - 1].append(piece.text(document.fields).char_list())
    }
  }

  stretches
}
