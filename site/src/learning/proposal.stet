// A snippet that's been learned from passages, and the evidence for it.
import ../pad/document { Document }
import ../pad/passage
import ../snippets/library { Library }
import ../snippets/template { Part }

// A passage as it was written, and what it had in each blank, by label.
pub data Example { draft_id: Text, text: Text, values: Map<Text, Text> }

pub type Proposal { pub readonly parts: List<Part>, pub readonly examples: List<Example> }
  // A proposed snippet can reproduce every passage it was learned from.
  claim every example in @examples { reproduces(@parts, example) }
  claim @examples.size >= 2

pub fn Proposal.checked(parts: List<Part>, examples: List<Example>) -> Proposal? {
  if examples.size >= 2 and examples.all(example => reproduces(parts, example)) {
    Proposal { parts, examples }
  } else {
    none
  }
}

fn reproduces(parts: [Part], example: Example) -> Bool {
  filled_in(parts, example).text() == example.text
}

// Expands the snippet just as the pad would, and fills each blank that Tab stops at.
pub fn filled_in(parts: [Part], example: Example) -> Document {
  var document = passage.expand(parts, Library(), _ => "")
  for stop in document.stops() {
    label = document.field_at(stop)?.label else continue
    document.fill(stop, example.values.get(label) else continue)
  }

  document
}
