// A snippet that's been learned from passages, and the evidence for it.
import ../pad/document { Document }
import ../pad/passage
import ../snippets/entry { Entry }
import ../snippets/library { Library }
import ../snippets/template { Part }
import ./abbreviate { abbreviation_for }

// A passage as it was written, and what it had in each blank, by name.
pub data Example {
  draft_id: Text,
  text: Text,
  values: Map<Text, Text>,
  // The name and the letter of each copy of a blank. A passage may run over a dividing line.
  copies: List<(Text, Int)> = [],
}

pub type Proposal { pub readonly parts: List<Part>, pub readonly examples: List<Example> }
  // A proposed snippet can reproduce every passage it was learned from.
  claim every example in @examples { reproduces(@parts, example) }
  claim @examples.size >= 2
  // It's saved by way of the editor's text, and owes nothing to the date or to other snippets.
  claim survives_editor(@parts)
  claim @parts.all(is_fixed)
  // Used again in one letter, it asks afresh for just the blanks that need new text there.
  claim every part in @parts {
    if part is :blank(blank) {
      blank.is_own() == differs_in_a_letter(blank.name(), @examples)
    }
  }

pub spec fn differs_in_a_letter(name: Text, examples: [Example]) -> Bool {
  any a in examples {
    any b in examples {
      a.draft_id == b.draft_id
        and a.values.get(name) != b.values.get(name)
        and any place in a.copies { place.0 == name and b.copies.has(place) }
    }
  }
}

// The blanks whose text differed between two passages in one letter.
pub fn names_to_mark(examples: [Example]) -> Set<Text> {
  claim every name: Text { result.has(name) == differs_in_a_letter(name, examples) }

  uses = examples.flat_map(example => example.copies.map(((name, letter)) => Use {
    draft_id: example.draft_id,
    letter,
    name,
    value: example.values.get(name),
  }))

  names_that_differ(uses)
}

data Use { draft_id: Text, letter: Int, name: Text, value: Text? }

fn names_that_differ(uses: [Use]) -> Set<Text> {
  claim every name: Text {
    result.has(name) == any a in uses {
      any b in uses {
        a.name == name
          and b.name == name
          and a.draft_id == b.draft_id
          and a.letter == b.letter
          and a.value != b.value
      }
    }
  }

  var latest = Map<(Text, Int, Text), Use>()
  for use in uses {
    invariant every key, kept in latest {
      uses.has(kept) and key == (kept.draft_id, kept.letter, kept.name)
    }

    latest[(use.draft_id, use.letter, use.name)] = use
  }

  Set.of(
    uses
      .filter(it => it.value != latest[(it.draft_id, it.letter, it.name)].value)
      .map(it => it.name)
  )
}

pub fn Proposal.checked(parts: List<Part>, examples: List<Example>) -> Proposal? {
  claim if result is some(proposal) { identical(proposal.examples, examples) }

  marked = names_to_mark(examples)
  if examples.size >= 2
      and examples.all(example => reproduces(parts, example))
      and survives_editor(parts)
      and parts.all(is_fixed)
      and parts.all(part => if part is :blank(it) {
        it.is_own() == marked.has(it.name())
      } else {
        true
      }) {
    Proposal { parts, examples }
  } else {
    none
  }
}

// What the editor opens with when a proposal is accepted.
pub fn Proposal.to_entry(self, library: Library) -> Entry {
  Entry { abbreviation: abbreviation_for(@parts, library), source: template.source_of(@parts) }
}

// The snippet that's saved reproduces the passages too, whatever its abbreviation and title are.
pub proof fn saved_snippet_reproduces(proposal: Proposal, library: Library, entry: Entry) {
  claim if proposal.to_entry(library) returns opened
      and entry.source == opened.source
      and entry.to_snippet(library) returns saved {
    saved.parts == proposal.parts
      and every example in proposal.examples { reproduces(saved.parts, example) }
  }
}

fn survives_editor(parts: [Part]) -> Bool {
  read_back = template.parse(template.source_of(parts)) catch _ { return false }
  read_back == parts
}

fn is_fixed(part: Part) -> Bool { part is :wording(_) | :blank(_) }

fn reproduces(parts: [Part], example: Example) -> Bool {
  filled_in(parts, example).text() == example.text
}

// Expands the snippet just as the pad would, and fills each blank that Tab stops at.
pub fn filled_in(parts: [Part], example: Example) -> Document {
  var document = passage.expand(parts, Library(), _ => "")
  for stop in document.stops() {
    label = document.field_at(stop)?.label else continue
    document.fill(stop, example.values.get(label) else continue)
  }

  document
}
