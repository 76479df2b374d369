// A person's snippets, and the changes that are refused.
import json { Json }
import ./nesting
import ./snippet { Snippet }
import ./template { Part }

// Thirty snippets that each include the last one twice would hang the page, with no loop among
// them.
const max_parts = 10_000

pub type Refusal =
  | includes_itself(chain: List<Text>)
  | taken(abbreviation: Text)
  | missing(abbreviation: Text)
  | still_included(by: List<Text>)
  | too_long(abbreviation: Text)

pub type Library { pub readonly snippets: List<Snippet> }
  // By nesting.order_rules_out_loops, this means that no snippet includes itself.
  claim nesting.is_in_order(@snippets)

pub Library is Json

pub fn Library.new() -> Library { Library { snippets: [] } }

pub fn Library.from_snippets(snippets: [Snippet]) -> Library fails Refusal {
  var names = Set<Text>()
  for snippet in snippets {
    if not names.add(snippet.abbreviation) { fail Refusal.taken(snippet.abbreviation) }
  }

  ordered = nesting.put_in_order(snippets) catch found {
    fail Refusal.includes_itself(found.chain.map(link => "{link.abbreviation}"))
  }

  check_includes(ordered)
  Library { snippets: ordered }
}

fn check_includes(ordered: [Snippet]) fails Refusal {
  var sizes = Map<Text, Int>()
  for snippet in ordered {
    var size = snippet.parts.size
    for part in snippet.parts {
      if part is :include(name) { size += sizes.get(name) else fail Refusal.missing(name) }
    }

    if size > max_parts { fail Refusal.too_long(snippet.abbreviation) }
    sizes[snippet.abbreviation] = size
  }
}

pub fn Library.find(self, abbreviation: Str) -> read Snippet? {
  @snippets.first_where(snippet => snippet.abbreviation == abbreviation)
}

pub fn Library.includers_of(self, abbreviation: Str) -> List<Text> {
  @snippets.filter(it => it.includes(abbreviation)).map(it => "{it.abbreviation}").sorted()
}

// Adds a snippet, or puts it in the place of another. Those that included the other then include
// it.
pub fn Library.save(edit self, snippet: Snippet, replacing: Str? = none) fails Refusal {
  claim if fails { identical(self, old self) }

  // With the new snippet first, any loop is shown starting from it.
  var all: List<Snippet> = [snippet]
  all.append(@snippets.filter(other => other.abbreviation != replacing))
  if replacing is some(old_name) { rename_includes(edit all, old_name, snippet.abbreviation) }
  self = Library.from_snippets(all)
}

fn rename_includes(edit snippets: List<Snippet>, from: Str, to: Str) {
  for edit snippet in snippets {
    for edit part in snippet.parts {
      if part == :include(from) { part = :include(to) }
    }
  }
}

// Adds all of these or none, in the place of any that have the same abbreviations.
pub fn Library.merge(edit self, added: [Snippet]) fails Refusal {
  claim if fails { identical(self, old self) }

  kept = @snippets.filter(own => not added.any(it => it.abbreviation == own.abbreviation))
  self = Library.from_snippets(added + kept)
}

pub fn Library.remove(edit self, abbreviation: Str) fails Refusal {
  claim if fails { identical(self, old self) }

  includers = @includers_of(abbreviation)
  if not includers.is_empty() { fail Refusal.still_included(includers) }
  self = Library.from_snippets(@snippets.filter(it => it.abbreviation != abbreviation))
}

// The parts, with each snippet that they include written out in its place.
pub fn Library.written_out(self, parts: [Part]) -> List<Part> {
  parts.flat_map(part => {
    if part is :include(name) and @find(name) is some(inner) {
      @written_out(inner.parts)
    } else {
      [part]
    }
  })
}

pub fn Refusal.message(self) -> Text {
  match self {
    :includes_itself(chain) => "A snippet can’t include itself: {chain.join(" → ")}"
    :taken(name) => "Another snippet already uses “{name}”."
    :missing(name) => "There’s no snippet “{name}” to include."
    :still_included(by) => "It’s included in {by.join(", ")}. Take it out of there first."
    :too_long(name) => "“{name}” would have over {max_parts.with_commas()} parts, written out."
  }
}
