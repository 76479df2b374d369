// A person's snippets, and the changes that are refused.
import json { Json }
import ./nesting
import ./snippet { Snippet }
import ./template { Part }

// Thirty snippets that each include the last one twice would hang the page, with no loop among
// them.
const max_parts = 10_000

pub type Refusal =
  | includes_itself(chain: List<Text>)
  | taken(abbreviation: Text)
  | missing(abbreviation: Text)
  | still_included(by: List<Text>)
  | too_long(abbreviation: Text)

pub type Library { pub readonly snippets: List<Snippet> }
  // By nesting.order_rules_out_loops, this means that no snippet includes itself.
  claim nesting.is_in_order(@snippets)
  claim has_distinct_names(@snippets)
  claim has_all_includes(@snippets)

pub Library is Json

fn has_distinct_names(snippets: [Snippet]) -> Bool {
  claim result == snippets.all_distinct(snippet => snippet.abbreviation)

  every i in 0..snippets.size {
    every j in 0..i { snippets[j].abbreviation != snippets[i].abbreviation }
  }
}

fn has_all_includes(snippets: [Snippet]) -> Bool {
  snippets.all(snippet => snippet.parts.all(part => is_known(part, snippets)))
}

fn is_known(part: Part, snippets: [Snippet]) -> Bool {
  if part is :include(name) { has_name(snippets, name) } else { true }
}

fn has_name(snippets: [Snippet], name: Str) -> Bool {
  snippets.any(snippet => snippet.abbreviation == name)
}

pub fn Library.new() -> Library { Library { snippets: [] } }

pub fn Library.from_snippets(snippets: [Snippet]) -> Library fails Refusal {
  claim if succeeds { is_permutation(result.snippets, snippets) }
  claim fails Refusal.taken(_) == not has_distinct_names(snippets)
  claim if fails Refusal.missing(_) { not has_all_includes(snippets) }
  claim if fails Refusal.includes_itself(chain) { names_a_loop(chain, snippets) }
  claim never fails Refusal.still_included(_)

  check_names(snippets)
  ordered = nesting.put_in_order(snippets) catch found {
    fail Refusal.includes_itself(found.chain.map(link => "{link.abbreviation}"))
  }

  check_includes(ordered)
  Library { snippets: ordered }
}

spec fn names_a_loop(chain: [Text], snippets: [Snippet]) -> Bool {
  chain.size >= 2 and chain[0] == chain[chain.size - 1] and every i in 1..chain.size {
    any link in snippets {
      link.abbreviation == chain[i - 1] and link.includes(chain[i])
    }
  }
}

fn check_names(snippets: [Snippet]) fails Refusal {
  claim succeeds == has_distinct_names(snippets)
  claim if fails refusal { refusal is :taken(name) and has_name(snippets, name) }

  var names = Set<Text>()
  for i, snippet in snippets {
    invariant every name: Text { names.has(name) == has_name(snippets[..i], name) }

    if not names.add(snippet.abbreviation) { fail Refusal.taken(snippet.abbreviation) }
  }
}

fn check_includes(ordered: [Snippet]) fails Refusal {
  proved require nesting.is_in_order(ordered)
  claim if succeeds { has_all_includes(ordered) }
  claim if fails refusal {
    refusal is :too_long(_) or (refusal is :missing(_) and not has_all_includes(ordered))
  }

  var sizes = Map<Text, Int>()
  for i, snippet in ordered {
    invariant every name: Text { sizes.has(name) == has_name(ordered[..i], name) }
    invariant every done in ordered[..i] { done.parts.all(part => is_known(part, ordered)) }

    var size = snippet.parts.size
    for part in snippet.parts {
      if part is :include(name) { size += sizes.get(name) else fail Refusal.missing(name) }
    }

    if size > max_parts { fail Refusal.too_long(snippet.abbreviation) }
    sizes[snippet.abbreviation] = size
  }
}

pub fn Library.find(self, abbreviation: Str) -> read Snippet? {
  claim if result is some(found) { found.abbreviation == abbreviation and @snippets.has(found) }
  claim every own in @snippets {
    if own.abbreviation == abbreviation { result == own }
  }

  @snippets.first_where(snippet => snippet.abbreviation == abbreviation)
}

pub fn Library.includers_of(self, abbreviation: Str) -> List<Text> {
  @snippets.filter(it => it.includes(abbreviation)).map(it => "{it.abbreviation}").sorted()
}

// Adds a snippet, or puts it in the place of another. Those that included the other then include
// it.
pub fn Library.save(edit self, snippet: Snippet, replacing: Str? = none) fails Refusal {
  spec others = (old @snippets).filter(other => other.abbreviation != replacing)
  claim if fails { identical(self, old self) }
  claim if succeeds {
    @snippets.size == others.size + 1 and every wanted in [snippet] + others {
      any saved in @snippets { is_renamed(wanted, saved, replacing, snippet.abbreviation) }
    }
  }

  // With the new snippet first, any loop is shown starting from it.
  var all: List<Snippet> = [snippet]
  all.append(@snippets.filter(other => other.abbreviation != replacing))
  if replacing is some(old_name) { rename_includes(edit all, old_name, snippet.abbreviation) }
  self = Library.from_snippets(all)
}

// Whether two snippets are the same, except that each include of `from` has become one of `to`.
pub spec fn is_renamed(before: Snippet, after: Snippet, from: Str?, to: Str) -> Bool {
  after.abbreviation == before.abbreviation
    and after.title == before.title
    and after.parts.size == before.parts.size
    and every i, part in before.parts {
      if part is :include(name) and name == from {
        after.parts[i] is :include(renamed) and renamed == to
      } else {
        after.parts[i] == part
      }
    }
}

fn rename_includes(edit snippets: List<Snippet>, from: Str, to: Str) {
  claim snippets.size == (old snippets).size
  claim every i, before in old snippets { is_renamed(before, snippets[i], from, to) }

  snippets = snippets.map(snippet => Snippet {
    ..snippet,
    parts: snippet.parts.map(part => if part == :include(from) { Part.include(to) } else { part }),
  })
}

// Adds all of these or none, in the place of any that have the same abbreviations.
pub fn Library.merge(edit self, added: [Snippet]) fails Refusal {
  claim if fails { identical(self, old self) }
  claim if succeeds {
    every snippet: Snippet {
      @snippets.has(snippet)
        == (added.has(snippet)
          or ((old @snippets).has(snippet) and not has_name(added, snippet.abbreviation)))
    }
  }

  kept = @snippets.filter(own => not added.any(it => it.abbreviation == own.abbreviation))
  self = Library.from_snippets(added + kept)
}

pub fn Library.remove(edit self, abbreviation: Str) fails Refusal {
  claim if fails { identical(self, old self) }
  claim fails == (old @snippets).any(it => it.includes(abbreviation))
  claim if succeeds {
    @snippets == (old @snippets).filter(it => it.abbreviation != abbreviation)
  }

  includers = @includers_of(abbreviation)
  if not includers.is_empty() { fail Refusal.still_included(includers) }
  if @snippets.find_where(it => it.abbreviation == abbreviation) is some(at) {
    @snippets.remove(at)
  }
}

// The parts, with each snippet that they include written out in its place.
pub fn Library.written_out(self, parts: [Part]) -> List<Part> {
  claim if not parts.any(part => part is :include(_)) { result == parts }
  claim every part in result {
    if part is :include(name) { not has_name(@snippets, name) }
  }

  parts.flat_map(part => {
    if part is :include(name) and @find(name) is some(inner) {
      @written_out(inner.parts)
    } else {
      [part]
    }
  })
}

pub fn Refusal.message(self) -> Text {
  match self {
    :includes_itself(chain) => "A snippet can’t include itself: {chain.join(" → ")}"
    :taken(name) => "Another snippet already uses “{name}”."
    :missing(name) => "There’s no snippet “{name}” to include."
    :still_included(by) => "It’s included in {by.join(", ")}. Take it out of there first."
    :too_long(name) => "“{name}” would have over {max_parts.with_commas()} parts, written out."
  }
}
