import ../helpers { library_of, snippet_of }

fn text_of(library: Library, name: Str) -> Text {
  template.source_of(library.written_out([:include(name)]))
}

fn letters() -> Library {
  library_of([("a", `1{>b}{>c}`), ("b", `2{>c}`), ("c", `{Name}`)])
}

expect text_of(letters(), "a") == `12{Name}{Name}`

test "a snippet that includes itself is refused, with the loop" {
  var library = letters()
  expect library.save(snippet_of("d", `{>d}`)) fails Refusal.includes_itself(["d", "d"])
  expect library.save(snippet_of("b", `{>c}{>a}`), replacing: "b") fails Refusal.includes_itself([
    "b", "a", "b",
  ])
  expect library == letters()
}

test "a loop can't be hidden by a new abbreviation" {
  var library = letters()
  expect library.save(snippet_of("z", `{>b}`), replacing: "c") fails Refusal.includes_itself([
    "z", "b", "z",
  ])
  expect library.save(snippet_of("z", `{>c}`), replacing: "c") fails Refusal.includes_itself([
    "z", "z",
  ])
}

test "a renamed snippet is still included where it was" {
  var library = letters()
  library.save(snippet_of("z", "3"), replacing: "c")
  expect text_of(library, "a") == "1233"
  expect library.find("c") is none and library.includers_of("z") == ["a", "b"]
}

test "an abbreviation names one snippet, and an include names one that exists" {
  var library = letters()
  expect library.save(snippet_of("a", "x")) fails Refusal.taken("a")
  expect library.save(snippet_of("a", "x"), replacing: "b") fails Refusal.taken("a")
  expect library.save(snippet_of("d", `{>e}`)) fails Refusal.missing("e")
  expect library.remove("c") fails Refusal.still_included(["a", "b"])
  library.remove("a")
  expect library.snippets.size == 2
}

test "snippets that keep doubling are refused before they hang the page" {
  var library = library_of([("s0", "x")])
  for n in 1..=11 { library.save(snippet_of("s{n}", "\{>s{n - 1}}".repeat(2))) }
  expect library.save(snippet_of("s12", `{>s11}{>s11}`)) fails Refusal.too_long("s12")
}

test "a snippet may have exactly 10,000 parts, written out" {
  var library = library_of([("row", `{A}`.repeat(99))])
  library.save(snippet_of("full", `{>row}`.repeat(100)))
  expect library.save(snippet_of("over", `{>row}`.repeat(100) + "!")) fails Refusal.too_long("over")
}

type Name = a | b | c | d

fn reaches(library: Library, from: Str, to: Str) -> Bool {
  parts = library.find(from)?.parts else []
  from == to or parts.any(part => part is :include(next) and reaches(library, next, to))
}

test "an edit is refused just when it closes a loop" (edits: List<(Name, Name, Name?)>) {
  var library = library_of([("a", ""), ("b", ""), ("c", ""), ("d", "")])
  for (name, first, second) in edits {
    included = [first.name, (second else first).name]
    closes_loop = included.any(other => reaches(library, other, name.name))
    edited = snippet_of(name.name, included.map(other => "\{>{other}}").join(""))
    library.save(edited, replacing: name.name) catch refusal {
      expect closes_loop and refusal is :includes_itself(chain) and chain[0] == name.name
      continue
    }

    expect not closes_loop
  }
}

data Sketch { name: Name, included: Name? }
type Step = save(Sketch, replacing: Name?) | merge(Sketch, Sketch) | remove(Name)

// `version` tells each snippet from the others that have had its name.
data Row { sketch: Sketch, version: Int }

fn Row.snippet(self) -> Snippet {
  source = if @sketch.included is some(other) { "\{>{other.name}}" } else { "" }
  Snippet { ..snippet_of(@sketch.name.name, "{@version}{source}"), title: "No. {@version}" }
}

// Each name is used once, and following the includes from any row comes to an end.
fn is_allowed(rows: [Row]) -> Bool {
  rows.all(row => {
    var next = row.sketch.included
    for _ in Name.all {
      name = next else break
      next = (rows.first_where(it => it.sketch.name == name) else return false).sketch.included
    }

    next is none and rows.count(it => it.sketch.name == row.sketch.name) == 1
  })
}

fn rows_after(rows: [Row], step: Step, version: Int) -> List<Row> {
  match step {
    :save(sketch, replacing) => {
      var after = rows.filter(it => it.sketch.name != replacing) + [Row { sketch, version }]
      for edit row in after {
        if replacing is not none and row.sketch.included == replacing {
          row.sketch.included = sketch.name
        }
      }

      after
    }
    :merge(a, b) => rows.filter(it => it.sketch.name != a.name and it.sketch.name != b.name)
      + [Row { sketch: a, version }, Row { sketch: b, version }]
    :remove(name) => rows.filter(it => it.sketch.name != name)
  }
}

fn take_step(edit library: Library, step: Step, version: Int) {
  match step {
    :save(sketch, replacing) =>
      library.save((Row { sketch, version }).snippet(), replacing: replacing?.name)
    :merge(a, b) => library.merge([a, b].map(sketch => (Row { sketch, version }).snippet()))
    :remove(name) => library.remove(name.name)
  }
}

test "a library takes and refuses the same changes as a plain list" (steps: List<Step>) {
  var library = Library(), rows = List<Row>()
  for version, step in steps {
    wanted = rows_after(rows, step, version)
    if is_allowed(wanted) {
      take_step(edit library, step, version)
      rows = wanted
    } else {
      expect take_step(edit library, step, version) fails _
    }

    expect library.snippets.size == rows.size
    for row in rows { expect library.find(row.sketch.name.name) == row.snippet() }
  }
}
