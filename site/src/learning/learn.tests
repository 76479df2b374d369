import ../pad/change { Change }
import ../pad/pad { Pad }
import ../pad/passage
import ../snippets/library { Library }

fn proposals(texts: [Text]) -> List<Proposal> {
  propose(List.filled_by(texts.size, i => Source { draft_id: "draft {i}", text: texts[i] }))
}

fn learned(texts: [Text]) -> List<Text> { proposals(texts).map(it => template.source_of(it.parts)) }

fn letter(name: Str, order: Str, way: Str, last: Str) -> Text {
  "Hi {name},\nWe sent order {order} by {way} this morning. Enjoy it, {last}!"
}

test "what varied becomes a blank, and what varied together is linked" {
  texts = [
    "Nothing here", letter("Ann", "A-1", "post", "Ann"), letter("Bo Li", "B-2", "van", "Bo Li"),
  ]
  expect learned(texts) == [letter(`{Name}`, `{Order}`, `{Detail}`, `{Name}`)]
  expect proposals(texts)[0].examples.map(it => it.draft_id) == ["draft 1", "draft 2"]
}

test "places that differ even once aren't linked, and values that recur make a choice" {
  expect learned([
    letter("Ann", "1", "post", "Ann"), letter("Bo", "2", "van", "Bo"),
    letter("Cy", "3", "van", "Di"),
  ]) == [letter(`{Name}`, `{Order}`, `{Detail: van | post}`, `{Name 2}`)]
}

test "blanks are named for what they held" {
  expect learned([
    "Please pay $5 by March 3, or ring on Monday at 9:30, or write to a@x.org within 5 days.",
    "Please pay €1,200.50 by March 19, or ring on Friday at 2pm, or write to b@y.org within 14 days.",
  ])
    == [
      `Please pay {Amount} by {Date}, or ring on {Day} at {Time}, or write to {Email} within {Number} days.`,
    ]
}

test "a blank keeps a space that only some passages have before it" {
  texts: List<Text> = [
    "It was left there today,, and the key is in it.",
    "It was left there today, and the key is in it.",
  ]
  expect learned(texts) == [`It was left there today,{Detail} the key is in it.`]
}

// Expands a proposal in the pad, and types an example's values a key at a time.
fn retyped(proposal: Proposal, example: Example) -> Text {
  var sheet = Pad {}
  _ = sheet.insert(passage.expand(proposal.parts, Library(), _ => ""))
  while sheet.active_field() is some(field) {
    value = example.values[field.label]
    _ = sheet.apply(Change { span: sheet.selection, typed: "" })
    for key in value.chars {
      _ = sheet.apply(Change { span: sheet.selection, typed: "{key}" })
    }

    _ = sheet.go_forward()
  }

  sheet.document.text()
}

test "a name and the date on the line below can be typed back into a proposal" {
  texts = ["Ann\nMarch 3", "Bob\nMarch 9"].map(
    it => "The goods were counted by {it}\nThey were then signed for by {it}\nKeep this note safe."
  )
  proposal = proposals(texts)[0]
  expect retyped(proposal, proposal.examples[0]) == texts[0]
}

table Scrap | text: Str {
  nothing   | ""
  name      | "Zoë"
  article   | "the"
  month     | "May"
  brace     | `{x|y}`
  comma     | ","
  stop      | "."
  line      | "\n"
  time      | "9:30"
}

type Edit = swap(u8, Scrap) | add(u8, Scrap) | attach(u8, Scrap)

fn edited(edits: [Edit]) -> Text {
  var words = "Dear Al,\nThe \{red} box is at the desk. It was left at 1:15 today in May, and the key is in it.".split(
    ' '
  )
    .list()
    .map(it => "{it}")
  for change in edits.first_items(5) {
    match change {
      :swap(at, scrap) => words[at % words.size] = scrap.text
      :add(at, scrap) => words.insert(at % words.size, scrap.text)
      :attach(at, scrap) => words[at % words.size] += scrap.text
    }
  }

  words.join(" ")
}

// Proposal.checked would hide a fault here by dropping the proposal.
test "every repeat becomes a snippet that survives the editor" (a: [Edit], b: [Edit], c: [Edit]) {
  texts = [edited(a), "{edited(b)}\n{edited(c)}"]
  found = proposals(texts)
  expect found.size == repeats.find(tokenize(texts)).size
  for proposal in found {
    saved = template.parse(template.source_of(proposal.parts))
    for example in proposal.examples {
      text = saved
        .map(part => match part {
          :wording(wording) => wording
          :blank(blank) => example.values[blank.label]
          else => panic("only wording and blanks are learned")
        })
        .join("")
      expect text == example.text and texts.any(it => it.contains(text))
    }
  }
}

// A value with a line break would only be typed into the first of its copies.
test "every passage can be typed back, a line to a blank" (a: [Edit], b: [Edit], c: [Edit]) {
  for proposal in proposals([edited(a), edited(b), edited(c)].map(it => it.replace(" in ", "\n"))) {
    for example in proposal.examples {
      expect example.values.all((_, value) => not value.has('\n'))
      expect retyped(proposal, example) == example.text
    }
  }
}
