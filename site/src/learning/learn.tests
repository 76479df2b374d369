import ../change { Change }
import ../pad/pad { Pad }
import ../pad/passage
import ../pad/pieces { Piece }
import ../snippets/library { Library }

fn proposals(texts: [Text]) -> List<Proposal> {
  propose(List.filled_by(texts.size, i => Source { draft_id: "draft {i}", text: texts[i] }))
}

fn learned(texts: [Text]) -> List<Text> { proposals(texts).map(it => template.source_of(it.parts)) }

fn letter(name: Str, order: Str, way: Str, last: Str) -> Text {
  "Hi {name},\nWe sent order {order} by {way} this morning. Enjoy it, {last}!"
}

test "what varied becomes a blank, and what varied together is linked" {
  texts = [
    "Nothing here", letter("Ann", "A-1", "post", "Ann"), letter("Bo Li", "B-2", "van", "Bo Li"),
  ]
  expect learned(texts) == [letter(`{Name}`, `{Order}`, `{Detail}`, `{Name}`)]
  expect proposals(texts)[0].examples.map(it => it.draft_id) == ["draft 1", "draft 2"]
}

test "places that differ even once aren't linked, and values that recur make a choice" {
  expect learned([
    letter("Ann", "1", "post", "Ann"), letter("Bo", "2", "van", "Bo"),
    letter("Cy", "3", "van", "Di"),
  ]) == [letter(`{Name}`, `{Order}`, `{Detail: van | post}`, `{Name 2}`)]
}

test "blanks are named for what they held" {
  expect learned([
    "Please pay $5 by March 3, or ring on Monday at 9:30, or write to a@x.org within 5 days.",
    "Please pay €1,200.50 by March 19, or ring on Friday at 2pm, or write to b@y.org within 14 days.",
  ])
    == [
      `Please pay {Amount} by {Date}, or ring on {Day} at {Time}, or write to {Email} within {Number} days.`,
    ]
}

test "a blank keeps a space that only some passages have before it" {
  texts: List<Text> = [
    "It was left there today,, and the key is in it.",
    "It was left there today, and the key is in it.",
  ]
  expect learned(texts) == [`It was left there today,{Detail} the key is in it.`]
}

// Expands a proposal in the pad, and types an example's values a key at a time.
fn retyped(proposal: Proposal, example: Example) -> Text {
  var sheet = Pad {}
  retype(edit sheet, proposal, example)
  sheet.document.text()
}

fn retype(edit sheet: Pad, proposal: Proposal, example: Example) {
  _ = sheet.insert(passage.expand(proposal.parts, Library(), _ => ""))
  while sheet.active_field() is some(field) {
    value = example.values[field.label]
    _ = sheet.apply(Change { span: sheet.selection, typed: "" })
    for key in value.chars {
      _ = sheet.apply(Change { span: sheet.selection, typed: "{key}" })
    }

    _ = sheet.go_forward()
  }
}

test "a name and the date on the line below can be typed back into a proposal" {
  texts = ["Ann\nMarch 3", "Bob\nMarch 9"].map(
    it => "The goods were counted by {it}\nThey were then signed for by {it}\nKeep this note safe."
  )
  proposal = proposals(texts)[0]
  expect retyped(proposal, proposal.examples[0]) == texts[0]
}

table Scrap | text: Str {
  nothing   | ""
  name      | "Zoë"
  article   | "the"
  month     | "May"
  brace     | `{x|y}`
  comma     | ","
  stop      | "."
  line      | "\n"
  time      | "9:30"
}

type Edit = swap(u8, Scrap) | add(u8, Scrap) | attach(u8, Scrap)

fn edited(edits: [Edit]) -> Text {
  var words = "Dear Al,\nThe \{red} box is at the desk. It was left at 1:15 today in May, and the key is in it.".split(
    ' '
  )
    .list()
    .map(it => "{it}")
  for change in edits.first_items(5) {
    match change {
      :swap(at, scrap) => words[at % words.size] = scrap.text
      :add(at, scrap) => words.insert(at % words.size, scrap.text)
      :attach(at, scrap) => words[at % words.size] += scrap.text
    }
  }

  words.join(" ")
}

// Proposal.checked would hide a fault here by dropping the proposal.
test "every repeat becomes a snippet that survives the editor" (a: [Edit], b: [Edit], c: [Edit]) {
  texts = [edited(a), "{edited(b)}\n{edited(c)}"]
  found = proposals(texts)
  expect found.size == repeats.find(tokenize(texts)).size
  for proposal in found {
    saved = template.parse(template.source_of(proposal.parts))
    for example in proposal.examples {
      text = saved
        .map(part => match part {
          :wording(wording) => wording
          :blank(blank) => example.values[blank.name()]
          else => panic("only wording and blanks are learned")
        })
        .join("")
      expect text == example.text and texts.any(it => it.contains(text))
    }
  }
}

// A value with a line break would only be typed into the first of its copies.
test "every passage can be typed back, a line to a blank" (a: [Edit], b: [Edit], c: [Edit]) {
  for proposal in proposals([edited(a), edited(b), edited(c)].map(it => it.replace(" in ", "\n"))) {
    for example in proposal.examples {
      expect example.values.all((_, value) => not value.has('\n'))
      expect retyped(proposal, example) == example.text
    }
  }
}

fn learned_in(pieces: List<Piece>) -> List<Proposal> {
  propose(sources_in("one", Document.made_of(pieces, [])))
}

fn parcel(number: Str, way: Str) -> Text {
  "Please note that parcel {number} left our main warehouse by {way} early this morning."
}

test "a blank is marked just when its text differed in one letter, whoever wrote the line" {
  (between, mark) = each(
    ([Piece.typed("\n")].list(), "+"),
    ([Piece.typed("\n--\n")].list(), "+"),
    ([Piece.expanded("\nPS\n", none)].list(), "+"),
    ([Piece.typed("\n---\n")].list(), ""),
    ([Piece.expanded("\n---\n", none)].list(), ""),
    ([Piece.typed("\n\t--- \n")].list(), ""),
    ([Piece.typed("\n-"), :expanded("--", none), :typed("\n")].list(), ""),
  )
  pieces = [Piece.typed(parcel("A-1", "van"))] + between + [Piece.typed(parcel("B-2", "van"))]
  expect learned_in(pieces).map(it => template.source_of(it.parts))
    == [parcel("\{{mark}Parcel}", "van")]
}

test "a blank that differed only between letters isn't marked, beside one that is" {
  text = "{parcel("A-1", "van")}\n{parcel("B-2", "van")}\n---\n{parcel("C-3", "post")}"
  expect learned_in([:typed(text)]).map(it => template.source_of(it.parts))
    == [parcel(`{+Parcel}`, `{Detail: van | post}`)]
}

fn with_footer(above: Str, below: Str) -> Text {
  "We have now sent you parcel {above} by road today.\n---\nPlease quote case {below} when you write."
}

test "in a passage that runs over a line, it's the letter of each copy that counts" {
  (first, second, wanted) = each(
    ("3", "4", with_footer(`{Parcel}`, `{Case}`)),
    ("1", "2", with_footer(`{+Parcel}`, `{+Parcel}`)),
  )
  text = "{with_footer("1", first)}\n{with_footer("2", second)}"
  expect learned_in([:typed(text)]).map(it => template.source_of(it.parts)) == [wanted]
}

table Way | text: Str {
  van     | "van"
  post    | "post"
  air     | "air mail"
}

type Line { is_first_parcel: Bool, way: Way, starts_letter: Bool }
type Lines = List<Line> where 2 <= it.size <= 6

test "used again and again in one letter, a proposal gives back all that it learned there" (
  lines: Lines,
) {
  var letters: List<List<Text>> = [[]]
  for line in lines {
    if line.starts_letter { letters.push([]) }
    letters[letters.size - 1].push(
      parcel(if line.is_first_parcel { "A-1" } else { "B-2" }, line.way.text)
    )
  }

  // Each line has a stretch to itself, so that no two are taken for one passage.
  var pieces = List<Piece>()
  for written in letters {
    for text in written { pieces.extend([:typed(text), :expanded("\n", none)]) }
    pieces.push(:expanded("---\n", none))
  }

  [proposal] = learned_in(pieces) else panic("the lines have one pattern")
  var sheet = Pad {}, next = 0
  for written in letters {
    for _ in written {
      retype(edit sheet, proposal, proposal.examples[next])
      _ = sheet.apply(Change { span: sheet.selection, typed: "\n" })
      next += 1
    }

    _ = sheet.apply(Change { span: sheet.selection, typed: "---\n" })
  }

  expect sheet.document.text() == Document.made_of(pieces, []).text()
}

test "so does one whose passages differ in any way" (a: [Edit], b: [Edit], c: [Edit]) {
  for proposal in learned_in([:typed([edited(a), edited(b), edited(c)].join("\n"))]) {
    var sheet = Pad {}
    for example in proposal.examples {
      retype(edit sheet, proposal, example)
      _ = sheet.apply(Change { span: sheet.selection, typed: "\n" })
    }

    expect sheet.document.text() == proposal.examples.map(it => "{it.text}\n").join("")
  }
}
