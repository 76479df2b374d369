import ../helpers { passage_of }

// Each stretch has blanks of its own, as it would if a line had once divided them.
fn draft_of(stretches: [Str]) -> Document {
  var draft = Document()
  for source in stretches {
    end = draft.text().size
    draft.overwrite(Span.at(end), "\n---\n")
    _ = draft.insert(Span.at(end + 5), passage_of(source))
    draft.overwrite(Span { from: end, to: end + 5 }, "")
  }

  draft
}

// The passage takes the place of what's from the draft's first star to its last.
fn joined(stretches: [Str], source: Str) -> Text {
  var draft = draft_of(stretches)
  (some(from), some(last)) =
    (draft.text().find('*'), draft.text().find_last('*')) else panic("there's no star")
  _ = draft.insert(Span { from, to: last + 1 }, passage_of(source))
  draft.text()
}

test "a blank joins the nearest copy before it, or else the nearest after" {
  expect joined([`{N: a}`, `{n: b} far *`, `{N: c}`], `{N}`) == "ab far bc"
  expect joined([`* {M: a}`, `{n: b}`, `{N: c}`], `{N}`) == "b abc"
}

test "nothing joins across a dividing line" {
  expect joined([`{N: a}`, "\n---\n*\n---\n", `{N: b}`], `{N}`) == "a\n---\n[N]\n---\nb"
  expect joined([`{N: a}`, "\n---\n* ", `{N: b}`], `{N}`) == "a\n---\nb b"
  expect joined([`{N: a}`, "\n--\n--- x\n*"], `{N}`) == "a\n--\n--- x\na"
}

test "a snippet's own line divides too, and its copies on both sides stay linked" {
  expect joined([`{N: a}{M: b}`, "\n*"], "\{N}\n---\n\{M}") == "ab\na\n---\n[M]"
  expect joined(["*\n", `{N: a}{M: b}`], "\{N}\n---\n\{M}") == "[N]\n---\nb\nab"
  expect joined([`{N: a}`, "\n*\n", `{N: b}`], "\{N}\n---\n\{N}") == "a\na\n---\na\nb"
}

test "what the passage replaces doesn't count, whether it's a copy or a line" {
  expect joined([`{N: a}`, `*{N: b}*`], `{N}`) == "aa"
  expect joined([`{N: b*c} *`], `{N}`) == "b[N]"
  expect joined([`{N: a} *`, "\n---\n*"], `{N}`) == "a a"
}

test "a date neither joins nor is joined" {
  expect joined([`{@today} *`], `{Date}`) == "1 May [Date]"
  expect joined([`{Date: soon} *`], `{@today}`) == "soon 1 May"
}

test "a passage's own blank neither joins nor is joined, and doesn't hide one that can be" {
  expect joined([`{N: a} *`], `{N} {+n}`) == "a [N] [N]"
  expect joined([`{+N: a} *`], each(`{N}`, `{+N}`)) == "a [N]"
  expect joined([`{N: a}`, `{+N: b} *`], `{N}`) == "ab a"
}

test "the letter's blank keeps its label and its text, and gains the options" {
  value = each(none, some(""), some("x"))
  var draft = passage_of(`{Size: S | M}`)
  if value is some(text) { draft.fill(0, text) }
  for source in [`{size: XL}`, `{SIZE: L | S | XS}`] {
    _ = draft.insert(Span.at(draft.text().size), passage_of(source))
  }

  expect draft.text() == (value else "[Size]").repeat(3)
  expect draft.link_count(0) == 3 and draft.field_at(0)?.options == ["S", "M", "L", "XS"]
}
