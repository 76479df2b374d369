import ../helpers { library_of, passage_of }
import ../snippets/library { Refusal }
import ./pad { Pad }

const small_date = "lundi"

// Expands `source` between two other passages, as if its abbreviation and a space had been typed.
fn expanded(above: Str, source: Str, below: Str, adds_capital: Bool) -> Pad {
  var document = Document()
  _ = document.insert(Span.at(0), passage_of(above, date: small_date))
  from = document.text().size
  document.overwrite(Span.at(from), "Ab ")
  _ = document.insert(Span.at(from + 3), passage_of(below, date: small_date))
  var pad = Pad { document, selection: Span.at(from + 3) }
  _ = pad.expand(Span { from, to: from + 2 }, passage_of(source, date: small_date), adds_capital)
  pad
}

fn with_capital(source: Str, above: Str = "", below: Str = "") -> Text {
  expanded(above, source, below, true).document.text().trim_suffix(" ")
}

test "any white space, opening bracket or quote is passed over" {
  for mark in " \t\n\u{a0}\u{202f}([\"'“‘«„‚‹»”’「".chars {
    expect with_capital("{mark}{mark}so so") == "{mark}{mark}So so"
  }

  expect with_capital(`{{so}`) == `{So}`
}

test "any other first character is left alone, and so is all that follows it" {
  source =
    each("ßa", "ﬁne", "ŉa", "So so", "2nd", "-a", ")a", "¿a", "<b>", "ⓐa", "名a", "🙂a", "(", "")
  expect with_capital(source, below: "more") == "{source} more"
}

expect with_capital("e\u{301}tat") == "E\u{301}tat"
expect with_capital("ǆep") == "ǅep"

test "a date gets the capital, unless the passage has it twice" {
  expect with_capital(`{@today} or {@tomorrow}`) == "Lundi or lundi"
  expect with_capital(`{@today} or {@today}`) == "lundi or lundi"
}

test "a blank that the letter has is left alone, whatever the snippet's first value is" {
  expect with_capital(`{When: noon}.`, above: `by {When: dusk} `) == "by dusk dusk."
  expect with_capital(`{When: noon}.`, below: `by {When}`) == "[When].by [When]"
  expect with_capital(`{+When: noon}.`, above: `by {When: dusk} `) == "by dusk Noon."
  expect with_capital(`{When: noon}.`, above: "\{When: dusk}\n---\n") == "dusk\n---\nNoon."
}

test "after a blank that arrives emptied, the first letter is the next one" {
  var pad = Pad {}
  _ = pad.insert(passage_of(`<{Title}>`))
  pad.fill("")
  _ = pad.insert(passage_of("Ab"))
  _ = pad.expand(Span { from: 3, to: 5 }, passage_of(`{Title: dr} call me`), true)
  expect pad.document.text() == "<>  Call me"
}

test "an include still has to match by case" {
  expect library_of([("pls", "please"), ("ps", `{>Pls}`)]) fails Refusal.missing("Pls")
}

// Two of the capitals take more or fewer bytes than their small letters do.
table Bit | source: Str   | small: Str | capital: Str {
  space   | " "           | " "        | " "
  bracket | "("           | "("        | "("
  digit   | "2"           | "2"        | "2"
  word    | "ab"          | "ab"       | "Ab"
  shorter | "ıb"          | "ıb"       | "Ib"
  longer  | "ɐb"          | "ɐb"       | "Ɐb"
  sharp   | "ßb"          | "ßb"       | "ßb"
  label   | `{name}`      | "[name]"   | "[name]"
  preset  | `{When: “ɐb}` | "“ɐb"      | "“Ɐb"
  quote   | `{Mark: “}`   | "“"        | "“"
  date    | `{@today}`    | "lundi"    | "Lundi"
}

type Bits = List<Bit> where it.size <= 4

fn source_of(bits: [Bit]) -> Text { bits.map(bit => bit.source).join("") }

fn shown(bits: [Bit]) -> Text { bits.map(bit => bit.small).join("") }

test "the capital changes just the first letter, as in a plain model" (
  above: Bits,
  bits: Bits,
  below: Bits,
) {
  plain = expanded(source_of(above), source_of(bits), source_of(below), false)
  pad = expanded(source_of(above), source_of(bits), source_of(below), true)

  var wanted = shown(bits)
  if bits.find_where(bit => bit is not :space | :bracket | :quote) is some(at) {
    first = bits[at]
    is_linked = (first == :preset and (above + bits + below).count(it => it == first) > 1)
      or (first == :date and bits.count(it => it == first) > 1)
    if not is_linked {
      wanted = shown(bits[..at]) + first.capital + shown(bits[at + 1..])
    }
  }

  (text, plain_text) = (pad.document.text(), plain.document.text())
  expect text == shown(above) + wanted + plain_text[shown(above + bits).size..]
  expect pad.document.pieces.map(it => (it is :typed(_), it.field(), it.passage()))
    == plain.document.pieces.map(it => (it is :typed(_), it.field(), it.passage()))
  expect pad.document.stops() == plain.document.stops() and pad.active == plain.active
  expect text[..pad.selection.from].char_count() == plain_text[..plain.selection.from].char_count()
  expect text[..pad.selection.to].char_count() == plain_text[..plain.selection.to].char_count()
}
