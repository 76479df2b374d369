import unicode
import ../helpers { copy_of, library_of }
import ./passage
import ./pieces { Piece }

fn snippets() -> Library {
  library_of([
    ("hi", `Hi {Name}, {Day}. Bye {Name}!`),
    ("ty", "Thank you"),
    ("two", `{A}{B}/{A}`),
    ("yo", `Hi {Who}, {When}. Bye {Who}!`),
  ])
}

fn passage_for(name: Str) -> Document { passage.expand([:include(name)], snippets(), _ => "") }

// Edits the text as a browser would, and tells the pad only what a browser does.
fn Pad.replace_text(edit self, span: Span, typed: Str) {
  before = @document.text()
  _ = @follow(before[..span.from] + typed + before[span.to..], span.from + typed.size)
}

// One press, which erases the selection, or else up to `count` characters beside the caret.
fn Pad.erase(edit self, count: Size, is_backward: Bool) {
  if @change_past_end(is_backward) is some(made) {
    expect @apply(made) == []
    return
  }

  (text, caret) = (@document.text(), @selection.from)
  beside = if is_backward {
    Span { from: text.first_chars(max(0, text[..caret].char_count() - count)).size, to: caret }
  } else {
    Span { from: caret, to: caret + text[caret..].first_chars(count).size }
  }

  @replace_text(if @selection.is_empty() { beside } else { @selection }, "")
}

// ⇥ is Tab, ⇤ is Shift+Tab, ⌫ is Backspace, ⌦ is Delete, ⎋ is Escape and ← is Left.
fn Pad.press(edit self, keys: Str) {
  for key in keys.chars {
    var before = @document.text()[..@selection.from].char_list()
    left = @selection.from - (before.pop().map(c => "{c}".size) else 0)
    match key {
      '⇥' => _ = @go_forward()
      '⇤' => _ = @go_back()
      '⎋' => @step_out()
      '←' => @select(Span.at(left))
      '⌫' => @erase(1, is_backward: true)
      '⌦' => @erase(1, is_backward: false)
      else => {
        found = @trigger(snippets())
        @replace_text(@selection, "{key}")
        if key == ' ' and found is some(it) {
          _ = @expand(it.span, passage_for(it.snippet.abbreviation), it.adds_capital)
        }
      }
    }
  }
}

fn after(keys: Str) -> Text {
  var pad = Pad {}
  pad.press(keys)
  pad.document.text()
}

test "Tab goes through the blanks, and then to the passage's end" {
  expect after("hi ") == "Hi [Name], [Day]. Bye [Name]!"
  expect after("hi Ann⇥Monday⇥ PS") == "Hi Ann, Monday. Bye Ann! PS"
  expect after("hi Ann⇥Monday⇥⇤⇤Zoë") == "Hi Zoë, Monday. Bye Zoë!"
}

expect after("(ty) ty x") == "(Thank you) Thank you x"

test "blanks that touch keep their own text, even when it's alike" {
  expect after("two aa⇥aaa⌫⇥a") == "aaaa/aaa"
  expect after("two ⌫⇥⌫⇤x⇥y") == "xy/x"
}

test "any copy can be edited later" {
  expect after("hi Ann⇥⇥←a") == "Hi Anna, [Day]. Bye Anna!"
  expect after("hi ⇥⇥←←←Bo") == "Hi Bo, [Day]. Bye Bo!"
}

test "backspacing over a copy from outside leaves the other alone" {
  expect after("hi Ann⇥⇥⌫⌫⌫⌫⌫") == "Hi Ann, [Day]. Bye "
}

test "one Backspace too many stays in the blank" {
  expect after("hi Al⌫⌫⌫⌫Bo") == "Hi Bo, [Day]. Bye Bo!"
  expect after("two a⇥b⌫⌫⌫c") == "ac/a"
}

test "Escape or a new line steps out of a blank, and Enter skips one that's unfilled" {
  expect after("hi Ann⎋ Lee⇥now") == "Hi Ann Lee, now. Bye Ann!"
  expect after("hi Ann\nx") == "Hi Ann\nx, [Day]. Bye Ann!"
  expect after("hi \nnow") == "Hi [Name], now. Bye [Name]!"
}

test "Enter at a blank's start steps out too, but within it, it goes to every copy" {
  expect after("hi Al←←\nx") == "Hi \nxAl, [Day]. Bye Al!"
  expect after("hi Al←\nx") == "Hi A\nxl, [Day]. Bye A\nxl!"
}

test "nothing in a blank expands" {
  expect after("hi ty ") == "Hi ty , [Day]. Bye ty !"
  expect after("hi ty⎋ ") == "Hi ty , [Day]. Bye ty!"
}

test "Tab and Shift+Tab run out, so the keyboard isn't trapped" {
  var pad = Pad {}
  pad.press("two ⌫⇥⇥")
  expect not pad.go_forward()
  expect pad.go_back() and pad.go_back() and not pad.go_back()
}

test "a snippet that's picked goes after the passage that's being filled in" {
  var pad = Pad {}
  pad.press("hi Ann")
  _ = pad.insert(passage_for("two"))
  pad.press("1")
  expect pad.document.text() == "Hi Ann, [Day]. Bye Ann! 1[B]/1"
}

test "Tab rests at a passage's end before it goes on to the next" {
  expect after("hi ⇥⇥ two ⇤⇥?⇥1") == "Hi [Name], [Day]. Bye [Name]!? 1[B]/1"
}

test "Tab stops at the end of a passage that's inside another snippet's wording" {
  expect after("ty ←←←←← hi Al⇥now⇥?") == "Thank Hi Al, now. Bye Al!? you "
}

test "Tab ends where the passage does, wherever that is, and after edits elsewhere" {
  var pad = Pad {}
  pad.press("x ty hi Ann⇥now⇥ y")
  at = each(0..=33)
  name = each("yo", "two")

  // `two` ends in a blank, whose text makes one word with any letters that follow it.
  after_at = copy pad.document.text()[at..]
  rest = unicode.split_prefix_where(after_at, c => name == "two" and unicode.is_letter(c)).1
  pad.rest_at(at)
  _ = pad.insert(passage_for(name))
  pad.press("Bo⇥then⇥")
  expect pad.document.text()[pad.selection.from..] == rest

  pad.rest_at(0)
  pad.press("PS")
  pad.select(Span.at(pad.document.text().cut_text("then").0.size + 1))
  pad.press("⇥")
  expect pad.document.text()[pad.selection.from..] == rest
}

test "a passage with no stop keeps its key, and Tab from within it goes to its end" {
  expect after("hi Al⇥now⇥ hi PS") == "Hi Al, now. Bye Al! Hi Al, now. Bye Al! PS"
  expect after("hi Al⇥now⇥ hi {"←".repeat(17)}⇥?") == "Hi Al, now. Bye Al! Hi Al, now. Bye Al!? "
  expect after("hi Al⇥now⇥ hi ⇤then") == "Hi Al, then. Bye Al! Hi Al, then. Bye Al! "
}

test "a blank that arrived filled has a stop once it's emptied" {
  var pad = Pad {}
  pad.press("hi Al⇥now⇥ hi ")
  expect pad.document.stops().size == 2
  pad.press("⇤⇤⌫⇥⇥⇥")
  expect pad.selection == Span.at("Hi , now. Bye ! Hi ".size) and pad.active is not none
}

test "a blank that arrived emptied isn't named, and keeps its stop once it's filled" {
  var pad = Pad {}
  pad.press("hi ⌫⇥now⇥")
  expect pad.insert(passage_for("hi")).1 == ["Day"]
  pad.press("Al⇥⇤")
  expect pad.selection.from == "Hi Al, now. Bye Al! Hi ".size
}

test "separating takes all of one passage's copies, and leaves the others linked" {
  var pad = Pad {}
  pad.press("hi A⇥1⇥ hi hi {"←".repeat(18)}")
  expect pad.separate() and not pad.separate()
  expect pad.selection.from == "Hi A, 1. Bye A! Hi A, 1. Bye ".size
  pad.press("B⇤⇤⇤C")
  expect pad.document.text() == "Hi C, 1. Bye C! Hi B, 1. Bye B! Hi C, 1. Bye C! "
}

test "while a word is being composed, the other blanks keep their places" {
  var pad = Pad {}
  pad.press("hi ")
  shown = pad.overtyped("Hi やま, [Day]. Bye [Name]!")
  expect shown.text() == "Hi やま, [Day]. Bye [Name]!"
  expect shown.stops().map(stop => shown.span_of(stop).from) == [11, 22]
}

test "a name reaches every copy if its composing is ended by a tap elsewhere" {
  var pad = Pad {}
  pad.press("hi ")
  _ = pad.follow("Hi Ann, [Day]. Bye [Name]!", "Hi Ann, [Day]. Bye".size)
  pad.press(",⇤now")
  expect pad.document.text() == "Hi Ann, now. Bye, Ann!"
}

test "a name that's composed anew from outside, as a phone corrects it, reaches every copy" {
  var pad = Pad {}
  pad.press("hi Annn⎋")
  _ = pad.follow("Hi Anna, [Day]. Bye Annn!", "Hi Anna".size)
  expect pad.document.text() == "Hi Anna, [Day]. Bye Anna!"
}

test "text that's dragged out of a label takes the rest of it, and the place to drop it is kept" {
  (drop, wanted) = each(
    ("H", "H*i  [Day]. Bye [Name]!"),
    ("Hi [", "Hi * [Day]. Bye [Name]!"),
    ("Hi [Na [Day]. B", "Hi  [Day]. B*ye [Name]!"),
  )
  var pad = Pad {}
  pad.press("hi ")
  pad.select(Span { from: "Hi [Na".size, to: "Hi [Name],".size })
  _ = pad.follow("Hi [Na [Day]. Bye [Name]!", drop.size)
  pad.press("*")
  expect pad.document.text() == wanted
}

table Correction | text: Str {
  longer         | "Anna"
  shorter        | "An"
  same_end       | "Dunn"
  other          | "Zoë"
  erased         | ""
}

type WordNumber = Int where 0 <= it <= 4
type CaretPlace = Int where 0 <= it <= 10

test "correcting any word keeps the links and the caret, wherever that is" (
  word: WordNumber,
  correction: Correction,
  caret_before: CaretPlace,
  caret_after: CaretPlace,
) {
  var pad = Pad {}
  pad.press("hi Ann⇥now⇥")
  var stretches: List<Text> = ["Hi", " ", "Ann", ", ", "now", ". ", "Bye", " ", "Ann", "!"]
  pad.select(Span.at(stretches[..caret_before].join("").size))

  corrected = copy stretches[word * 2]
  wanted = stretches.map(it => if it == corrected { "{correction.text}" } else { it })
  stretches[word * 2] = correction.text
  _ = pad.follow(stretches.join(""), stretches[..caret_after].join("").size)

  expect pad.document.text() == wanted.join("")
  expect pad.document.pieces.count(piece => piece is :blank(_)) == 3
  expect pad.selection == Span.at(wanted[..caret_after].join("").size)
}

table Keys | text: Str {
  letter   | "é"
  line     | "\n"
  greeting | " hi "
  touching | " two "
  tab      | "⇥"
  back     | "⇤"
  erase    | "⌫"
  delete   | "⌦"
  escape   | "⎋"
  left     | "←"
}

type Step =
  | press(Keys)
  | select(u8, u8)
  | pick
  | separate
  | erase(Stride, is_backward: Bool)
  | rewrite(u8, u8, Correction, caret: u8)

test "whatever is done, the caret is in the text, and in the active blank" (steps: List<Step>) {
  var pad = Pad {}
  for step in steps {
    text = pad.document.text()
    match step {
      :press(keys) => pad.press(keys.text)
      :select(a, b) => pad.select(Span {
        from: text.first_chars(min(a, b)).size,
        to: text.first_chars(max(a, b)).size,
      })
      :pick => _ = pad.insert(passage_for("hi"))
      :separate => _ = pad.separate()
      :erase(stride, is_backward) => pad.erase(stride, is_backward)
      :rewrite(a, b, correction, caret) => {
        changed = text.first_chars(a) + correction.text + text[text.first_chars(b).size..]
        _ = pad.follow(changed, changed.first_chars(caret).size)
      }
    }

    expect pad.document.text().slice(pad.selection.from, pad.selection.to) is not none
    if pad.active is some(index) {
      expect pad.active_field() is not none and pad.document.span_of(index).holds(pad.selection)
    }
  }
}

// Drafts are drawn as lists of these, so that copies touch each other, and the draft's ends.
table Bit  | text: Str {
  wording  | "n, "
  name     | "Ann"
  day      | "né"
  unfilled | "[unfilled]"
}

type Bits = List<Bit> where it.size <= 5

// The caret is between the two lists, and in no blank.
fn pad_between(head: [Bit], tail: [Bit]) -> Pad {
  pieces = (head + tail).map(bit => if bit == :wording {
    Piece.typed(bit.text)
  } else {
    copy_of(Int(bit))
  })

  fields = Bit.all.map(bit => Field {
    label: bit.name,
    value: if bit == :unfilled { none } else { bit.text },
  })

  Pad {
    document: Document.made_of(pieces, fields),
    selection: Span.at(head.sum(bit => bit.text.size)),
  }
}

fn spelled(bits: [Bit], changed: Bit? = none, text: Str = "") -> Text {
  bits.map(bit => if bit == changed { "{text}" } else { "{bit.text}" }).join("")
}

type Stride = Int where 1 <= it <= 7

test "erasing into any copy changes them all, until one more press takes just that one" (
  head: Bits,
  tail: Bits,
  is_backward: Bool,
  stride: Stride,
) {
  bits = head + [Bit.name] + tail
  caret = if is_backward { head.size + 1 } else { head.size }
  var pad = pad_between(bits[..caret], bits[caret..]), name = "Ann"
  while not name.is_empty() {
    count = min(stride, name.size)
    pad.erase(count, is_backward)
    name = if is_backward { name[..name.size - count] } else { name[count..] }
    expect pad.document.text() == spelled(bits, changed: :name, text: name)

    var retyped = copy pad
    retyped.press("!")
    wanted = if is_backward { "{name}!" } else { "!{name}" }
    expect retyped.document.text() == spelled(bits, changed: :name, text: wanted)
  }

  pad.erase(stride, is_backward)
  pad.press("!")
  expect pad.document.text() == "{spelled(head)}!{spelled(tail)}"
  expect pad.document.pieces.count(it => it is :blank(_))
    == (head + tail).count(it => it != :wording)
}

test "however much each press erases, the blanks that it has left behind are as they were" (
  head: Bits,
  tail: Bits,
  is_backward: Bool,
  strides: List<Stride>,
) {
  var pad = pad_between(head, tail)
  fields = copy pad.document.fields
  for stride in strides {
    pad.erase(stride, is_backward)
    if pad.active is not none { continue }
    expect pad.document.fields == fields or pad.document.pieces.is_empty()

    (text, caret) = (pad.document.text(), pad.selection.from)
    if is_backward {
      expect spelled(head).starts_with(text[..caret]) and text[caret..] == spelled(tail)
    } else {
      expect text[..caret] == spelled(head) and spelled(tail).ends_with(text[caret..])
    }
  }
}

test "a word that's erased through one copy names the next, if it cuts into that" {
  var pad = pad_between([:day, :wording, :name, :day, :name], [])
  pad.press("⌫")
  expect pad.follow("nén, Ann", "nén, Ann".size).1 == ["day"]
  expect pad.document.text() == spelled([:day, :wording, :name]) + "n"
}

table Replacement | text: Str {
  erasing         | ""
  typing          | "x"
  picking         | "Thank you"
}

test "a selection over any edge leaves no part of a label, and names each copy that it unlinks" (
  bits: Bits,
  replacement: Replacement,
) {
  // Each character, with the position of the bit that it's from.
  var cells = List<(Int, Text)>()
  for at, bit in bits { cells.append(bit.text.char_list().map(c => (at, "{c}"))) }

  for to in 1..=cells.size {
    for from in 0..to {
      (first, last) = (cells[from].0, cells[to - 1].0)
      if first == last { continue }
      [head, tail] = [cells[..from], cells[to..]].map(
        kept => kept
          .filter(((at, _)) => bits[at] != :unfilled or (at != first and at != last))
          .map(cell => cell.1)
          .join("")
      ) else panic("there are two sides")

      var named = List<Text>()
      for (at, _) in cells[..from] + cells[to..] {
        is_linked = bits[at] is :name | :day and bits.count(bit => bit == bits[at]) > 1
        if is_linked and (at == first or at == last) { named.push_unique(bits[at].name) }
      }

      var pad = pad_between(bits, [])
      text = spelled(bits)
      pad.select(Span { from: text.first_chars(from).size, to: text.first_chars(to).size })
      unlinked = if replacement == :picking {
        pad.insert(passage_for("ty")).0
      } else {
        pad.apply(Change { span: pad.selection, typed: replacement.text })
      }

      pad.press("!")
      gap = if replacement == :picking and head != "" and not head.ends_with(" ") {
        " "
      } else {
        ""
      }

      expect pad.document.text() == "{head}{gap}{replacement.text}!{tail}"
      expect unlinked == named
    }
  }
}

test "one press from outside takes a whole label, and nothing else" (
  head: Bits,
  tail: Bits,
  is_backward: Bool,
  stride: Stride,
) {
  var pad = if is_backward {
    pad_between(head + [Bit.unfilled], tail)
  } else {
    pad_between(head, [Bit.unfilled] + tail)
  }

  pad.erase(stride, is_backward)
  pad.press("!")
  expect pad.document.text() == "{spelled(head)}!{spelled(tail)}"
}

test "Escape steps out in front from a caret at a blank's start, and otherwise behind" (
  head: Bits,
  tail: Bits,
  is_filled: Bool,
) {
  blank = if is_filled { Bit.name } else { Bit.unfilled }
  start = spelled(head).size
  for to in 0..=blank.text.size {
    for from in 0..=to {
      var pad = pad_between(head, [blank] + tail)
      pad.enter(head.size)
      pad.select(Span { from: start + from, to: start + to })
      pad.press("⎋!")
      middle = if to == 0 { "!{blank.text}" } else { "{blank.text}!" }
      expect pad.document.text() == spelled(head) + middle + spelled(tail)
      expect pad.active is none
    }
  }
}

test "what's left of a copy that was cut into still ends its passage" {
  var pad = Pad {}
  pad.press("two Ann⇥b⇥")
  pad.replace_text(Span { from: "Annb".size, to: "Annb/A".size }, " ")
  pad.press("⇤⇥!")
  expect pad.document.text() == "Annb nn!"
}

test "a passage whose last word runs into another's blank ends after that blank" {
  var pad = Pad {}
  pad.press("two a⇥b⇥\n---\ntwo Ann Lee⇥-")
  pad.replace_text(Span { from: "ab/a".size, to: "ab/a\n---\n".size }, "")
  pad.enter(1)
  pad.press("⇥!")
  expect pad.document.text() == "ab/aAnn Lee!-/Ann Lee"
}

// It reads "(Ann)", with an emptied copy on each side of the name, and the caret is in no blank.
fn name_between_emptied(caret: Size) -> Pad {
  pieces = [Piece.typed("("), copy_of(1), copy_of(0), copy_of(1), :typed(")")]
  fields = [Field { label: "Name", value: "Ann" }, Field { label: "Title", value: "" }]
  Pad { document: Document.made_of(pieces, fields), selection: Span.at(caret) }
}

test "erasing takes an emptied copy on its way into a filled one or out of it, but not within it" {
  (caret, is_in_name, key, wanted) = each(
    (4, false, "⌫", "(*An)"),
    (1, false, "⌦", "(nn*)"),
    (1, true, "⌫", "Ann*)"),
    (4, true, "⌦", "(*Ann"),
    (4, true, "⌫", "(*An*)"),
    (1, true, "⌦", "(*nn*)"),
  )
  var pad = name_between_emptied(caret)
  if is_in_name { pad.active = 2 }
  pad.press(key)
  pad.document.fill(pad.document.stops_to_fill()[0], "*")
  expect pad.document.text() == wanted
}
