// Which emptied copies are left after any run of edits is in emptied.tests.
import ../helpers { copy_of }
import ./pieces { Piece }

test "backspacing over a copy from outside leaves the other alone" {
  expect after("hi Ann⇥⇥⌫⌫⌫⌫⌫") == "Hi Ann, [Day]. Bye "
}

test "one Backspace too many stays in the blank" {
  expect after("hi Al⌫⌫⌫⌫Bo") == "Hi Bo, [Day]. Bye Bo!"
  expect after("two a⇥b⌫⌫⌫c") == "ac/a"
}

test "erasing into any copy changes them all, until one more press takes just that one" (
  head: Bits,
  tail: Bits,
  is_backward: Bool,
  stride: Stride,
) {
  bits = head + [Bit.name] + tail
  caret = if is_backward { head.size + 1 } else { head.size }
  var pad = pad_between(bits[..caret], bits[caret..]), name = "Ann"
  while not name.is_empty() {
    count = min(stride, name.size)
    pad.press_erase(count, is_backward)
    name = if is_backward { name[..name.size - count] } else { name[count..] }
    expect pad.document.text() == spelled(bits, changed: :name, text: name)

    var retyped = copy pad
    retyped.press("!")
    wanted = if is_backward { "{name}!" } else { "!{name}" }
    expect retyped.document.text() == spelled(bits, changed: :name, text: wanted)
  }

  pad.press_erase(stride, is_backward)
  pad.press("!")
  expect pad.document.text() == "{spelled(head)}!{spelled(tail)}"
  expect pad.document.pieces.count(it => it is :blank(_))
    == (head + tail).count(it => it != :wording)
}

test "however much each press erases, the blanks that it has left behind are as they were" (
  head: Bits,
  tail: Bits,
  is_backward: Bool,
  strides: List<Stride>,
) {
  var pad = pad_between(head, tail)
  fields = copy pad.document.fields
  for stride in strides {
    pad.press_erase(stride, is_backward)
    if pad.active is not none { continue }
    expect pad.document.fields == fields or pad.document.pieces.is_empty()

    (text, caret) = (pad.document.text(), pad.selection.from)
    if is_backward {
      expect spelled(head).starts_with(text[..caret]) and text[caret..] == spelled(tail)
    } else {
      expect text[..caret] == spelled(head) and spelled(tail).ends_with(text[caret..])
    }
  }
}

test "a word that's erased through one copy names the next, if it cuts into that" {
  var pad = pad_between([:day, :wording, :name, :day, :name], [])
  pad.press("⌫")
  expect pad.follow("nén, Ann", "nén, Ann".size).1 == ["day"]
  expect pad.document.text() == spelled([:day, :wording, :name]) + "n"
}

test "one press from outside takes a whole label, and nothing else" (
  head: Bits,
  tail: Bits,
  is_backward: Bool,
  stride: Stride,
) {
  var pad = if is_backward {
    pad_between(head + [Bit.unfilled], tail)
  } else {
    pad_between(head, [Bit.unfilled] + tail)
  }

  pad.press_erase(stride, is_backward)
  pad.press("!")
  expect pad.document.text() == "{spelled(head)}!{spelled(tail)}"
}

// It reads "(Ann)", with an emptied copy on each side of the name, and the caret is in no blank.
fn name_between_emptied(caret: Size) -> Pad {
  pieces = [Piece.typed("("), copy_of(1), copy_of(0), copy_of(1), :typed(")")]
  fields = [Field { label: "Name", value: "Ann" }, Field { label: "Title", value: "" }]
  Pad { document: Document.made_of(pieces, fields), selection: Span.at(caret) }
}

test "erasing takes an emptied copy on its way into a filled one or out of it, but not within it" {
  (caret, is_in_name, key, wanted) = each(
    (4, false, "⌫", "(*An)"),
    (1, false, "⌦", "(nn*)"),
    (1, true, "⌫", "Ann*)"),
    (4, true, "⌦", "(*Ann"),
    (4, true, "⌫", "(*An*)"),
    (1, true, "⌦", "(*nn*)"),
  )
  var pad = name_between_emptied(caret)
  if is_in_name { pad.active = 2 }
  pad.press(key)
  pad.document.fill(pad.document.stops_to_fill()[0], "*")
  expect pad.document.text() == wanted
}
