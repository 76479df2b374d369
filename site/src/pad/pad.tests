// The helpers here serve the tests of each of the pad's parts too.
import ../helpers { copy_of, library_of }
import ./passage
import ./pieces { Piece }

fn snippets() -> Library {
  library_of([
    ("hi", `Hi {Name}, {Day}. Bye {Name}!`),
    ("ty", "Thank you"),
    ("two", `{A}{B}/{A}`),
    ("yo", `Hi {Who}, {When}. Bye {Who}!`),
  ])
}

fn passage_for(name: Str) -> Document { passage.expand([:include(name)], snippets(), _ => "") }

// Edits the text as a browser would, and tells the pad only what a browser does.
fn Pad.replace_text(edit self, span: Span, typed: Str) {
  before = @document.text()
  _ = @follow(before[..span.from] + typed + before[span.to..], span.from + typed.size)
}

// One press, which erases the selection, or else up to `count` characters beside the caret.
fn Pad.press_erase(edit self, count: Size, is_backward: Bool) {
  if @change_past_end(is_backward) is some(made) {
    expect @apply(made) == []
    return
  }

  (text, caret) = (@document.text(), @selection.from)
  beside = if is_backward {
    Span { from: text.first_chars(max(0, text[..caret].char_count() - count)).size, to: caret }
  } else {
    Span { from: caret, to: caret + text[caret..].first_chars(count).size }
  }

  @replace_text(if @selection.is_empty() { beside } else { @selection }, "")
}

// ⇥ is Tab, ⇤ is Shift+Tab, ⌫ is Backspace, ⌦ is Delete, ⎋ is Escape and ← is Left.
fn Pad.press(edit self, keys: Str) {
  for key in keys.chars {
    var before = @document.text()[..@selection.from].char_list()
    left = @selection.from - (before.pop().map(c => "{c}".size) else 0)
    match key {
      '⇥' => _ = @go_forward()
      '⇤' => _ = @go_back()
      '⎋' => @step_out()
      '←' => @select(Span.at(left))
      '⌫' => @press_erase(1, is_backward: true)
      '⌦' => @press_erase(1, is_backward: false)
      else => {
        found = @trigger(snippets())
        @replace_text(@selection, "{key}")
        if key == ' ' and found is some(it) {
          _ = @expand(it.span, passage_for(it.snippet.abbreviation), it.adds_capital)
        }
      }
    }
  }
}

fn after(keys: Str) -> Text {
  var pad = Pad {}
  pad.press(keys)
  pad.document.text()
}

table Correction | text: Str {
  longer         | "Anna"
  shorter        | "An"
  same_end       | "Dunn"
  other          | "Zoë"
  erased         | ""
}

table Keys | text: Str {
  letter   | "é"
  line     | "\n"
  greeting | " hi "
  touching | " two "
  tab      | "⇥"
  back     | "⇤"
  erase    | "⌫"
  delete   | "⌦"
  escape   | "⎋"
  left     | "←"
}

type Step =
  | press(Keys)
  | select(u8, u8)
  | pick
  | separate
  | erase(Stride, is_backward: Bool)
  | rewrite(u8, u8, Correction, caret: u8)

test "whatever is done, the caret is in the text, and in the active blank" (steps: List<Step>) {
  var pad = Pad {}
  for step in steps {
    text = pad.document.text()
    match step {
      :press(keys) => pad.press(keys.text)
      :select(a, b) => pad.select(Span {
        from: text.first_chars(min(a, b)).size,
        to: text.first_chars(max(a, b)).size,
      })
      :pick => _ = pad.insert(passage_for("hi"))
      :separate => _ = pad.separate()
      :erase(stride, is_backward) => pad.press_erase(stride, is_backward)
      :rewrite(a, b, correction, caret) => {
        changed = text.first_chars(a) + correction.text + text[text.first_chars(b).size..]
        _ = pad.follow(changed, changed.first_chars(caret).size)
      }
    }

    expect pad.document.text().slice(pad.selection.from, pad.selection.to) is not none
    if pad.active is some(index) {
      expect pad.active_field() is not none and pad.document.span_of(index).holds(pad.selection)
    }
  }
}

// Drafts are drawn as lists of these, so that copies touch each other, and the draft's ends.
table Bit  | text: Str {
  wording  | "n, "
  name     | "Ann"
  day      | "né"
  unfilled | "[unfilled]"
}

type Bits = List<Bit> where it.size <= 5

// The caret is between the two lists, and in no blank.
fn pad_between(head: [Bit], tail: [Bit]) -> Pad {
  pieces = (head + tail).map(bit => if bit == :wording {
    Piece.typed(bit.text)
  } else {
    copy_of(Int(bit))
  })

  fields = Bit.all.map(bit => Field {
    label: bit.name,
    value: if bit == :unfilled { none } else { bit.text },
  })

  Pad {
    document: Document.made_of(pieces, fields),
    selection: Span.at(head.sum(bit => bit.text.size)),
  }
}

fn spelled(bits: [Bit], changed: Bit? = none, text: Str = "") -> Text {
  bits.map(bit => if bit == changed { "{text}" } else { "{bit.text}" }).join("")
}

type Stride = Int where 1 <= it <= 7

test "Escape steps out in front from a caret at a blank's start, and otherwise behind" (
  head: Bits,
  tail: Bits,
  is_filled: Bool,
) {
  blank = if is_filled { Bit.name } else { Bit.unfilled }
  start = spelled(head).size
  for to in 0..=blank.text.size {
    for from in 0..=to {
      var pad = pad_between(head, [blank] + tail)
      pad.enter(head.size)
      pad.select(Span { from: start + from, to: start + to })
      pad.press("⎋!")
      middle = if to == 0 { "!{blank.text}" } else { "{blank.text}!" }
      expect pad.document.text() == spelled(head) + middle + spelled(tail)
      expect pad.active is none
    }
  }
}
