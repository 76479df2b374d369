// Compares where passages end with a plain model, in which each character knows who wrote it.
import json
import ../../helpers { passage_of }
import ../draft { Draft }
import ../pad { Pad }

table Bit | source: Str | text: Str {
  letter  | "a"         | "a"
  space   | " "         | " "
  mark    | "!"         | "!"
  blank   | `{+N: n}`   | "n"
}

type Bits = List<Bit> where it.size <= 5
type Position = Int where 0 <= it <= 15
type Length = Int where 0 <= it <= 3
data Edit { at: Position, replaced: Length, bits: Bits, is_snippet: Bool }
type Edits = List<Edit> where it.size <= 8

data Cell { bit: Bit, passage: Int? }

fn end_of(cells: [Cell], passage: Int?) -> Int {
  var end = 1 + (cells.find_last_where(it => it.passage == passage) else panic("it has a blank"))
  while end < cells.size and cells[end - 1..=end].all(it => it.bit is :letter | :blank) { end += 1 }
  end
}

test "after any edits and a reload, each passage ends after the last of what it wrote" (
  first: Bits,
  edits: Edits,
) {
  var document = Document(), cells = List<Cell>()
  start = Edit {
    at: 0,
    replaced: 0,
    bits: [Bit.blank].list() + first[..min(first.size, 4)],
    is_snippet: true,
  }

  for number, step in [start].list() + edits {
    from = step.at % (cells.size + 1)
    span = Span { from, to: min(from + step.replaced, cells.size) }
    if step.is_snippet {
      _ = document.insert(span, passage_of(step.bits.map(bit => bit.source).join("")))
    } else {
      document.overwrite(span, step.bits.map(bit => bit.text).join(""))
    }

    added = step.bits.map(bit => Cell { bit, passage: if step.is_snippet { number } else { none } })
    cells = cells[..span.from] + added + cells[span.to..]
    saved = json.encode(Draft { document, edited: Clock.now() })
    expect_ends(json.decode_saved<Draft>(saved).document, cells)
  }
}

fn expect_ends(document: Document, cells: [Cell]) {
  text = cells.map(cell => cell.bit.text).join("")
  expect document.text() == text
  for at, cell in cells {
    if cell.bit != :blank or cell.passage is none { continue }
    end = end_of(cells, cell.passage)
    var pad = Pad { document }
    pad.click(Span { from: at, to: at + 1 })

    var picked = copy pad
    _ = picked.insert(passage_of("*"))
    expect picked.document.text()[picked.selection.from..] == text[end..]

    // Tab goes on to any blank that's on the way, even another passage's.
    _ = pad.go_forward()
    expect pad.selection.to <= end
    if pad.active is none { expect pad.selection == Span.at(end) }
  }
}
