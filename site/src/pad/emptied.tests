// Compares which emptied copies are left with a plain model, written from the rules' words.
import ../change { Change }
import ../helpers { passage_of }
import ../span { Span }
import ./pad { Pad }

// Every copy is of one blank, so filling any of them shows where they all are.
table Bit | source: Str | text: Str | filled: Str {
  letter  | "a"         | "a"       | "a"
  space   | " "         | " "       | " "
  emptied | `{N}`       | ""        | "*"
}

type Bits = List<Bit> where it.size <= 4
type Position = Int where 0 <= it <= 9
type Length = Int where 1 <= it <= 4

type Step =
  | put(Position, Bits)
  | backspace(Position, Length)
  | delete(Position, Length)
  | replace(Position, Length, is_typed_over: Bool)

type Steps = List<Step> where it.size <= 10

data Cell { bit: Bit, passage: Int? }

fn text_of(cells: [Cell]) -> Text { cells.map(cell => cell.bit.text).join("") }

fn passages_with_text(cells: [Cell]) -> List<Int?> {
  cells.filter(cell => cell.bit != :emptied).map(cell => cell.passage)
}

// What's left on each side of `from..to`. If it's a key that erases, `caret` is where that starts.
fn around(cells: [Cell], from: Int, to: Int, caret: Int?) -> (List<Cell>, List<Cell>) {
  var head = List<Cell>(), erased = List<Cell>(), tail = List<Cell>()
  for index, cell in cells {
    at = text_of(cells[..index]).size
    if cell.bit == :emptied and at == caret { continue }
    if at + cell.bit.text.size <= from {
      head.push(cell)
    } else if at < to {
      erased.push(cell)
    } else {
      tail.push(cell)
    }
  }

  gone = passages_with_text(erased).filter(it => not passages_with_text(head + tail).has(it))
  (head.filter(it => not gone.has(it.passage)), tail.filter(it => not gone.has(it.passage)))
}

test "an emptied copy goes just when it's run over or covered, or its passage's text goes" (
  steps: Steps,
) {
  var pad = Pad {}, cells = List<Cell>()
  for number, step in steps {
    text = pad.document.text()
    match step {
      :put(position, bits) => {
        at = position % (text.size + 1)
        var added = passage_of(bits.map(bit => bit.source).join(""))
        for stop in added.stops() { added.fill(stop, "") }
        _ = pad.document.insert(Span.at(at), added)
        (head, tail) = around(cells, at, at, none)
        cells = head + bits.map(bit => Cell { bit, passage: number }) + tail
      }
      :backspace(position, length) | :delete(position, length) => {
        caret = position % (text.size + 1)
        is_backward = step is :backspace(_, _)
        (from, to) = if is_backward {
          (max(caret - length, 0), caret)
        } else {
          (caret, min(caret + length, text.size))
        }

        pad = Pad { document: pad.document, selection: Span.at(caret) }
        if pad.change_past_end(is_backward) is some(made) {
          _ = pad.apply(made)
        } else {
          _ = pad.follow(text[..from] + text[to..], from)
        }

        (head, tail) = around(cells, from, to, caret)
        cells = if from < to and to - from == text.size { [] } else { head + tail }
      }
      :replace(position, length, is_typed_over) => {
        if text.is_empty() { continue }
        from = position % text.size
        to = min(from + length, text.size)
        pad = Pad { document: pad.document, selection: Span { from, to } }
        (head, tail) = around(cells, from, to, none)

        // A snippet that's picked in its place keeps its own text, unless there's a copy to join.
        var picked = copy pad
        _ = picked.insert(passage_of(`{N: own}`))
        expect picked.document.text().contains("own") == (head + tail).all(it => it.bit != :emptied)

        typed: List<Cell> = if is_typed_over { [Cell { bit: :letter, passage: none }] } else { [] }
        _ = pad.apply(Change { span: pad.selection, typed: text_of(typed) })
        cells = if text_of(head + typed + tail).is_empty() { [] } else { head + typed + tail }
      }
    }

    var filled = copy pad.document
    if filled.stops().first() is some(stop) { filled.fill(stop, "*") }
    expect filled.text() == cells.map(cell => cell.bit.filled).join("")
    expect pad.document.count_to_fill() == if cells.any(it => it.bit == :emptied) { 1 } else { 0 }
  }
}
