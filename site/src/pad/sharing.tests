// Compares joining, separating and Tab's stops with a plain model, written from the rules' words.
import json
import ../helpers { passage_of }
import ../span { Span }
import ./document { Document }
import ./draft { Draft }

// A blank is in angle brackets, so that even an emptied one has a stretch that can be replaced.
table Bit | source: Str       | label: Str | options: Str {
  line    | "\n---\n"         | ""         | ""
  name    | `<{Name}>`        | "Name"     | ""
  shouted | `<{NAME: a | b}>` | "NAME"     | "a b"
  choice  | `<{name: c | a}>` | "name"     | "c a"
  marked  | `<{+Name}>`       | "Name"     | ""
  preset  | `<{Date: soon}>`  | "Date"     | "soon"
  today   | `<{@today}>`      | "Date"     | "1 May"
}

table Value | text: Str {
  emptied   | ""
  ann       | "Ann"
  bo        | "Bo"
}

type Bits = List<Bit> where it.size <= 4
type Position = Int where 0 <= it <= 9
type Step = put(Position, replaced: Bool, Bits) | fill(Position, Value) | separate(Position)
type Steps = List<Step> where it.size <= 12

data Blank { label: Text, value: Text?, options: List<Text>, is_date: Bool, is_joinable: Bool }

// A cell that has no blank is a dividing line.
data Cell { blank: Int?, passage: Int = 0, arrived_filled: Bool = false }

data Model { cells: List<Cell> = [], blanks: List<Blank> = [] }

fn Model.text(self, count: Int) -> Text {
  @cells[..count]
    .map(cell => {
      blank = @blanks[cell.blank else return "\n---\n"]
      "<{blank.value else "[{blank.label}]"}>"
    })
    .join("")
}

fn is_same_blank(a: Bit, b: Bit) -> Bool {
  a.label.lower_ascii() == b.label.lower_ascii() and (a == :today) == (b == :today)
}

fn Model.put(edit self, from: Int, to: Int, bits: [Bit], passage: Int) {
  first = @blanks.size
  for bit in bits {
    alike = bits.filter(it => is_same_blank(it, bit))
    var options = List<Text>()
    for it in alike {
      for option in it.options.words() { options.push_unique(option) }
    }

    @blanks.push(Blank {
      label: bit.label,
      value: if bit is :preset | :today { bit.options } else { none },
      options: if bit is :preset | :today { [] } else { options },
      is_date: bit == :today,
      is_joinable: bit != :today and not alike.has(:marked),
    })
  }

  added = bits.map(bit => Cell {
    blank: bits.find_where(it => it != :line and is_same_blank(it, bit)).map(at => first + at),
    passage,
  })

  @cells = @cells[..from] + added + @cells[to..]
  for at in from..from + bits.size {
    own = @cells[at].blank else continue
    if own < first { continue }
    joined = @nearest(at, -1, first) else (@nearest(at, 1, first) else continue)
    for option in copy @blanks[own].options { @blanks[joined].options.push_unique(option) }
    arrived = Cell { blank: joined, passage, arrived_filled: (@blanks[joined].value else "") != "" }
    @cells = @cells.map(cell => if cell.blank == own { arrived } else { cell })
  }
}

// Walks from a cell to the edge of its letter, looking for an older blank to join.
fn Model.nearest(self, start: Int, step: Int, first_new: Int) -> Int? {
  ours = @blanks[try @cells[start].blank]
  var at = start
  loop {
    at += step
    number = try @cells.get(at)?.blank
    theirs = @blanks[number]
    if number < first_new
        and ours.is_joinable
        and theirs.is_joinable
        and ours.label.lower_ascii() == theirs.label.lower_ascii() {
      return number
    }
  }
}

fn Model.is_stop(self, at: Int) -> Bool {
  cell = @cells[at]
  blank = @blanks[cell.blank else return false]
  not blank.is_date
    and not (cell.arrived_filled and blank.value != "")
    and not @cells[..at].any(it => it.blank == cell.blank and it.passage == cell.passage)
}

// The cells that are blanks, each with the document's piece for it.
fn paired(model: Model, document: Document) -> List<(Int, Int)> {
  cells = range_of(model.cells.size).filter(at => model.cells[at].blank is not none)
  pieces = range_of(document.pieces.size).filter(at => document.pieces[at] is :blank(_))
  expect cells.size == pieces.size
  List.filled_by(cells.size, i => (cells[i], pieces[i]))
}

fn range_of(count: Size) -> List<Int> { List.filled_by(count, i => Int(i)) }

test "blanks are joined, separated and stopped at as in a plain model" (steps: Steps) {
  var model = Model {}, document = Document()
  for number, step in steps {
    pairs = paired(model, document)
    match step {
      :put(position, replaced, bits) => {
        from = position % (model.cells.size + 1)
        to = if replaced { min(from + 2, model.cells.size) } else { from }
        added = passage_of(bits.map(bit => bit.source).join(""))
        span = Span { from: model.text(from).size, to: model.text(to).size }
        _ = document.insert(span, added)
        model.put(from, to, bits, number)
      }
      :fill(position, value) => {
        (at, index) = pairs.get(position % max(pairs.size, 1)) else continue
        document.fill(index, value.text)
        model.blanks[model.cells[at].blank else panic("it's a blank")].value = value.text
      }
      :separate(position) => {
        (at, index) = pairs.get(position % max(pairs.size, 1)) else continue
        cell = copy model.cells[at]
        is_elsewhere = model.cells.any(it => it.blank == cell.blank and it.passage != cell.passage)
        expect document.is_in_other_passages(index) == is_elsewhere
        if not is_elsewhere { continue }
        document.separate(index)
        own = Cell { blank: model.blanks.size, passage: cell.passage }
        model.blanks.push(copy model.blanks[cell.blank else panic("it's a blank")])
        model.cells = model.cells.map(it => if it == cell { own } else { it })
      }
    }

    expect_same(model, document)
  }

  draft = Draft { document, edited: Clock.now() }
  expect json.decode_saved<Draft>(json.encode(draft)).document == document
}

fn expect_same(model: Model, document: Document) {
  expect document.text() == model.text(model.cells.size)
  pairs = paired(model, document)
  expect document.stops() == pairs.filter(pair => model.is_stop(pair.0)).map(pair => pair.1)
  for (at, index) in pairs {
    blank = model.blanks[model.cells[at].blank else panic("it's a blank")]
    expect document.field_at(index)?.options == blank.options
    for (other_at, other_index) in pairs {
      expect document.pieces[index].is_linked_to(document.pieces[other_index])
        == (model.cells[at].blank == model.cells[other_at].blank)
    }
  }
}
