// The pieces that a draft's text is made of. A blank has no text of its own. It shows a field, and
// blanks are linked by showing the same one.
import json { Json }
import ../span { Span }
import ./places { edited, is_split, places_from, places_of }

// Wording that came from a snippet is told apart from what was typed, so that it isn't proposed
// again. It has its passage's number, as a blank does. numbering.stet says how that's chosen.
pub type Piece = typed(Text) | expanded(text: Text, passage: Int?) | blank(BlankCopy)
Piece is Json

// One of the places that show a field.
pub data BlankCopy {
  field: Size,
  passage: Int = 0,              // The copies from one expansion share this number.
  arrived_filled: Bool = false,  // It joined a blank that had text, so Tab needn't stop for it.
}

BlankCopy is Json

pub data Field {
  label: Text,
  value: Text? = none,  // It's none while the blank is unfilled.
  options: List<Text> = [],
  is_date: Bool = false,
  is_own: Bool = false,  // It's kept to its passage, so it neither joins nor is joined.
}

Field is Json

pub type BlankState =
  | unfilled  // It has never had text, and shows its label.
  | emptied   // Its text has been erased, so it has no width.
  | filled

// Claims look at `value` for themselves, so that a slip here can't change them too.
pub fn Field.state(self) -> BlankState {
  text = @value else return :unfilled
  if text.is_empty() { :emptied } else { :filled }
}

pub fn Field.text(self) -> Text { @value else "[{@label}]" }

pub fn Piece.text(self, fields: [Field]) -> Text {
  match self {
    :typed(text) | :expanded(text, _) => text
    :blank(blank) => if fields.get(blank.field) is some(shown) { shown.text() } else { "" }
  }
}

// It's none for wording. A blank that has no field shows nothing, like an emptied one.
pub fn Piece.state(self, fields: [Field]) -> BlankState? {
  fields.get(try @field())?.state() else :emptied
}

// The number of the field that it shows, if it's a blank.
pub fn Piece.field(self) -> Size? {
  if self is :blank(blank) { blank.field } else { none }
}

pub fn Piece.passage(self) -> Int? {
  match self {
    :typed(_) => none
    :expanded(_, passage) => passage
    :blank(blank) => blank.passage
  }
}

pub fn Piece.is_linked_to(self, other: Piece) -> Bool {
  self is :blank(_) and @field() == other.field()
}

pub fn have_fields(pieces: [Piece], fields: [Field]) -> Bool {
  pieces.all(piece => if piece is :blank(blank) { blank.field < fields.size } else { true })
}

// Each field is still there, and has at most gained options.
pub spec fn keeps_text(before: [Field], after: [Field]) -> Bool {
  before.size <= after.size and every number, was in before {
    now = after[number]
    now == (Field { ..was, options: now.options }) and now.options.starts_with(was.options)
  }
}

pub spec fn bytes_of(pieces: [Piece], fields: [Field]) -> [u8] {
  pieces.flat_map(piece => piece.text(fields).bytes)
}

// For each byte of the text, the passage that it's from.
pub spec fn owners_of(pieces: [Piece], fields: [Field]) -> [Int?] {
  pieces.flat_map(piece => piece.text(fields).bytes.map(_ => piece.passage()))
}

pub proof fn each_byte_has_an_owner(pieces: [Piece], fields: [Field]) {
  about owners_of(pieces, fields)
  claim owners_of(pieces, fields).size == bytes_of(pieces, fields).size

  if pieces.size > 0 { each_byte_has_an_owner(pieces[1..], fields) }
}

pub fn text_of(pieces: [Piece], fields: [Field]) -> Text {
  claim result.bytes == bytes_of(pieces, fields)

  var text = ""
  for piece in pieces { text.add(piece.text(fields)) }
  text
}

// If just one piece shows other text, the rest of the text is as it was.
pub proof fn one_piece_changes(
  pieces: [Piece],
  fields: [Field],
  new_pieces: [Piece],
  new_fields: [Field],
  index: Int,
) {
  require 0 <= index < pieces.size and new_pieces.size == pieces.size
  require every i, piece in pieces {
    i == index or new_pieces[i].text(new_fields) == piece.text(fields)
  }

  spec was = bytes_of(pieces, fields)
  claim bytes_of(new_pieces, new_fields)
    == was[..bytes_of(pieces[..index], fields).size]
      + new_pieces[index].text(new_fields).bytes
      + was[bytes_of(pieces[..index + 1], fields).size..]

  show_the_same(pieces[..index], fields, new_pieces[..index], new_fields)
  show_the_same(pieces[index + 1..], fields, new_pieces[index + 1..], new_fields)
  prove new_pieces == new_pieces[..index] + [new_pieces[index]] + new_pieces[index + 1..]
}

proof fn show_the_same(pieces: [Piece], fields: [Field], new_pieces: [Piece], new_fields: [Field]) {
  require new_pieces.size == pieces.size
  require every i, piece in pieces { new_pieces[i].text(new_fields) == piece.text(fields) }
  claim bytes_of(new_pieces, new_fields) == bytes_of(pieces, fields)

  if pieces.size > 0 {
    show_the_same(pieces[1..], fields, new_pieces[1..], new_fields)
  }
}

// Puts `inserted` in the place of a span of the text. A blank that's cut into becomes plain
// wording.
pub fn splice(pieces: [Piece], fields: [Field], span: Span, inserted: [Piece]) -> List<Piece> {
  spec before = bytes_of(pieces, fields)
  spec size = bytes_of(inserted, fields).size
  claim if span.to <= before.size {
    bytes_of(result, fields) == before[..span.from] + bytes_of(inserted, fields) + before[span.to..]
  }

  claim if span.to <= before.size {
    places_of(result, fields, 0) == edited(
      places_of(pieces, fields, 0),
      span.from,
      span.to,
      size,
      places_of(inserted, fields, span.from),
    )
  }

  spec owners = owners_of(pieces, fields)
  claim if span.to <= before.size {
    owners_of(result, fields)
      == owners[..span.from] + owners_of(inserted, fields) + owners[span.to..]
  }

  claim if have_fields(pieces, fields) and have_fields(inserted, fields) {
    have_fields(result, fields)
  }

  // An empty blank at either end of the span is kept.
  (head, rest) = split(pieces, fields, span.from, empty_go_first: true)
  (_, tail) = split(rest, fields, span.to - span.from, empty_go_first: false)

  proof places.after_in_two_steps(
    places_of(pieces, fields, 0),
    places_of(rest, fields, 0),
    span.from,
    span.to,
  )
  proof places.places_move(tail, fields, span.to - span.from, span.from)
  proof places.places_move(tail, fields, span.to, span.from + size - span.to)
  joined(head + inserted + tail, fields)
}

fn split(
  pieces: [Piece],
  fields: [Field],
  at: Size,
  empty_go_first: Bool,
) -> (List<Piece>, List<Piece>) {
  claim bytes_of(result.0, fields) + bytes_of(result.1, fields) == bytes_of(pieces, fields)
  claim bytes_of(result.0, fields).size == min(at, bytes_of(pieces, fields).size)
  claim owners_of(result.0, fields) + owners_of(result.1, fields) == owners_of(pieces, fields)
  claim is_split(pieces, fields, at, empty_go_first, result.0, result.1)
  claim if have_fields(pieces, fields) {
    have_fields(result.0, fields) and have_fields(result.1, fields)
  }

  var left: Int = at
  for i, piece in pieces {
    invariant left >= 0 and left + bytes_of(pieces[..i], fields).size == at
    invariant empty_go_first or places_from(places_of(pieces[..i], fields, 0), at) == []

    text = piece.text(fields)
    if left == 0 and not (empty_go_first and text.is_empty()) {
      proof places.split_between(pieces, fields, at, empty_go_first, i)
      return (pieces[..i], pieces[i..])
    }

    if left < text.size {
      (head, tail) = (piece.cut_to(text[..left]), piece.cut_to(text[left..]))
      proof places.split_within(pieces, fields, at, empty_go_first, i, head, tail)
      return (pieces[..i] + [head], [tail] + pieces[i + 1..])
    }

    proof places.places_join(pieces[..i], [piece], fields, 0)
    prove pieces[..i + 1] == pieces[..i] + [piece]
    left -= text.size
  }

  (pieces, [])
}

fn Piece.cut_to(self, text: Str) -> Piece {
  if self is :typed(_) { :typed(text) } else { :expanded(text, @passage()) }
}

// Runs neighbors of one kind together, so that typing doesn't leave a piece for each key.
fn joined(pieces: [Piece], fields: [Field]) -> List<Piece> {
  claim bytes_of(result, fields) == bytes_of(pieces, fields)
  claim owners_of(result, fields) == owners_of(pieces, fields)
  claim places_of(result, fields, 0) == places_of(pieces, fields, 0)
  claim if have_fields(pieces, fields) { have_fields(result, fields) }

  var kept = List<Piece>()
  for i, piece in pieces {
    invariant bytes_of(kept, fields) == bytes_of(pieces[..i], fields)
    invariant owners_of(kept, fields) == owners_of(pieces[..i], fields)
    invariant places_of(kept, fields, 0) == places_of(pieces[..i], fields, 0)
    invariant if have_fields(pieces, fields) { have_fields(kept, fields) }

    proof places.places_join(pieces[..i], [piece], fields, 0)
    prove pieces[..i + 1] == pieces[..i] + [piece]
    if kept.last() is some(last) and last.joined_with(piece) is some(both) {
      proof places.places_join(kept[..kept.size - 1], [last], fields, 0)
      prove kept == kept[..kept.size - 1] + [last]
      kept.pop()
      kept.push(both)
    } else if piece is :blank(_) or not piece.text(fields).is_empty() {
      kept.push(piece)
    }
  }

  kept
}

fn Piece.joined_with(self, next: Piece) -> Piece? {
  match (self, next) {
    (:typed(first), :typed(second)) => :typed(first + second)
    (:expanded(first, passage), :expanded(second, other)) if passage == other =>
      :expanded(first + second, passage)
    else => none
  }
}
