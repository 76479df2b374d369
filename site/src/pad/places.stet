// Where each blank is in a draft's text. Claims use this to say what an edit does to the links.
import ./pieces { Field, Piece, bytes_of, have_fields }

// A stretch of the text, in bytes, and the field that it shows.
pub spec data Place { field: Int, from: Int, to: Int }

// The blanks in order, if these pieces begin at `start`.
pub spec fn places_of(pieces: [Piece], fields: [Field], start: Int) -> [Place] {
  claim every place in result {
    start <= place.from <= place.to <= start + bytes_of(pieces, fields).size
  }

  claim every place in result {
    any piece in pieces { piece is :blank(blank) and blank.field == place.field }
  }

  first = pieces.first() else return []
  end = start + first.text(fields).size
  rest = places_of(pieces[1..], fields, end)
  if first.field() is some(field) { [Place { field, from: start, to: end }] + rest } else { rest }
}

// What an edit of `from..to` should leave, if it puts in `size` bytes that have the blanks `added`.
// Only a blank that it covers or cuts into goes, and each of the others keeps its field.
pub spec fn edited(places: [Place], from: Int, to: Int, size: Int, added: [Place]) -> [Place] {
  places_before(places, from) + added + moved(places_after(places, from, to), from + size - to)
}

pub spec fn moved(places: [Place], by: Int) -> [Place] {
  places.map(place => Place { ..place, from: place.from + by, to: place.to + by })
}

pub spec fn relinked(places: [Place], by: Int) -> [Place] {
  places.map(place => Place { ..place, field: place.field + by })
}

// The blanks that come before an edit that begins at `from`. An empty one that's right there does.
pub spec fn places_before(places: [Place], from: Int) -> [Place] {
  places.filter(place => place.to <= from)
}

// The blanks that come after an edit of `from..to`.
pub spec fn places_after(places: [Place], from: Int, to: Int) -> [Place] {
  places.filter(place => place.from >= to and place.to > from)
}

pub spec fn places_from(places: [Place], at: Int) -> [Place] {
  places.filter(place => place.from >= at)
}

pub proof fn places_join(a: [Piece], b: [Piece], fields: [Field], start: Int) {
  about places_of(a + b, fields, start)
  claim places_of(a + b, fields, start)
    == places_of(a, fields, start) + places_of(b, fields, start + bytes_of(a, fields).size)

  if a.size > 0 {
    places_join(a[1..], b, fields, start + a[0].text(fields).size)
  }
}

pub proof fn places_move(pieces: [Piece], fields: [Field], start: Int, by: Int) {
  claim places_of(pieces, fields, start + by) == moved(places_of(pieces, fields, start), by)

  if pieces.size > 0 {
    places_move(pieces[1..], fields, start + pieces[0].text(fields).size, by)
  }
}

// Finding the blanks after an edit in two steps, the second of which counts from the edit's start.
pub proof fn after_in_two_steps(places: [Place], rest: [Place], from: Int, to: Int) {
  require from <= to and moved(rest, from) == places_after(places, from, from)
  claim moved(places_from(rest, to - from), from) == places_after(places, from, to)

  from_moves(rest, to - from, from)
  from_narrows(places, from, to)
}

proof fn from_moves(places: [Place], at: Int, by: Int) {
  claim moved(places_from(places, at), by) == places_from(moved(places, by), at + by)

  if places.size > 0 { from_moves(places[..places.size - 1], at, by) }
}

proof fn from_narrows(places: [Place], from: Int, to: Int) {
  require from <= to
  claim places_from(places_after(places, from, from), to) == places_after(places, from, to)

  if places.size > 0 { from_narrows(places[..places.size - 1], from, to) }
}

// Pieces read the same if they and their fields are renumbered together.
pub proof fn renumbering(
  pieces: [Piece],
  fields: [Field],
  new_pieces: [Piece],
  new_fields: [Field],
  by: Size,
  start: Int,
) {
  require have_fields(pieces, fields) and new_pieces.size == pieces.size
  require every i, piece in pieces {
    if piece.field() is some(field) {
      new_pieces[i].field() is some(new) and new == field + by
    } else {
      new_pieces[i] == piece
    }
  }

  require by + fields.size <= new_fields.size
  require every i, field in fields {
    new_fields[by + i].label == field.label and new_fields[by + i].value == field.value
  }

  claim bytes_of(new_pieces, new_fields) == bytes_of(pieces, fields)
  claim places_of(new_pieces, new_fields, start) == relinked(places_of(pieces, fields, start), by)

  if pieces.size > 0 {
    prove new_pieces[0].text(new_fields) == pieces[0].text(fields)
    renumbering(
      pieces[1..],
      fields,
      new_pieces[1..],
      new_fields,
      by,
      start + pieces[0].text(fields).size,
    )
  }
}
