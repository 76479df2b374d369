// Where each blank is in a draft's text. Claims use this to say what an edit does to the links.
import ./pieces { Field, Piece, bytes_of, have_fields, keeps_text }

// A stretch of the text, in bytes, with the field that it shows and the passage that it's in.
pub spec data Place { field: Int, passage: Int, from: Int, to: Int }

// The blanks in order, if these pieces begin at `start`.
pub spec fn places_of(pieces: [Piece], fields: [Field], start: Int) -> [Place] {
  claim every place in result {
    start <= place.from <= place.to <= start + bytes_of(pieces, fields).size
  }

  claim every place in result {
    any piece in pieces { piece is :blank(blank) and blank.field == place.field }
  }

  first = pieces.first() else return []
  end = start + first.text(fields).size
  rest = places_of(pieces[1..], fields, end)
  if first is :blank(blank) {
    [Place { field: blank.field, passage: blank.passage, from: start, to: end }] + rest
  } else {
    rest
  }
}

// What an edit of `from..to` should leave, if it puts in `size` bytes that have the blanks `added`.
// Only a blank that it covers or cuts into goes, and each of the others keeps its field.
pub spec fn edited(places: [Place], from: Int, to: Int, size: Int, added: [Place]) -> [Place] {
  places_before(places, from) + added + moved(places_after(places, from, to), from + size - to)
}

pub spec fn moved(places: [Place], by: Int) -> [Place] {
  places.map(place => Place { ..place, from: place.from + by, to: place.to + by })
}

// The blanks that come before an edit that begins at `from`. An empty one that's right there does.
pub spec fn places_before(places: [Place], from: Int) -> [Place] {
  places.filter(place => place.to <= from)
}

// The blanks that come after an edit of `from..to`.
pub spec fn places_after(places: [Place], from: Int, to: Int) -> [Place] {
  places.filter(place => place.from >= to and place.to > from)
}

pub spec fn places_from(places: [Place], at: Int) -> [Place] {
  places.filter(place => place.from >= at)
}

pub proof fn places_join(a: [Piece], b: [Piece], fields: [Field], start: Int) {
  about places_of(a + b, fields, start)
  claim places_of(a + b, fields, start)
    == places_of(a, fields, start) + places_of(b, fields, start + bytes_of(a, fields).size)

  if a.size > 0 {
    places_join(a[1..], b, fields, start + a[0].text(fields).size)
  }
}

// A cut at an offset leaves each blank on its own side, and loses one that it goes through.
pub spec fn is_split(
  pieces: [Piece],
  fields: [Field],
  at: Int,
  empty_go_first: Bool,
  head: [Piece],
  tail: [Piece],
) -> Bool {
  all = places_of(pieces, fields, 0)
  if empty_go_first {
    places_of(head, fields, 0) == places_before(all, at)
      and places_of(tail, fields, at) == places_after(all, at, at)
  } else {
    places_of(tail, fields, at) == places_from(all, at)
  }
}

pub proof fn split_between(
  pieces: [Piece],
  fields: [Field],
  at: Int,
  empty_go_first: Bool,
  i: Int,
) {
  require 0 <= i < pieces.size and bytes_of(pieces[..i], fields).size == at
  require if empty_go_first {
    pieces[i].text(fields).size > 0
  } else {
    places_from(places_of(pieces[..i], fields, 0), at) == []
  }

  claim is_split(pieces, fields, at, empty_go_first, pieces[..i], pieces[i..])

  spec passed = places_of(pieces[..i], fields, 0)
  spec rest = places_of(pieces[i..], fields, at)
  places_join(pieces[..i], pieces[i..], fields, 0)
  prove pieces == pieces[..i] + pieces[i..]
  prove places_before(passed, at) == passed and places_after(passed, at, at) == []
  prove places_from(rest, at) == rest
  prove if empty_go_first {
    every place in rest { place.to > at }
  }

  prove if empty_go_first {
    places_before(rest, at) == [] and places_after(rest, at, at) == rest
  }
}

pub proof fn split_within(
  pieces: [Piece],
  fields: [Field],
  at: Int,
  empty_go_first: Bool,
  i: Int,
  head: Piece,
  tail: Piece,
) {
  require 0 <= i < pieces.size and head is not :blank(_) and tail is not :blank(_)

  spec start = bytes_of(pieces[..i], fields).size
  spec end = start + pieces[i].text(fields).size

  require start < at < end and at + tail.text(fields).size == end

  claim is_split(pieces, fields, at, empty_go_first, pieces[..i] + [head], [tail] + pieces[i + 1..])

  spec passed = places_of(pieces[..i], fields, 0)
  spec cut = places_of([pieces[i]], fields, start)
  spec later = places_of(pieces[i + 1..], fields, end)
  places_join(pieces[..i], [pieces[i]] + pieces[i + 1..], fields, 0)
  places_join([pieces[i]], pieces[i + 1..], fields, start)
  prove pieces == pieces[..i] + ([pieces[i]] + pieces[i + 1..])
  prove places_of(pieces, fields, 0) == passed + cut + later
  places_join(pieces[..i], [head], fields, 0)
  prove places_of(pieces[..i] + [head], fields, 0) == passed
  parting(passed, cut, later, at)
}

proof fn parting(passed: [Place], cut: [Place], later: [Place], at: Int) {
  require every place in passed { place.from <= place.to < at }
  require every place in cut { place.from < at < place.to }
  require every place in later { at < place.from <= place.to }
  claim places_before(passed + cut + later, at) == passed
  claim places_after(passed + cut + later, at, at) == later
  claim places_from(passed + cut + later, at) == later

  prove places_before(passed, at) == passed
    and places_after(passed, at, at) == []
    and places_from(passed, at) == []
  prove places_before(cut, at) == []
    and places_after(cut, at, at) == []
    and places_from(cut, at) == []
  prove places_before(later, at) == []
    and places_after(later, at, at) == later
    and places_from(later, at) == later
}

pub proof fn places_move(pieces: [Piece], fields: [Field], start: Int, by: Int) {
  claim places_of(pieces, fields, start + by) == moved(places_of(pieces, fields, start), by)

  if pieces.size > 0 {
    places_move(pieces[1..], fields, start + pieces[0].text(fields).size, by)
  }
}

// Finding the blanks after an edit in two steps, the second of which counts from the edit's start.
pub proof fn after_in_two_steps(places: [Place], rest: [Place], from: Int, to: Int) {
  require from <= to and moved(rest, from) == places_after(places, from, from)
  claim moved(places_from(rest, to - from), from) == places_after(places, from, to)

  from_moves(rest, to - from, from)
  from_narrows(places, from, to)
}

proof fn from_moves(places: [Place], at: Int, by: Int) {
  claim moved(places_from(places, at), by) == places_from(moved(places, by), at + by)

  if places.size > 0 { from_moves(places[..places.size - 1], at, by) }
}

proof fn from_narrows(places: [Place], from: Int, to: Int) {
  require from <= to
  claim places_from(places_after(places, from, from), to) == places_after(places, from, to)

  if places.size > 0 { from_narrows(places[..places.size - 1], from, to) }
}

pub proof fn reads_the_same(pieces: [Piece], fields: [Field], new_fields: [Field], start: Int) {
  require have_fields(pieces, fields) and keeps_text(fields, new_fields)
  claim bytes_of(pieces, new_fields) == bytes_of(pieces, fields)
  claim places_of(pieces, new_fields, start) == places_of(pieces, fields, start)

  if pieces.size > 0 {
    reads_the_same(pieces[1..], fields, new_fields, start + pieces[0].text(fields).size)
  }
}
