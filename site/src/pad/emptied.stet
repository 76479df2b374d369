// An emptied copy has no text for an edit to cover, so it takes rules of its own to erase one.
import ../span { Span }
import ./pieces { Field, Piece, bytes_of, have_fields, owners_of }
import ./places { Place, places_of }

// Which emptied copies are to go.
pub type CopyFilter = at(Size) | of_passages(Set<Int>)

pub spec fn CopyFilter.takes(self, place: Place) -> Bool {
  place.from == place.to and match self {
    :at(offset) => place.from == offset
    :of_passages(numbers) => numbers.has(place.passage)
  }
}

pub fn without(pieces: [Piece], fields: [Field], unwanted: CopyFilter) -> List<Piece> {
  claim bytes_of(result, fields) == bytes_of(pieces, fields)
  claim owners_of(result, fields) == owners_of(pieces, fields)
  claim places_of(result, fields, 0)
    == places_of(pieces, fields, 0).filter(place => not unwanted.takes(place))

  claim if have_fields(pieces, fields) { have_fields(result, fields) }

  var kept = List<Piece>(), from: Size = 0
  for i, piece in pieces {
    invariant from == bytes_of(pieces[..i], fields).size
    invariant bytes_of(kept, fields) == bytes_of(pieces[..i], fields)
    invariant owners_of(kept, fields) == owners_of(pieces[..i], fields)
    invariant places_of(kept, fields, 0)
      == places_of(pieces[..i], fields, 0).filter(place => not unwanted.takes(place))

    invariant if have_fields(pieces, fields) { have_fields(kept, fields) }

    proof places.places_join(pieces[..i], [piece], fields, 0)
    prove pieces[..i + 1] == pieces[..i] + [piece]
    goes = piece is :blank(blank) and piece.state(fields) == :emptied and match unwanted {
      :at(offset) => from == offset
      :of_passages(numbers) => numbers.has(blank.passage)
    }

    if not goes { kept.push(piece) }
    from += piece.text(fields).size
  }

  kept
}

// The passages that would lose the last of their text, if a span were replaced.
pub fn passages_within(pieces: [Piece], fields: [Field], span: Span) -> Set<Int> {
  claim every passage: Int {
    result.has(passage) == is_all_within(owners_of(pieces, fields), span, passage)
  }

  var is_within = Map<Int, Bool>(), from: Size = 0
  for i, piece in pieces {
    invariant from == owners_of(pieces[..i], fields).size
    invariant every passage: Int {
      owners = owners_of(pieces[..i], fields)
      is_within.has(passage) == owners.has(passage)
        and (is_within.get(passage) == true) == is_all_within(owners, span, passage)
    }

    to = from + piece.text(fields).size
    if from < to and piece.passage() is some(passage) {
      // A piece is within the span just when its first and last bytes are.
      spec owners = owners_of(pieces[..i + 1], fields)
      prove owners[from] == passage and owners[to - 1] == passage
      is_within[passage] = (is_within.get(passage) else true) and span.holds(Span { from, to })
    }

    from = to
  }

  Set.of(is_within.keys().filter(passage => is_within[passage]))
}

// The passage has some text, and the span covers it all.
pub spec fn is_all_within(owners: [Int?], span: Span, passage: Int) -> Bool {
  owners.has(passage) and every at, owner in owners {
    if owner == passage { span.from <= at < span.to }
  }
}

// All the copies, but for the emptied ones of a passage whose text is all within the span.
pub spec fn spared(places: [Place], owners: [Int?], span: Span) -> [Place] {
  places.filter(it => it.from != it.to or not is_all_within(owners, span, it.passage))
}
