// Which of a draft's blanks a passage's blanks join, as it takes the place of a span.
import unicode
import ../span { Span }
import ./document { Document, starts_are_in_order }
import ./letters { dividers, ends_divider, letter_at }
import ./links {
  is_arrival, is_as_near, is_nearest, is_partner, is_partner_by, may_join, start_after,
}
import ./numbering { next_passage, wording_number }
import ./pieces { BlankCopy, Piece, bytes_of }

part proofs/joining

// The passage's pieces, as they'll be in the draft. Its fields are to follow the draft's.
pub fn arrival(draft: Document, span: Span, passage: Document) -> List<Piece> {
  claim is_arrival(draft, span, passage, result)

  first_new_field = draft.fields.size
  found = partners(draft, span, passage)
  passage.pieces.map(piece => match piece {
    :blank(own) => Piece.blank(BlankCopy {
      field: found[own.field] else (first_new_field + own.field),
      passage: next_passage(draft),
      arrived_filled: found[own.field] is some(joined) and draft.fields[joined].state() == :filled,
    })
    :expanded(text, _) => :expanded(text, wording_number(draft, passage))
    :typed(_) => piece
  })
}

// For each of the passage's fields, the draft's field that it joins.
fn partners(draft: Document, span: Span, passage: Document) -> List<Size?> {
  claim result.size == passage.fields.size
  claim every own, partner in result { is_partner(draft, span, passage, own, partner) }

  offered = offers(draft, span, passage)
  var found = List<Size?>.filled(passage.fields.size, none)
  for ours, offer in offered {
    invariant every own, partner in found {
      is_partner_by(draft, span, passage, own, partner, ours)
    }

    if passage.pieces[ours].field() is some(own) and found[own] is none and offer is some(theirs) {
      found[own] = draft.pieces[theirs].field()
    }
  }

  found
}

// For each of the passage's pieces, the nearest of the draft's that it may join.
fn offers(draft: Document, span: Span, passage: Document) -> List<Int?> {
  claim result.size == passage.pieces.size
  claim every ours, offer in result { is_offer(draft, span, passage, ours, offer) }

  (text, added) = (draft.text(), passage.text())
  whole = text[..span.from] + added + text[span.to..]
  lines = dividers(whole)
  nearest = nearest_copies(draft, span, added.size, lines)
  var offered = List<Int?>()
  for ours, place in passage.spans() {
    invariant offered.size == ours
    invariant every done, offer in offered { is_offer(draft, span, passage, done, offer) }

    key = key_of(passage, ours, letter_at(lines, span.from + place.from))
    prove every theirs in 0..draft.pieces.size {
      may_join(draft, span, passage, ours, theirs)
        == (key is some(it) and has_key(draft, span, added.size, lines, theirs, it))
    } by {
      keys_tell_joins(draft, span, passage, whole.bytes, lines, ours, theirs, key)
    }

    offer: Int? = if key is some(wanted) { nearest.get(wanted) } else { none }
    prove is_offer(draft, span, passage, ours, offer)
    offered.push(offer)
  }

  offered
}

// What two copies have in common if one may join the other.
data Key { name: Text, letter: Size }

fn key_of(document: Document, index: Int, letter: Size) -> Key? {
  field = try document.field_at(index)
  if field.is_date or field.is_own { return none }
  Key { name: unicode.lower_simple(field.label), letter }
}

// For each name in each letter, the piece that's nearest to the span.
fn nearest_copies(draft: Document, span: Span, size: Size, lines: [Int]) -> Map<Key, Int> {
  claim every key, index in result { has_key(draft, span, size, lines, index, key) }
  claim every key: Key {
    every other in 0..draft.pieces.size {
      if has_key(draft, span, size, lines, other, key) {
        result.get(key) is some(index) and is_as_near(draft, span, index, other)
      }
    }
  }

  proof starts_are_in_order(draft)
  var nearest = Map<Key, Int>()
  for index, place in draft.spans() {
    invariant every key, at in nearest { at < index and has_key(draft, span, size, lines, at, key) }
    invariant every key: Key {
      every other in 0..index {
        if has_key(draft, span, size, lines, other, key) {
          nearest.get(key) is some(at) and is_as_near(draft, span, at, other)
        }
      }
    }

    if place.to <= span.from {
      key = key_of(draft, index, letter_at(lines, place.from)) else continue
      nearest[key] = index
    } else if place.from >= span.to {
      start = span.from + size + place.from - span.to
      key = key_of(draft, index, letter_at(lines, start)) else continue
      _ = nearest.get_or_insert(key, index)
    }
  }

  nearest
}
