// Exactly which links a passage gets, as it takes the place of a span of a draft. joining.stet
// finds them. `ours` is one of the passage's pieces, and `theirs` is one of the draft's.
import unicode
import ../span { Span }
import ./document { Document }
import ./letters { is_one_letter }
import ./pieces { Piece, bytes_of }

// Each blank shows its partner's field if it has one, and otherwise its own, which is new.
pub spec fn is_arrival(draft: Document, span: Span, passage: Document, arrived: [Piece]) -> Bool {
  first = draft.fields.size
  arrived.size == passage.pieces.size
    and (every i, piece in passage.pieces {
      if piece.field() is some(own) {
        arrived[i] is :blank(now)
          and now.passage == first
          and if now.field < first {
            is_partner(draft, span, passage, own, now.field)
              and now.arrived_filled == ((draft.fields[now.field].value else "") != "")
          } else {
            is_partner(draft, span, passage, own, none)
              and now.field == first + own
              and not now.arrived_filled
          }
      } else if piece is :expanded(text, _) {
        arrived[i] is :expanded(same, number)
          and same == text
          and number == if passage.fields.is_empty() { none } else { some(first) }
      } else {
        arrived[i] == piece
      }
    })
    // Those that were linked in the passage still are.
    and every i, a in passage.pieces {
      every j, b in passage.pieces {
        if a.is_linked_to(b) { arrived[i] == arrived[j] }
      }
    }
}

// A blank joins through the first of its copies that may join any, and otherwise has no partner.
pub spec fn is_partner(
  draft: Document,
  span: Span,
  passage: Document,
  own: Int,
  partner: Size?,
) -> Bool {
  is_partner_by(draft, span, passage, own, partner, passage.pieces.size)
}

// The same, of just the passage's pieces before `end`.
pub spec fn is_partner_by(
  draft: Document,
  span: Span,
  passage: Document,
  own: Int,
  partner: Size?,
  end: Int,
) -> Bool {
  if partner is none { return finds_none(draft, span, passage, own, end) }
  any ours in 0..end {
    passage.pieces.get(ours)?.field() == own
      and finds_none(draft, span, passage, own, ours)
      and any theirs, piece in draft.pieces {
        piece.field() == partner and is_nearest(draft, span, passage, ours, theirs)
      }
  }
}

spec fn finds_none(draft: Document, span: Span, passage: Document, own: Int, end: Int) -> Bool {
  every ours in 0..end {
    every theirs in 0..draft.pieces.size {
      passage.pieces.get(ours)?.field() != own or not may_join(draft, span, passage, ours, theirs)
    }
  }
}

// Of the copies that it may join, it's the last before the passage, or else the first after.
pub spec fn is_nearest(
  draft: Document,
  span: Span,
  passage: Document,
  ours: Int,
  theirs: Int,
) -> Bool {
  may_join(draft, span, passage, ours, theirs) and every other in 0..draft.pieces.size {
    if may_join(draft, span, passage, ours, other) { is_as_near(draft, span, theirs, other) }
  }
}

pub spec fn is_as_near(draft: Document, span: Span, index: Int, other: Int) -> Bool {
  if is_before(draft, span, other) {
    is_before(draft, span, index) and other <= index
  } else {
    index <= other
  }
}

// Two copies have one name, are neither dates nor marked, and will both be in one letter.
pub spec fn may_join(
  draft: Document,
  span: Span,
  passage: Document,
  ours: Int,
  theirs: Int,
) -> Bool {
  (was, added) = (bytes_of(draft.pieces, draft.fields), bytes_of(passage.pieces, passage.fields))
  span.to <= was.size
    and passage.field_at(ours) is some(a)
    and draft.field_at(theirs) is some(b)
    and not (a.is_date or b.is_date or a.is_own or b.is_own)
    and unicode.lower_simple(a.label) == unicode.lower_simple(b.label)
    and start_after(draft, span, added.size, theirs) is some(start)
    and is_one_letter(
      was[..span.from] + added + was[span.to..],
      start,
      span.from + passage.start_of(ours),
    )
}

spec fn is_before(draft: Document, span: Span, index: Int) -> Bool {
  0 <= index < draft.pieces.size and draft.start_of(index + 1) <= span.from
}

// Where a piece will start once `size` bytes have replaced the span, unless that covers or cuts it.
pub spec fn start_after(draft: Document, span: Span, size: Int, index: Int) -> Int? {
  if not (0 <= index < draft.pieces.size) { return none }
  start = draft.start_of(index)
  if is_before(draft, span, index) { return start }
  if start >= span.to { span.from + size + start - span.to } else { none }
}
