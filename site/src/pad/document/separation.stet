// Unlinking one passage's copies of a blank from the others.
part of document

// Whether a piece is a blank that has copies in another passage.
pub fn Document.is_in_other_passages(self, index: Int) -> Bool {
  require 0 <= index < @pieces.size

  @pieces.any(it => it.is_linked_to(@pieces[index]) and it.passage() != @pieces[index].passage())
}

// Gives a blank's copies in one passage a field of their own.
pub fn Document.separate(edit self, index: Int) {
  require 0 <= index < @pieces.size
  claim is_separated(old self, index, self)

  :blank(shared) = copy @pieces[index] else panic("only a blank can be separated")
  own = Piece.blank(BlankCopy {
    field: @fields.size,
    passage: shared.passage,
    arrived_filled: false,
  })

  @fields.push(copy @fields[shared.field])
  @pieces = @pieces.map(piece => {
    if piece.field() == shared.field and piece.passage() == shared.passage { own } else { piece }
  })
}

pub spec fn is_separated(before: Document, index: Int, after: Document) -> Bool {
  0 <= index < before.pieces.size
    and after.pieces.size == before.pieces.size
    // Every piece keeps its text and its passage, and every blank its name and its options.
    and (every i, piece in before.pieces {
      after.pieces[i].text(after.fields) == piece.text(before.fields)
        and after.field_at(i) == before.field_at(i)
        and after.pieces[i].passage() == piece.passage()
    })
    // No link is made, and the only ones that go are that blank's, out of that passage.
    and (every i, a in before.pieces {
      every j, b in before.pieces {
        passage = before.pieces[index].passage()
        is_cut = a.is_linked_to(before.pieces[index])
          and (a.passage() == passage) != (b.passage() == passage)
        after.pieces[i].is_linked_to(after.pieces[j]) == (a.is_linked_to(b) and not is_cut)
      }
    })
}
