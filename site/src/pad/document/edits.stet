// Changes to the text: within a blank, or outside any.
part of document

// Fills in a blank, and with it all that are linked to it.
pub fn Document.fill(edit self, index: Int, value: Str) {
  require 0 <= index < @pieces.size
  claim @pieces == old @pieces and @fields.size == (old @fields).size
  claim every number, before in old @fields {
    @fields[number]
      == if @pieces[index].field() == number { Field { ..before, value } } else { before }
  }

  // Each copy shows the value, and every other piece shows what it did.
  claim every piece in @pieces {
    if piece.is_linked_to(@pieces[index]) {
      piece.text(@fields) == value
    } else {
      piece.text(@fields) == piece.text(old @fields)
    }
  }

  if @pieces[index].field() is some(field) { @fields[field].value = value }
}

// Gives one of a passage's pieces other text. It stays a blank, or wording that a snippet wrote.
pub fn Document.respell(edit self, index: Int, text: Str) {
  require 0 <= index < @pieces.size

  spec before = old self
  spec was = bytes_of(before.pieces, before.fields)
  spec is_alone = every i, piece in before.pieces {
    i == index or not piece.is_linked_to(before.pieces[index])
  }

  claim if is_alone {
    bytes_of(@pieces, @fields)
      == was[..before.start_of(index)] + text.bytes + was[before.start_of(index + 1)..]
  }

  if @pieces[index] is :blank(_) {
    @fill(index, text)
  } else {
    @pieces[index] = :expanded(text, @pieces[index].passage())
  }

  proof if is_alone {
    one_piece_changes(before.pieces, before.fields, @pieces, @fields, index)
  }
}

// An ordinary edit, which changes nothing outside its span, even if it cuts into a linked blank.
pub fn Document.overwrite(edit self, span: Span, typed: Str) {
  spec before = (old self).text().bytes
  claim if span.to <= before.size {
    @text().bytes == before[..span.from] + typed.bytes + before[span.to..]
  }

  // The other blanks stay linked as they were, unless no text is left at all.
  claim if span.to <= before.size and not @text().is_empty() {
    @fields == old @fields
      and @places() == edited((old self).places_spared_by(span), span.from, span.to, typed.size, [])
  }

  claim if @text().is_empty() { @pieces.is_empty() }

  // What's left of a passage is still that passage's, and what's typed is in none.
  spec owners = (old self).owners()
  claim if span.to <= before.size {
    @owners() == owners[..span.from] + typed.bytes.map(_ => none) + owners[span.to..]
  }

  @clear_for(span)
  @pieces = splice(@pieces, @fields, span, [:typed(typed)])
  if @text().is_empty() { self = Document {} }
}

// Removes the emptied copies that are at an offset.
pub fn Document.remove_emptied_at(edit self, offset: Size) {
  claim @fields == old @fields and bytes_of(@pieces, @fields) == bytes_of(old @pieces, @fields)
  claim @owners() == (old self).owners()
  claim @places() == (old self).places().filter(it => it.from != offset or it.to != offset)

  @pieces = emptied.without(@pieces, @fields, :at(offset))
}

// Removes the emptied copies of each passage that's about to lose the last of its text.
fn Document.clear_for(edit self, span: Span) {
  claim is_cleared(old self, span, self)

  erased = passages_within(@pieces, @fields, span)
  prove every it in @places() {
    CopyFilter.of_passages(erased).takes(it)
      == (it.from == it.to and is_all_within(@owners(), span, it.passage))
  }

  @pieces = emptied.without(@pieces, @fields, :of_passages(erased))
}

spec fn is_cleared(before: Document, span: Span, after: Document) -> Bool {
  after.fields == before.fields
    and bytes_of(after.pieces, after.fields) == bytes_of(before.pieces, before.fields)
    and after.owners() == before.owners()
    and after.places() == before.places_spared_by(span)
}

pub spec fn Document.places_spared_by(self, span: Span) -> [Place] {
  spared(@places(), @owners(), span)
}
