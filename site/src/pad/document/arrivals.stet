// Putting a passage in. joining.stet finds which blanks it joins.
part of document

// A passage that has been put in. The fields that it brought are those from `first_new_field` on.
pub data Inserted { passage: Int, first_new_field: Size }

// Puts in a passage, whose blanks join those of its letter.
pub fn Document.insert(edit self, span: Span, passage: Document) -> Inserted {
  claim result.passage == (old @fields).size and result.first_new_field == (old @fields).size
  claim keeps_text(old @fields, @fields)
  claim if span.to <= (old self).text().size { is_inserted(old self, span, passage, self) }

  @clear_for(span)
  spec before = self
  first = @fields.size
  inserted = Inserted { passage: next_passage(self), first_new_field: first }
  arrived = joining.arrival(self, span, passage)
  for index, piece in arrived {
    invariant @fields.size == first and keeps_text(before.fields, @fields)

    if piece.field() is some(joined) and joined < first and passage.field_at(index) is some(own) {
      for option in own.options {
        invariant @fields.size == first and keeps_text(before.fields, @fields)

        @fields[joined].options.push_unique(option)
      }
    }
  }

  // A blank that has joined leaves its field unused, but numbering.stet needs that to be kept.
  @fields.extend(passage.fields)
  proof places.reads_the_same(@pieces, before.fields, @fields, 0)
  spec added = arrived
  @pieces = splice(@pieces, @fields, span, arrived)
  prove if span.to <= bytes_of(before.pieces, before.fields).size {
    has_arrived(before, span, added, self)
  }

  inserted
}

// The passage has taken the span's place, with just the links that links.stet gives it.
pub spec fn is_inserted(before: Document, span: Span, passage: Document, after: Document) -> Bool {
  keeps_text(before.fields, after.fields)
    and after.fields[before.fields.size..] == passage.fields
    and any draft: Document {
      is_cleared(before, span, draft) and any arrived: List<Piece> {
        is_arrival(draft, span, passage, arrived) and has_arrived(draft, span, arrived, after)
      }
    }
}

// Each copy that's left of the old ones shows the field that it did, so none are newly linked.
spec fn has_arrived(before: Document, span: Span, arrived: [Piece], after: Document) -> Bool {
  (was, added) = (bytes_of(before.pieces, before.fields), bytes_of(arrived, after.fields))
  span.to <= was.size
    and bytes_of(after.pieces, after.fields) == was[..span.from] + added + was[span.to..]
    and after.places() == edited(
      before.places(),
      span.from,
      span.to,
      added.size,
      places_of(arrived, after.fields, span.from),
    )
}

// The names of the blanks that a passage got filled from its letter.
pub fn Document.filled_on_arrival(self, passage: Int) -> List<Text> {
  claim @are_arrivals_named(passage, result)

  labels = @pieces.filter_map(piece => {
    if piece is :blank(blank) and blank.passage == passage and blank.arrived_filled {
      some(@fields[blank.field].label)
    } else {
      none
    }
  })

  Set.of(labels).keys()
}

pub spec fn Document.are_arrivals_named(self, passage: Int, names: [Text]) -> Bool {
  every label: Text {
    names.has(label) == any piece in @pieces {
      piece is :blank(blank)
        and blank.passage == passage
        and blank.arrived_filled
        and @fields[blank.field].label == label
    }
  }
}
