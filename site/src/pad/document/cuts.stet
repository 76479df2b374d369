// What an edit does to a blank that it cuts into.
part of document

// A span, widened to take in each unfilled blank that it cuts into.
pub fn Document.with_whole_labels(self, span: Span) -> Span {
  claim result.holds(span) and result.to <= max(span.to, @start_of(@pieces.size))

  // It cuts no label, and just the filled blanks that the span did.
  claim every index in 0..@pieces.size {
    @is_cut(index, result) == (@is_cut(index, span) and @field_at(index)?.value is not none)
  }

  // An end moves no further than the edge of the blank that it was in.
  claim result.from == span.from or any index in 0..@pieces.size {
    @is_across(index, span.from) and result.from == @start_of(index)
  }

  claim result.to == span.to or any index in 0..@pieces.size {
    @is_across(index, span.to) and result.to == @start_of(index + 1)
  }

  proof starts_are_in_order(self)
  Span {
    from: @label_across(span.from)?.from else span.from,
    to: @label_across(span.to)?.to else span.to,
  }
}

fn Document.label_across(self, offset: Size) -> Span? {
  index = try @blank_across(offset)
  if @state_at(index) == :unfilled { @span_of(index) } else { none }
}

// The names of the linked blanks that would leave part of a copy behind, if a span were replaced.
pub fn Document.unlinked_by(self, span: Span) -> List<Text> {
  claim every label: Text {
    result.has(label) == any index in 0..@pieces.size {
      @is_cut(index, span) and @link_count(index) > 1 and @field_at(index)?.label == label
    }
  }

  var labels = List<Text>()
  for offset in [span.from, span.to] {
    if @blank_across(offset) is some(index)
        and @field_at(index) is some(field)
        and @link_count(index) > 1 {
      labels.push_unique(field.label)
    }
  }

  labels
}

pub spec fn Document.is_cut(self, index: Int, span: Span) -> Bool {
  @is_across(index, span.from) or @is_across(index, span.to)
}

// Whether `names` has each filled, linked blank that a span cuts into.
pub spec fn Document.are_cuts_named(self, span: Span, names: [Text]) -> Bool {
  every index in 0..@pieces.size {
    if @is_cut(index, span) and @field_at(index) is some(field) {
      field.value is none or @link_count(index) <= 1 or names.has(field.label)
    }
  }
}
