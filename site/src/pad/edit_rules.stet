// The words that the claims on an edit use. They never run, and are kept apart from the code in
// editing.stet and erasing.stet, so that one slip can't change both.
part of pad

// The pad once any emptied copies that a change runs over have gone.
pub spec fn Pad.past_emptied(self, change: Change) -> Pad {
  if @runs_over_emptied(change) { @without_emptied_at_caret() } else { self }
}

// Whether a change erases from a caret at an emptied copy, without starting in any blank.
pub spec fn Pad.runs_over_emptied(self, change: Change) -> Bool {
  claim if result { change.typed.is_empty() and @selection.is_empty() }

  // Erasing that's in a blank stays there, even once the blank is empty.
  claim if result and @active is some(index) and @document.span_of(index) returns blank {
    is_inside = blank.is_empty() or (blank.holds(change.span) and not change.span.is_empty())
    not is_inside and not @goes_through(change)
  }

  caret = @selection.from
  if not (@selection.is_empty() and change.typed.is_empty()) { return false }
  if change.span.from != caret and change.span.to != caret { return false }
  if @active is some(index) {
    blank = @document.span_of(index)
    if blank.is_empty() or (blank.from < change.span.to and change.span.from < blank.to) {
      return false
    }
  }

  @document.has_emptied_at(caret)
}

// The blank that a change is offered to. An empty one doesn't let erasing into its neighbor.
pub spec fn Pad.target_of(self, change: Change) -> Int? {
  // A blank has any change within it if it's active, and any to its text if it's filled.
  claim every index in 0..@document.pieces.size {
    if @document.holds(index, change.span) {
      is_reached = not change.span.is_empty()
        and @document.field_at(index)?.value is not none
        and (@active is none or (@active_field() is some(field) and field.value != ""))
      if @active == index or is_reached { result == index }
    }
  }

  claim result == @active
    or (result is some(index)
      and not change.span.is_empty()
      and @document.holds(index, change.span)
      and @document.field_at(index)?.value is not none)

  claim if @goes_through(change) or (change.typed.is_empty() and @active_field()?.value == "") {
    result == @active
  }

  if change.typed.is_empty() and @active_field()?.value == "" { return @active }
  @document.filled_blank_around(change.span) else @active
}

// Whether erasing that came into the active blank from outside now goes out of its other side.
pub spec fn Pad.goes_through(self, change: Change) -> Bool {
  if @before_erasing is none or not change.typed.is_empty() { return false }
  index = @active else return false
  blank = @document.span_of(index)
  blank.is_empty() or (change.span.holds(blank) and change.span != blank)
}

pub spec fn is_overwritten(before: Document, change: Change, after: Document) -> Bool {
  span = before.with_whole_labels(change.span)
  Span { from, to } = span
  (was, now) = (bytes_of(before.pieces, before.fields), bytes_of(after.pieces, after.fields))
  now == was[..from] + change.typed.bytes + was[to..]
    and after.owners()
      == before.owners()[..from] + change.typed.bytes.map(_ => none) + before.owners()[to..]
    and if now.is_empty() {
      after.pieces.is_empty()
    } else {
      after.places() == edited(before.places_spared_by(span), from, to, change.typed.size, [])
    }
}

// Enter at either end of a blank starts a line beside that one copy. Otherwise, a new paragraph
// after "Thanks, Ann" would turn up in "Dear Ann" too.
pub spec fn steps_out(change: Change, blank: Span) -> Bool {
  change.typed == "\n"
    and change.span.is_empty()
    and (change.span.from == blank.from or change.span.to == blank.to)
}

pub spec fn Pad.is_outside_blank(self, target: Int?, change: Change) -> Bool {
  index = target else return true
  field = @document.field_at(index) else return false
  blank = @document.span_of(index)
  if blank.holds(change.span) {
    field.value is not none and steps_out(change, blank)
  } else {
    not (blank.is_empty() and change.typed.is_empty())
  }
}
