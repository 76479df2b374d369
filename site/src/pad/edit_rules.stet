// The rules that `Pad.apply` claims, and then the words that they use. None of this runs. It's kept
// apart from the code in editing.stet and erasing.stet, so that one slip can't change both.
part of pad

// What's typed or erased in a blank goes to its field, and so to every copy.
pub spec fn reaches_every_copy(start: Pad, change: Change, end: Pad) -> Bool {
  index = start.target_of(change) else return true
  value = start.document.field_at(index)?.value else return true
  (from, to) = (start.document.start_of(index), start.document.start_of(index + 1))
  if start.goes_through(change) or not start.document.holds(index, change.span) { return true }
  if steps_out(change, from, to) or skips(change, from, to) { return true }
  end.active == index
    and end.document.pieces == start.document.pieces
    and end.document.pieces[index].text(end.document.fields).bytes
      == value.bytes[..change.span.from - from]
        + change.typed.bytes
        + value.bytes[change.span.to - from..]
}

// It takes the place of the whole label, if the blank hasn't been filled yet.
pub spec fn replaces_label(start: Pad, change: Change, end: Pad) -> Bool {
  index = start.active else return true
  field = start.document.field_at(index) else return true
  if field.value is none and start.document.holds(index, change.span) and change.typed != "\n" {
    end.document.pieces == start.document.pieces
      and end.document.pieces[index].text(end.document.fields) == change.typed
  }
}

// Enter on a blank that Tab has just reached changes nothing, and wherever it's pressed, it never
// leaves a blank with a line break for its only text.
pub spec fn fills_nothing_with_enter(start: Pad, change: Change, end: Pad) -> Bool {
  if change.typed != "\n" { return true }
  is_skipped = start.active is some(index)
    and 0 <= index < start.document.pieces.size
    and skips(change, start.document.start_of(index), start.document.start_of(index + 1))
  (not is_skipped or end.document == start.document)
    and every number, field in end.document.fields {
      field.value != "\n" or start.document.fields.get(number) == field
    }
}

// Any other edit is made just where it is, with the rest of any label that it cuts into. The blanks
// that it doesn't touch stay linked, unless they're emptied and their passage has gone.
pub spec fn stays_where_made(start: Pad, change: Change, end: Pad) -> Bool {
  if not start.goes_through(change)
      and start.is_outside_blank(start.target_of(change), change)
      and change.span.to <= bytes_of(start.document.pieces, start.document.fields).size {
    is_overwritten(start.document, change, end.document)
  }
}

// No other blank's field ever changes.
pub spec fn spares_other_fields(start: Pad, change: Change, end: Pad) -> Bool {
  target = start.target_of(change)
  every number, field in end.document.fields {
    start.document.fields.get(number) == field
      or (target is some(index) and start.document.pieces.get(index)?.field() == number)
  }
}

// Erasing that comes into a blank keeps what it held, for as long as it stays there.
pub spec fn remembers_erased_text(start: Pad, change: Change, end: Pad) -> Bool {
  index = start.target_of(change) else return true
  if end.active != index { return true }
  if not change.typed.is_empty() { return end.before_erasing is none }
  if start.active == index { return end.before_erasing == start.before_erasing }
  end.before_erasing == start.document.field_at(index)?.value
}

// Once it has gone right through, each copy that's left holds that text again.
pub spec fn gives_text_back(start: Pad, change: Change, end: Pad) -> Bool {
  if not start.goes_through(change) { return true }
  index = start.active else return true
  number = start.document.pieces[index].field() else return true
  end.document.pieces.is_empty() or end.document.fields[number].value == start.before_erasing
}

// In a blank that was entered any other way, one press too many does nothing.
pub spec fn ignores_one_too_many(start: Pad, change: Change, end: Pad) -> Bool {
  is_too_many =
    change.typed.is_empty() and start.before_erasing is none and start.active_field()?.value == ""
  not is_too_many or identical(end, start)
}

// No part of a linked copy is left behind without its being named.
pub spec fn names_cut_copies(start: Pad, change: Change, end: Pad, names: [Text]) -> Bool {
  end.document.pieces == start.document.pieces
    or start.goes_through(change)
    or start.document.are_cuts_named(change.span, names)
}

// The pad once any emptied copies that a change runs over have gone.
pub spec fn Pad.past_emptied(self, change: Change) -> Pad {
  if @runs_over_emptied(change) { @without_emptied_at_caret() } else { self }
}

// Whether a change erases from a caret at an emptied copy, without starting in any blank.
pub spec fn Pad.runs_over_emptied(self, change: Change) -> Bool {
  claim if result { change.typed.is_empty() and @selection.is_empty() }

  // Erasing that's in a blank stays there, even once the blank is empty.
  claim if result and @active_extent() is some((from, to)) {
    is_inside = @active_field()?.value == "" or from <= change.span.from < change.span.to <= to
    not is_inside and not @goes_through(change)
  }

  caret = @selection.from
  if not (@selection.is_empty() and change.typed.is_empty()) { return false }
  if change.span.from != caret and change.span.to != caret { return false }
  if @active_field()?.value == "" { return false }
  if @active_extent() is some((from, to)) and from < change.span.to and change.span.from < to {
    return false
  }

  any index in 0..@document.pieces.size {
    @document.holds(index, @selection) and @document.field_at(index)?.value == ""
  }
}

// The blank that a change is offered to. An empty one doesn't let erasing into its neighbor.
pub spec fn Pad.target_of(self, change: Change) -> Int? {
  // A blank has any change within it if it's active, and any to its text if it's filled.
  claim every index in 0..@document.pieces.size {
    if @document.holds(index, change.span) {
      is_reached = not change.span.is_empty()
        and @document.field_at(index)?.value is not none
        and (@active is none or (@active_field() is some(field) and field.value != ""))
      if @active == index or is_reached { result == index }
    }
  }

  claim result == @active
    or (result is some(index)
      and not change.span.is_empty()
      and @document.holds(index, change.span)
      and @document.field_at(index)?.value is not none)

  claim if @goes_through(change) or (change.typed.is_empty() and @active_field()?.value == "") {
    result == @active
  }

  proof document.starts_are_in_order(@document)

  if change.span.is_empty() { return @active }
  if change.typed.is_empty() and @active_field()?.value == "" { return @active }
  range_list(0, @document.pieces.size).first_where(index => {
    @document.holds(index, change.span) and @document.field_at(index)?.value is not none
  }) else @active
}

// Whether erasing that came into the active blank from outside now goes out of its other side.
pub spec fn Pad.goes_through(self, change: Change) -> Bool {
  if @before_erasing is none or not change.typed.is_empty() { return false }
  (from, to) = @active_extent() else return false
  if @active_field()?.value == "" { return true }
  change.span.from <= from < to <= change.span.to
    and (change.span.from < from or to < change.span.to)
}

// Where the active blank starts and ends.
pub spec fn Pad.active_extent(self) -> (Int, Int)? {
  index = @active else return none
  if @document.field_at(index) is none { return none }
  (@document.start_of(index), @document.start_of(index + 1))
}

pub spec fn is_overwritten(before: Document, change: Change, after: Document) -> Bool {
  span = before.with_whole_labels(change.span)
  Span { from, to } = span
  (was, now) = (bytes_of(before.pieces, before.fields), bytes_of(after.pieces, after.fields))
  now == was[..from] + change.typed.bytes + was[to..]
    and after.owners()
      == before.owners()[..from] + change.typed.bytes.map(_ => none) + before.owners()[to..]
    and if now.is_empty() {
      after.pieces.is_empty()
    } else {
      after.places() == edited(before.places_spared_by(span), from, to, change.typed.size, [])
    }
}

// Enter at either end of a blank starts a line beside that one copy. Otherwise, a new paragraph
// after "Thanks, Ann" would turn up in "Dear Ann" too.
pub spec fn steps_out(change: Change, from: Int, to: Int) -> Bool {
  change.typed == "\n"
    and change.span.is_empty()
    and (change.span.from == from or change.span.to == to)
}

// Enter on a blank that's wholly selected goes on to the next.
pub spec fn skips(change: Change, from: Int, to: Int) -> Bool {
  change.typed == "\n" and from < to and change.span.from == from and change.span.to == to
}

pub spec fn Pad.is_outside_blank(self, target: Int?, change: Change) -> Bool {
  index = target else return true
  field = @document.field_at(index) else return false
  (from, to) = (@document.start_of(index), @document.start_of(index + 1))
  if @document.holds(index, change.span) {
    field.value is not none and steps_out(change, from, to)
  } else {
    not (from == to and change.typed.is_empty())
  }
}
