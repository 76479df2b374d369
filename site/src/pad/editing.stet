// What an edit does, in a blank or outside one.
part of pad

// An edit within a blank goes to all its copies, and any other is made just where it is. Returns
// the names of the blanks that have had a copy unlinked, which the person has to be told.
pub fn Pad.apply(edit self, change: Change) -> List<Text> {
  // Any emptied copies that it runs over go first, and the rest is said of the pad without them.
  spec start = (old self).past_emptied(change)
  spec before = start.document
  spec target = start.target_of(change)
  spec goes_through = start.goes_through(change)

  // What's typed or erased in a blank goes to its field, and so to every copy.
  claim if target is some(index)
      and not goes_through
      and before.field_at(index)?.value is some(value)
      and before.span_of(index) returns blank
      and blank.holds(change.span)
      and not steps_out(change, blank)
      and not (change.typed == "\n" and change.span == blank) {
    @active == index
      and @document.pieces == before.pieces
      and @document.pieces[index].text(@document.fields).bytes
        == value.bytes[..change.span.from - blank.from]
          + change.typed.bytes
          + value.bytes[change.span.to - blank.from..]
  }

  // It takes the place of the whole label, if the blank hasn't been filled yet.
  claim if start.active is some(index)
      and before.field_at(index) is some(field)
      and field.value is none
      and before.span_of(index) returns blank
      and blank.holds(change.span)
      and change.typed != "\n" {
    @document.pieces == before.pieces
      and @document.pieces[index].text(@document.fields) == change.typed
  }

  // Enter on a blank that Tab has just reached changes nothing, and wherever it's pressed, it never
  // leaves a blank with a line break for its only text.
  claim if change.typed == "\n" {
    (if start.active is some(index) and before.span_of(index) returns blank {
      if blank == change.span and not blank.is_empty() { @document == before }
    })
      and every number, field in @document.fields {
        field.value != "\n" or before.fields.get(number) == field
      }
  }

  // Any other edit is made just where it is, with the rest of any label that it cuts into. The
  // blanks that it doesn't touch stay linked, unless they're emptied and their passage has gone.
  claim if not goes_through
      and start.is_outside_blank(target, change)
      and change.span.to <= before.text().size {
    is_overwritten(before, change, @document)
  }

  // No other blank's field ever changes.
  claim every number, field in @document.fields {
    before.fields.get(number) == field
      or (target is some(index) and before.pieces.get(index)?.field() == number)
  }

  // Erasing that comes into a blank keeps what it held, for as long as it stays there.
  claim if target is some(index) and @active == index {
    @before_erasing
      == if not change.typed.is_empty() {
        none
      } else if start.active == index {
        start.before_erasing
      } else {
        before.field_at(index)?.value
      }
  }

  // Once it has gone right through, each copy that's left holds that text again.
  claim if goes_through
      and start.active is some(index)
      and before.pieces[index].field() is some(number) {
    @document.pieces.is_empty() or @document.fields[number].value == start.before_erasing
  }

  // In a blank that was entered any other way, one press too many does nothing.
  claim if change.typed.is_empty()
      and old @before_erasing is none
      and (old self).active_field()?.value == "" {
    identical(self, old self)
  }

  // No part of a linked copy is left behind without its being named.
  claim if @document.pieces != before.pieces and not goes_through {
    before.are_cuts_named(change.span, result)
  }

  self = @past_emptied(change)
  if @target_of(change) is some(index) and index != @active {
    @active = index
    @before_erasing = @document.field_at(index)?.value
  } else if @goes_through(change) {
    return @remove_copy(change.span)
  }

  if not change.typed.is_empty() { @stop_erasing() }
  if @active is some(index) and @edit_blank(index, change) { return [] }
  prove @document == before
  @overwrite(change)
}

// The blank that a change is offered to. An empty one doesn't let erasing into its neighbor.
pub fn Pad.target_of(self, change: Change) -> Int? {
  // A blank has any change within it if it's active, and any to its text if it's filled.
  claim every index in 0..@document.pieces.size {
    if @document.holds(index, change.span) {
      is_reached = not change.span.is_empty()
        and @document.field_at(index)?.value is not none
        and (@active is none or (@active_field() is some(field) and field.value != ""))
      if @active == index or is_reached { result == index }
    }
  }

  claim result == @active
    or (result is some(index)
      and not change.span.is_empty()
      and @document.holds(index, change.span)
      and @document.field_at(index)?.value is not none)

  claim if @goes_through(change) or (change.typed.is_empty() and @active_field()?.value == "") {
    result == @active
  }

  if @active is some(index) and @document.span_of(index).is_empty() and change.typed.is_empty() {
    return index
  }

  @document.filled_blank_around(change.span) else @active
}

// Returns false if the change isn't this blank's to take.
fn Pad.edit_blank(edit self, index: Int, change: Change) -> Bool {
  blank = @document.span_of(index)

  // As in a form's field, one Backspace too many does nothing.
  if blank.is_empty() and change.typed.is_empty() { return true }
  if not blank.holds(change.span) { return false }

  value = @document.field_at(index)?.value else {
    if change.typed == "\n" { _ = @go_forward() } else { @fill(change.typed) }
    return true
  }

  at_edge = change.span == Span.at(blank.from) or change.span == Span.at(blank.to)
  if at_edge and change.typed == "\n" { return false }
  if change.span == blank and change.typed == "\n" {
    _ = @go_forward()
    return true
  }

  before_caret = value[..change.span.from - blank.from] + change.typed
  @fill(before_caret, after_caret: value[change.span.to - blank.from..])
  true
}

// Shift+Enter, which stays in a blank even at its ends. Returns false, and leaves the key to act as
// Enter, unless the caret is in a blank that has text.
pub fn Pad.break_line(edit self) -> Bool {
  spec before = old @document
  claim result == ((old @selection).is_empty() and ((old self).active_field()?.value else "") != "")
  claim result or identical(self, old self)
  claim if result
      and old @active is some(index)
      and before.field_at(index)?.value is some(value)
      and before.span_of(index) returns blank {
    at = old @selection.from - blank.from
    @active == index
      and @document.pieces == before.pieces
      and @document.pieces[index].text(@document.fields).bytes
        == value.bytes[..at] + "\n".bytes + value.bytes[at..]
  }

  index = @active else return false
  if @active_state() != :filled or not @selection.is_empty() { return false }
  value = @document.pieces[index].text(@document.fields)
  caret = @selection.from - @document.span_of(index).from
  @stop_erasing()
  @fill(value[..caret] + "\n", after_caret: value[caret..])
  true
}

// Replaces what's in the active blank.
pub fn Pad.fill(edit self, text: Str, after_caret: Str = "") {
  index = @active else return
  @document.fill(index, text + after_caret)
  @selection = Span.at(@document.span_of(index).from + text.size)
}

fn Pad.overwrite(edit self, change: Change) -> List<Text> {
  claim (old @document).are_cuts_named(change.span, result)
  claim @document.fields == old @document.fields or @document == Document()
  claim if change.span.to <= (old @document).text().size {
    is_overwritten(old @document, change, @document)
  }

  span = @document.with_whole_labels(change.span)
  unlinked = @document.unlinked_by(span)
  @document.overwrite(span, change.typed)
  @rest_at(span.from + change.typed.size)
  unlinked
}

pub spec fn is_overwritten(before: Document, change: Change, after: Document) -> Bool {
  span = before.with_whole_labels(change.span)
  Span { from, to } = span
  (was, now) = (bytes_of(before.pieces, before.fields), bytes_of(after.pieces, after.fields))
  now == was[..from] + change.typed.bytes + was[to..]
    and after.owners()
      == before.owners()[..from] + change.typed.bytes.map(_ => none) + before.owners()[to..]
    and if now.is_empty() {
      after.pieces.is_empty()
    } else {
      after.places() == edited(before.places_spared_by(span), from, to, change.typed.size, [])
    }
}

// Enter at either end of a blank starts a line beside that one copy. Otherwise, a new paragraph
// after "Thanks, Ann" would turn up in "Dear Ann" too.
pub spec fn steps_out(change: Change, blank: Span) -> Bool {
  change.typed == "\n"
    and change.span.is_empty()
    and (change.span.from == blank.from or change.span.to == blank.to)
}

pub spec fn Pad.is_outside_blank(self, target: Int?, change: Change) -> Bool {
  index = target else return true
  field = @document.field_at(index) else return false
  blank = @document.span_of(index)
  if blank.holds(change.span) {
    field.value is not none and steps_out(change, blank)
  } else {
    not (blank.is_empty() and change.typed.is_empty())
  }
}
