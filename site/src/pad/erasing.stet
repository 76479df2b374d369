// What Backspace and Delete do.
part of pad

// Backspace or Delete takes with it the emptied copies that it runs over from outside.
pub fn Pad.past_emptied(take self, change: Change) -> Pad {
  spec before = old @document
  spec caret = old @selection.from
  claim if (old self).runs_over_emptied(change) {
    result.active is none
      and result.selection == old @selection
      and result.document.fields == before.fields
      and bytes_of(result.document.pieces, before.fields) == bytes_of(before.pieces, before.fields)
      and result.document.owners() == before.owners()
      and result.document.places()
        == before.places().filter(it => it.from != caret or it.to != caret)
  } else {
    identical(result, old self)
  }

  if @runs_over_emptied(change) {
    @document.remove_emptied_at(@selection.from)
    @rest_at(@selection.from)
  }

  self
}

// Whether a change erases from a caret at an emptied copy, without starting in any blank.
pub fn Pad.runs_over_emptied(self, change: Change) -> Bool {
  claim if result { change.typed.is_empty() and @selection.is_empty() }

  // Erasing that's in a blank stays there, even once the blank is empty.
  claim if result and @active is some(index) and @document.span_of(index) returns blank {
    is_inside = blank.is_empty() or (blank.holds(change.span) and not change.span.is_empty())
    not is_inside and not @goes_through(change)
  }

  caret = @selection.from
  if not (@selection.is_empty() and change.typed.is_empty()) { return false }
  if change.span.from != caret and change.span.to != caret { return false }
  if @active is some(index) {
    blank = @document.span_of(index)
    if blank.is_empty() or (blank.from < change.span.to and change.span.from < blank.to) {
      return false
    }
  }

  @document.has_emptied_at(caret)
}

// Whether erasing that came into the active blank from outside now goes out of its other side.
pub fn Pad.goes_through(self, change: Change) -> Bool {
  if @before_erasing is none or not change.typed.is_empty() { return false }
  blank = @document.span_of(@active else return false)
  blank.is_empty() or (change.span.holds(blank) and change.span != blank)
}

// Gives the other copies their text back, so that backspacing over "Thanks, Ann" doesn't take the
// name out of "Dear Ann" too. If this copy is empty already, nothing else is erased with it.
fn Pad.remove_copy(edit self, erased: Span) -> List<Text> {
  claim @active is none
  claim old @active is some(index) and every number, field in @document.fields {
    (old @document).fields.get(number) is some(was)
      and field
        == if (old @document).pieces.get(index)?.field() == number {
          Field { ..was, value: old @before_erasing }
        } else {
          was
        }
  }

  (some(index), some(text)) = (@active, copy @before_erasing) else panic("no copy is being erased")
  before = copy @document
  @document.fill(index, text)
  span = if before.state_at(index) == :emptied {
    @document.span_of(index)
  } else {
    Span { from: @relocated(erased.from, before), to: @relocated(erased.to, before) }
  }

  @overwrite(Change { span, typed: "" })
}

// At an end of the draft, the press that removes a copy has no text to erase, so a text field
// reports no edit for it. This stands in for that edit.
pub fn Pad.change_past_end(self, is_backward: Bool) -> Change? {
  made = Change { span: Span.at(if is_backward { 0 } else { @document.text().size }), typed: "" }
  if made.span == @selection and (@goes_through(made) or @runs_over_emptied(made)) {
    made
  } else {
    none
  }
}
