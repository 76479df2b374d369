// What Backspace and Delete do, and any other edit that types nothing.
part of pad

// The ways that erasing can go. The first that fits is the one that's taken.
type Erasing =
  // The active blank is emptied, and erasing didn't come into it from outside. As in a form's
  // field, nothing happens.
  | one_too_many
  // Erasing came into the active blank from outside, and now goes out of its other side.
  | through_copy
  // It starts from a caret at emptied copies, and in no blank. They go, and it carries on.
  | over_emptied
  // It's within the active blank, so every copy loses that text.
  | within_blank(Span)
  // It enters a filled copy that it lies within, and is otherwise made just where it is.
  | from_outside

fn Pad.erasing_of(self, span: Span) -> Erasing {
  spec change = Change { span, typed: "" }
  claim (result == :through_copy) == @goes_through(change)
  claim (result == :over_emptied) == @runs_over_emptied(change)

  if @active_state() == :emptied {
    return if @before_erasing is none { :one_too_many } else { :through_copy }
  }

  blank = @active_span()
  if @before_erasing is not none and blank is some(it) and span.holds(it) and span != it {
    return :through_copy
  }

  caret = @selection.from
  is_from_caret = @selection.is_empty() and (span.from == caret or span.to == caret)
  starts_in_blank = blank is some(it) and it.overlaps(span)
  if is_from_caret and not starts_in_blank and @document.has_emptied_at(caret) {
    return :over_emptied
  }

  if blank is some(it) and it.holds(span) { :within_blank(it) } else { :from_outside }
}

// Returns what it unlinked, as `apply` does.
fn Pad.erase(edit self, span: Span) -> List<Text> {
  match @erasing_of(span) {
    :one_too_many => []
    :through_copy => @remove_copy(span)
    :over_emptied => {
      self = @without_emptied_at_caret()
      @erase_from_outside(span)
    }
    :within_blank(blank) => {
      @replace_in_blank(blank, span, "")
      []
    }
    :from_outside => @erase_from_outside(span)
  }
}

fn Pad.erase_from_outside(edit self, span: Span) -> List<Text> {
  index = @document.filled_blank_around(span) else return @overwrite(Change { span, typed: "" })
  @active = index
  @before_erasing = @document.field_at(index)?.value
  @replace_in_blank(@document.span_of(index), span, "")
  []
}

pub fn Pad.without_emptied_at_caret(take self) -> Pad {
  spec before = old @document
  spec caret = old @selection.from
  claim result.active is none
    and result.selection == Span.at(caret)
    and result.document.fields == before.fields
    and bytes_of(result.document.pieces, before.fields) == bytes_of(before.pieces, before.fields)
    and result.document.owners() == before.owners()
    and result.document.places() == before.places().filter(it => it.from != caret or it.to != caret)

  @document.remove_emptied_at(@selection.from)
  @rest_at(@selection.from)
  self
}

// Gives the other copies their text back, so that backspacing over "Thanks, Ann" doesn't take the
// name out of "Dear Ann" too. If this copy is empty already, nothing else is erased with it.
fn Pad.remove_copy(edit self, erased: Span) -> List<Text> {
  claim @active is none
  claim old @active is some(index) and every number, field in @document.fields {
    (old @document).fields.get(number) is some(was)
      and field
        == if (old @document).pieces.get(index)?.field() == number {
          Field { ..was, value: old @before_erasing }
        } else {
          was
        }
  }

  (some(index), some(text)) = (@active, copy @before_erasing) else panic("no copy is being erased")
  before = copy @document
  @document.fill(index, text)
  span = if before.state_at(index) == :emptied {
    @document.span_of(index)
  } else {
    Span { from: @relocated(erased.from, before), to: @relocated(erased.to, before) }
  }

  @overwrite(Change { span, typed: "" })
}

// At an end of the draft, the press that removes a copy has no text to erase, so a text field
// reports no edit for it. This stands in for that edit.
pub fn Pad.change_past_end(self, is_backward: Bool) -> Change? {
  end = Span.at(if is_backward { 0 } else { @document.text().size })
  if @selection != end or @erasing_of(end) is not :through_copy | :over_emptied { return none }
  Change { span: end, typed: "" }
}
