// What an edit does, in a blank or outside one. edit_rules.stet spells out the claims.
part of pad

// An edit within a blank goes to all its copies, and any other is made just where it is. Returns
// the names of the blanks that have had a copy unlinked, which the person has to be told.
pub fn Pad.apply(edit self, change: Change) -> List<Text> {
  // Any emptied copies that it runs over go first, and the rest is said of the pad without them.
  spec start = (old self).past_emptied(change)
  claim reaches_every_copy(start, change, self)
  claim replaces_label(start, change, self)
  claim fills_nothing_with_enter(start, change, self)
  claim stays_where_made(start, change, self)
  claim spares_other_fields(start, change, self)
  claim remembers_erased_text(start, change, self)
  claim gives_text_back(start, change, self)
  claim ignores_one_too_many(old self, change, self)
  claim names_cut_copies(start, change, self, result)

  if change.typed.is_empty() { @erase(change.span) } else { @type_in(change) }
}

// What's typed over part of a filled copy enters that blank. Returns what it unlinked.
fn Pad.type_in(edit self, change: Change) -> List<Text> {
  @stop_erasing()
  index = @document.filled_blank_around(change.span) else (@active else return @overwrite(change))
  @active = index
  blank = @document.span_of(index)
  if not blank.holds(change.span) { return @overwrite(change) }

  // Enter skips a blank that's unfilled or wholly selected, and at either end of any other, steps
  // out.
  if change.typed == "\n" {
    is_unfilled = @active_state() == :unfilled
    is_at_edge = change.span == Span.at(blank.from) or change.span == Span.at(blank.to)
    if is_at_edge and not is_unfilled { return @overwrite(change) }
    if is_unfilled or change.span == blank {
      _ = @go_forward()
      return []
    }
  }

  @replace_in_blank(blank, change.span, change.typed)
  []
}

// Replaces a span of the active blank, which is at `blank`. An unfilled one loses its whole label.
fn Pad.replace_in_blank(edit self, blank: Span, span: Span, typed: Str) {
  field = @active_field() else panic("no blank is active")
  if field.state() == :unfilled { return @fill(typed) }
  text = field.text()
  @fill(text[..span.from - blank.from] + typed, after_caret: text[span.to - blank.from..])
}

// Shift+Enter, which stays in a blank even at its ends. Returns false, and leaves the key to act as
// Enter, unless the caret is in a blank that has text.
pub fn Pad.break_line(edit self) -> Bool {
  spec before = old @document
  claim result == ((old @selection).is_empty() and ((old self).active_field()?.value else "") != "")
  claim result or identical(self, old self)
  claim if result
      and old @active is some(index)
      and before.field_at(index)?.value is some(value)
      and before.span_of(index) returns blank {
    at = old @selection.from - blank.from
    @active == index
      and @document.pieces == before.pieces
      and @document.pieces[index].text(@document.fields).bytes
        == value.bytes[..at] + "\n".bytes + value.bytes[at..]
  }

  index = @active else return false
  if @active_state() != :filled or not @selection.is_empty() { return false }
  @stop_erasing()
  @replace_in_blank(@document.span_of(index), @selection, "\n")
  true
}

// Replaces what's in the active blank.
pub fn Pad.fill(edit self, text: Str, after_caret: Str = "") {
  index = @active else return
  @document.fill(index, text + after_caret)
  @selection = Span.at(@document.span_of(index).from + text.size)
}

fn Pad.overwrite(edit self, change: Change) -> List<Text> {
  claim (old @document).are_cuts_named(change.span, result)
  claim @document.fields == old @document.fields or @document == Document()
  claim if change.span.to <= (old @document).text().size {
    is_overwritten(old @document, change, @document)
  }

  span = @document.with_whole_labels(change.span)
  unlinked = @document.unlinked_by(span)
  @document.overwrite(span, change.typed)
  @rest_at(span.from + change.typed.size)
  unlinked
}
