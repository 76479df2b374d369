// A text field reports only its new text and caret. This makes the edit that explains them, and
// keeps the caret in its place when the edit changes other copies too.
part of pad

// Takes in a text field's new text and caret. Returns what was done to it, and what that unlinked.
pub fn Pad.follow(edit self, text: Str, caret: Size) -> (Change, List<Text>) {
  require text.is_boundary(caret)

  before = copy @document
  made = change.between(before.text(), @selection, text, caret)
  if text == before.text() {
    @select(Span.at(caret))
    return (made, [])
  }

  // A correction that's made elsewhere counts as if the caret had been put there first.
  if made.span.to < @selection.from or @selection.to < made.span.from { @select(made.span) }
  unlinked = @apply(made)

  if caret == made.end() { return (made, unlinked) }
  if text == @document.text() {
    @select(Span.at(caret))
  } else if caret <= made.span.from {
    @return_to(caret, before, made.span)
  } else if caret > made.end() {
    @return_to(caret - made.end() + made.span.to, before, made.span)
  }

  (made, unlinked)
}

// Puts the caret where an offset of `before` has gone, now that an edit of `span` has filled a
// blank or taken a whole label. It stays put if the offset has gone too, or a copy was erased
// through.
fn Pad.return_to(edit self, offset: Size, before: Document, span: Span) {
  if @document.pieces == before.pieces { return @select(Span.at(@relocated(offset, before))) }
  if @document.fields != before.fields { return }
  gone = before.with_whole_labels(span)
  if offset < gone.from { @select(Span.at(offset)) }
  if offset > gone.to { @select(Span.at(offset - gone.to + @selection.to)) }
}

// Where this offset has gone, now that a blank of `before` has been filled.
fn Pad.relocated(self, offset: Size, before: Document) -> Size {
  index = before.pieces_holding(Span.at(offset))[0]
  (was, now) = (before.span_of(index), @document.span_of(index))
  head = before.text()[was.from..offset].common_prefix(@document.text()[now.from..now.to])
  if offset == was.to { now.to } else { now.from + head.size }
}

// The document with this text in its place, and nothing passed on to linked blanks.
pub fn Pad.overtyped(self, text: Str) -> Document {
  made = change.between(@document.text(), @selection, text, 0)
  var document = copy @document
  document.overwrite(made.span, made.typed)
  document
}
