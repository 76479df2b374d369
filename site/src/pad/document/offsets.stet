// Where each piece is in the text, and which pieces are at an offset.
part of document

pub fn Document.span_of(self, index: Int) -> Span {
  require 0 <= index < @pieces.size
  claim result.from == @start_of(index) and result.to == @start_of(index + 1)

  from = text_of(@pieces[..index], @fields).size
  Span { from, to: from + @pieces[index].text(@fields).size }
}

// The span of each piece, found in one pass.
pub fn Document.spans(self) -> List<Span> {
  claim result.size == @pieces.size
  claim every index, span in result {
    span.from == @start_of(index) and span.to == @start_of(index + 1)
  }

  var spans = List<Span>(), from: Size = 0
  for piece in @pieces {
    to = from + piece.text(@fields).size
    spans.push(Span { from, to })
    from = to
  }

  spans
}

pub spec fn Document.start_of(self, index: Int) -> Int {
  require 0 <= index <= @pieces.size

  bytes_of(@pieces[..index], @fields).size
}

pub spec fn Document.holds(self, index: Int, span: Span) -> Bool {
  0 <= index < @pieces.size and @start_of(index) <= span.from and span.to <= @start_of(index + 1)
}

pub proof fn starts_are_in_order(document: Document) {
  claim every later in 0..=document.pieces.size {
    every earlier in 0..=later { document.start_of(earlier) <= document.start_of(later) }
  }
}

// The pieces that a span lies within. A caret between two pieces is within both.
pub fn Document.pieces_holding(self, span: Span) -> List<Int> {
  claim result == range_list(0, @pieces.size).filter(index => @holds(index, span))

  var found = List<Int>(), from: Size = 0
  for index, piece in @pieces {
    invariant from == @start_of(index)

    to = from + piece.text(@fields).size
    if (Span { from, to }).holds(span) { found.push(index) }
    from = to
  }

  found
}

// The filled blank that a stretch of text lies within.
pub fn Document.filled_blank_around(self, span: Span) -> Int? {
  claim every index: Int {
    (result == index)
      == (not span.is_empty() and @holds(index, span) and @field_at(index)?.value is not none)
  }

  proof starts_are_in_order(self)
  if span.is_empty() { return none }
  @pieces_holding(span).first_where(index => @state_at(index) == :filled)
}

pub fn Document.has_emptied_at(self, offset: Size) -> Bool {
  @pieces_holding(Span.at(offset)).any(index => @state_at(index) == :emptied)
}

// Whether a piece is a blank with some of its text on each side of an offset.
pub spec fn Document.is_across(self, index: Int, offset: Int) -> Bool {
  @pieces.get(index) is some(:blank(_)) and @start_of(index) < offset < @start_of(index + 1)
}

fn Document.blank_across(self, offset: Size) -> Int? {
  claim every index: Int { (result == index) == @is_across(index, offset) }

  var from: Size = 0
  for index, piece in @pieces {
    invariant from == @start_of(index)
    invariant every done in 0..index { not @is_across(done, offset) }

    to = from + piece.text(@fields).size
    if piece is :blank(_) and from < offset < to { return index }
    from = to
  }

  none
}
