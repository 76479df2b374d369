// A draft's text, with its linked blanks.
import json { Json }
import ../span { Span }
import ../words { word_end }
import ./emptied { CopyFilter, is_all_within, passages_within, spared }
import ./joining
import ./links { is_arrival }
import ./old_drafts { DocumentV2 }
import ./pieces {
  BlankCopy, BlankState, Field, Piece, bytes_of, have_fields, keeps_text, one_piece_changes,
  owners_of, splice, text_of,
}
import ./places { Place, edited, places_of }

pub type Document { pub readonly pieces: List<Piece> = [], pub readonly fields: List<Field> = [] }
  // A blank without a field would be linked to the next field that's added.
  claim have_fields(@pieces, @fields)

pub Document is Json {
  version = 3
  fn upgrade(take old: DocumentV2) -> Document { old.upgraded() }
}

pub fn Document.new() -> Document { Document {} }

pub fn Document.made_of(take pieces: List<Piece>, take fields: List<Field>) -> Document {
  require have_fields(pieces, fields)

  Document { pieces, fields }
}

pub fn Document.text(self) -> Text { text_of(@pieces, @fields) }

pub spec fn Document.places(self) -> [Place] { places_of(@pieces, @fields, 0) }

pub spec fn Document.owners(self) -> [Int?] { owners_of(@pieces, @fields) }

pub fn Document.span_of(self, index: Int) -> Span {
  require 0 <= index < @pieces.size
  claim result.from == @start_of(index) and result.to == @start_of(index + 1)

  from = text_of(@pieces[..index], @fields).size
  Span { from, to: from + @pieces[index].text(@fields).size }
}

// The span of each piece, found in one pass.
pub fn Document.spans(self) -> List<Span> {
  claim result.size == @pieces.size
  claim every index, span in result {
    span.from == @start_of(index) and span.to == @start_of(index + 1)
  }

  var spans = List<Span>(), from: Size = 0
  for piece in @pieces {
    to = from + piece.text(@fields).size
    spans.push(Span { from, to })
    from = to
  }

  spans
}

// Linked blanks always hold identical text, in the very text that's shown and copied.
pub proof fn linked_blanks_match(document: Document, first: Int, second: Int, field: Size) {
  require 0 <= first < document.pieces.size and document.pieces[first].field() == field
  require 0 <= second < document.pieces.size and document.pieces[second].field() == field
  claim if document.text() returns text
      and document.span_of(first) returns a
      and document.span_of(second) returns b {
    text.bytes[a.from..a.to] == text.bytes[b.from..b.to]
      and text.bytes[a.from..a.to] == document.pieces[first].text(document.fields).bytes
  }
}

// The field that a piece shows, if it's a blank.
pub fn Document.field_at(self, index: Int) -> read Field? {
  piece = try @pieces.get(index)
  @fields.get(try piece.field())
}

pub fn Document.state_at(self, index: Int) -> BlankState? { @pieces.get(index)?.state(@fields) }

// Fills in a blank, and with it all that are linked to it.
pub fn Document.fill(edit self, index: Int, value: Str) {
  require 0 <= index < @pieces.size
  claim @pieces == old @pieces and @fields.size == (old @fields).size
  claim every number, before in old @fields {
    @fields[number]
      == if @pieces[index].field() == number { Field { ..before, value } } else { before }
  }

  // Each copy shows the value, and every other piece shows what it did.
  claim every piece in @pieces {
    if piece.is_linked_to(@pieces[index]) {
      piece.text(@fields) == value
    } else {
      piece.text(@fields) == piece.text(old @fields)
    }
  }

  if @pieces[index].field() is some(field) { @fields[field].value = value }
}

// Gives one of a passage's pieces other text. It stays a blank, or wording that a snippet wrote.
pub fn Document.respell(edit self, index: Int, text: Str) {
  require 0 <= index < @pieces.size

  spec before = old self
  spec was = bytes_of(before.pieces, before.fields)
  spec is_alone = every i, piece in before.pieces {
    i == index or not piece.is_linked_to(before.pieces[index])
  }

  claim if is_alone {
    bytes_of(@pieces, @fields)
      == was[..before.start_of(index)] + text.bytes + was[before.start_of(index + 1)..]
  }

  if @pieces[index] is :blank(_) {
    @fill(index, text)
  } else {
    @pieces[index] = :expanded(text, @pieces[index].passage())
  }

  proof if is_alone {
    one_piece_changes(before.pieces, before.fields, @pieces, @fields, index)
  }
}

pub fn Document.has_emptied_at(self, offset: Size) -> Bool {
  @pieces_holding(Span.at(offset)).any(index => @state_at(index) == :emptied)
}

// Removes the emptied copies that are at an offset.
pub fn Document.remove_emptied_at(edit self, offset: Size) {
  claim @fields == old @fields and bytes_of(@pieces, @fields) == bytes_of(old @pieces, @fields)
  claim @owners() == (old self).owners()
  claim @places() == (old self).places().filter(it => it.from != offset or it.to != offset)

  @pieces = emptied.without(@pieces, @fields, :at(offset))
}

// Removes the emptied copies of each passage that's about to lose the last of its text.
fn Document.clear_for(edit self, span: Span) {
  claim is_cleared(old self, span, self)

  erased = passages_within(@pieces, @fields, span)
  prove every it in @places() {
    CopyFilter.of_passages(erased).takes(it)
      == (it.from == it.to and is_all_within(@owners(), span, it.passage))
  }

  @pieces = emptied.without(@pieces, @fields, :of_passages(erased))
}

spec fn is_cleared(before: Document, span: Span, after: Document) -> Bool {
  after.fields == before.fields
    and bytes_of(after.pieces, after.fields) == bytes_of(before.pieces, before.fields)
    and after.owners() == before.owners()
    and after.places() == before.places_spared_by(span)
}

pub spec fn Document.places_spared_by(self, span: Span) -> [Place] {
  spared(@places(), @owners(), span)
}

// An ordinary edit, which changes nothing outside its span, even if it cuts into a linked blank.
pub fn Document.overwrite(edit self, span: Span, typed: Str) {
  spec before = (old self).text().bytes
  claim if span.to <= before.size {
    @text().bytes == before[..span.from] + typed.bytes + before[span.to..]
  }

  // The other blanks stay linked as they were, unless no text is left at all.
  claim if span.to <= before.size and not @text().is_empty() {
    @fields == old @fields
      and @places() == edited((old self).places_spared_by(span), span.from, span.to, typed.size, [])
  }

  claim if @text().is_empty() { @pieces.is_empty() }

  // What's left of a passage is still that passage's, and what's typed is in none.
  spec owners = (old self).owners()
  claim if span.to <= before.size {
    @owners() == owners[..span.from] + typed.bytes.map(_ => none) + owners[span.to..]
  }

  @clear_for(span)
  @pieces = splice(@pieces, @fields, span, [:typed(typed)])
  if @text().is_empty() { self = Document {} }
}

// Puts in a passage, whose blanks join those of its letter. Returns the passage's number.
pub fn Document.insert(edit self, span: Span, passage: Document) -> Int {
  claim result == (old @fields).size
  claim keeps_text(old @fields, @fields)
  claim if span.to <= (old self).text().size { is_inserted(old self, span, passage, self) }

  @clear_for(span)
  spec before = self
  first = @fields.size
  arrived = joining.arrival(self, span, passage)
  for index, piece in arrived {
    invariant @fields.size == first and keeps_text(before.fields, @fields)

    if piece.field() is some(joined) and joined < first and passage.field_at(index) is some(own) {
      for option in own.options {
        invariant @fields.size == first and keeps_text(before.fields, @fields)

        @fields[joined].options.push_unique(option)
      }
    }
  }

  // The field of a blank that has joined is left unused, like one whose copies have been erased.
  @fields.extend(passage.fields)
  proof places.reads_the_same(@pieces, before.fields, @fields, 0)
  spec added = arrived
  @pieces = splice(@pieces, @fields, span, arrived)
  prove if span.to <= bytes_of(before.pieces, before.fields).size {
    has_arrived(before, span, added, self)
  }

  first
}

// The passage has taken the span's place, with just the links that links.stet gives it.
pub spec fn is_inserted(before: Document, span: Span, passage: Document, after: Document) -> Bool {
  keeps_text(before.fields, after.fields)
    and after.fields[before.fields.size..] == passage.fields
    and any draft: Document {
      is_cleared(before, span, draft) and any arrived: List<Piece> {
        is_arrival(draft, span, passage, arrived) and has_arrived(draft, span, arrived, after)
      }
    }
}

// Each copy that's left of the old ones shows the field that it did, so none are newly linked.
spec fn has_arrived(before: Document, span: Span, arrived: [Piece], after: Document) -> Bool {
  (was, added) = (bytes_of(before.pieces, before.fields), bytes_of(arrived, after.fields))
  span.to <= was.size
    and bytes_of(after.pieces, after.fields) == was[..span.from] + added + was[span.to..]
    and after.places() == edited(
      before.places(),
      span.from,
      span.to,
      added.size,
      places_of(arrived, after.fields, span.from),
    )
}

// Whether a piece is a blank that has copies in another passage.
pub fn Document.is_in_other_passages(self, index: Int) -> Bool {
  require 0 <= index < @pieces.size

  @pieces.any(it => it.is_linked_to(@pieces[index]) and it.passage() != @pieces[index].passage())
}

// Gives a blank's copies in one passage a field of their own.
pub fn Document.separate(edit self, index: Int) {
  require 0 <= index < @pieces.size
  claim is_separated(old self, index, self)

  :blank(shared) = copy @pieces[index] else panic("only a blank can be separated")
  own = Piece.blank(BlankCopy {
    field: @fields.size,
    passage: shared.passage,
    arrived_filled: false,
  })

  @fields.push(copy @fields[shared.field])
  @pieces = @pieces.map(piece => {
    if piece.field() == shared.field and piece.passage() == shared.passage { own } else { piece }
  })
}

pub spec fn is_separated(before: Document, index: Int, after: Document) -> Bool {
  0 <= index < before.pieces.size
    and after.pieces.size == before.pieces.size
    // Every piece keeps its text and its passage, and every blank its name and its options.
    and (every i, piece in before.pieces {
      after.pieces[i].text(after.fields) == piece.text(before.fields)
        and after.field_at(i) == before.field_at(i)
        and after.pieces[i].passage() == piece.passage()
    })
    // No link is made, and the only ones that go are that blank's, out of that passage.
    and (every i, a in before.pieces {
      every j, b in before.pieces {
        passage = before.pieces[index].passage()
        is_cut = a.is_linked_to(before.pieces[index])
          and (a.passage() == passage) != (b.passage() == passage)
        after.pieces[i].is_linked_to(after.pieces[j]) == (a.is_linked_to(b) and not is_cut)
      }
    })
}

// Tab stops at a blank's first copy in each passage, unless there's nothing to fill in.
pub fn Document.stops(self) -> List<Int> {
  claim result == range_list(0, @pieces.size).filter(index => @is_stop(index))

  var stops = List<Int>(), seen = Set<(Size, Int)>()
  for index, piece in @pieces {
    invariant stops == range_list(0, index).filter(done => @is_stop(done))
    invariant every pair: (Size, Int) {
      seen.has(pair) == @pieces[..index].any(it => it.field() == pair.0 and it.passage() == pair.1)
    }

    if piece is :blank(blank)
        and seen.add((blank.field, blank.passage))
        and not @fields[blank.field].is_date
        and not (blank.arrived_filled and @fields[blank.field].state() == :filled) {
      stops.push(index)
    }
  }

  stops
}

pub spec fn Document.is_stop(self, index: Int) -> Bool {
  0 <= index < @pieces.size
    and @pieces[index] is :blank(blank)
    and not @fields[blank.field].is_date
    and (not blank.arrived_filled or (@fields[blank.field].value else "") == "")
    and not @pieces[..index].any(it => it.field() == blank.field and it.passage() == blank.passage)
}

// The stops that are unfilled or emptied.
pub fn Document.stops_to_fill(self) -> List<Int> {
  @stops().filter(index => @state_at(index) != :filled)
}

// A blank counts once, however many passages it's in.
pub fn Document.count_to_fill(self) -> Int {
  Set.of(@stops_to_fill().map(index => @pieces[index].field())).size
}

// Whether there's any blank but a date, even if Tab has no stop for it.
pub fn Document.has_blanks(self) -> Bool {
  @pieces.any(piece => piece.field() is some(number) and not @fields[number].is_date)
}

// The names of the blanks that a passage got filled from its letter.
pub fn Document.filled_on_arrival(self, passage: Int) -> List<Text> {
  claim @are_arrivals_named(passage, result)

  labels = @pieces.filter_map(piece => {
    if piece is :blank(blank) and blank.passage == passage and blank.arrived_filled {
      some(@fields[blank.field].label)
    } else {
      none
    }
  })

  Set.of(labels).keys()
}

pub spec fn Document.are_arrivals_named(self, passage: Int, names: [Text]) -> Bool {
  every label: Text {
    names.has(label) == any piece in @pieces {
      piece is :blank(blank)
        and blank.passage == passage
        and blank.arrived_filled
        and @fields[blank.field].label == label
    }
  }
}

// How many places show this blank, counting itself.
pub fn Document.link_count(self, index: Int) -> Int {
  @pieces.count(piece => piece.is_linked_to(@pieces[index]))
}

pub spec fn Document.start_of(self, index: Int) -> Int {
  require 0 <= index <= @pieces.size

  bytes_of(@pieces[..index], @fields).size
}

pub spec fn Document.holds(self, index: Int, span: Span) -> Bool {
  0 <= index < @pieces.size and @start_of(index) <= span.from and span.to <= @start_of(index + 1)
}

// Whether a piece is a blank with some of its text on each side of an offset.
pub spec fn Document.is_across(self, index: Int, offset: Int) -> Bool {
  @pieces.get(index) is some(:blank(_)) and @start_of(index) < offset < @start_of(index + 1)
}

pub spec fn Document.is_cut(self, index: Int, span: Span) -> Bool {
  @is_across(index, span.from) or @is_across(index, span.to)
}

// Whether `names` has each filled, linked blank that a span cuts into.
pub spec fn Document.are_cuts_named(self, span: Span, names: [Text]) -> Bool {
  every index in 0..@pieces.size {
    if @is_cut(index, span) and @field_at(index) is some(field) {
      field.value is none or @link_count(index) <= 1 or names.has(field.label)
    }
  }
}

pub proof fn starts_are_in_order(document: Document) {
  claim every later in 0..=document.pieces.size {
    every earlier in 0..=later { document.start_of(earlier) <= document.start_of(later) }
  }
}

// The pieces that a span lies within. A caret between two pieces is within both.
pub fn Document.pieces_holding(self, span: Span) -> List<Int> {
  claim result == range_list(0, @pieces.size).filter(index => @holds(index, span))

  var found = List<Int>(), from: Size = 0
  for index, piece in @pieces {
    invariant from == @start_of(index)

    to = from + piece.text(@fields).size
    if (Span { from, to }).holds(span) { found.push(index) }
    from = to
  }

  found
}

// The filled blank that a stretch of text lies within.
pub fn Document.filled_blank_around(self, span: Span) -> Int? {
  claim every index: Int {
    (result == index)
      == (not span.is_empty() and @holds(index, span) and @field_at(index)?.value is not none)
  }

  proof starts_are_in_order(self)
  if span.is_empty() { return none }
  @pieces_holding(span).first_where(index => @state_at(index) == :filled)
}

fn Document.blank_across(self, offset: Size) -> Int? {
  claim every index: Int { (result == index) == @is_across(index, offset) }

  var from: Size = 0
  for index, piece in @pieces {
    invariant from == @start_of(index)
    invariant every done in 0..index { not @is_across(done, offset) }

    to = from + piece.text(@fields).size
    if piece is :blank(_) and from < offset < to { return index }
    from = to
  }

  none
}

// A span, widened to take in each unfilled blank that it cuts into.
pub fn Document.with_whole_labels(self, span: Span) -> Span {
  claim result.holds(span) and result.to <= max(span.to, @start_of(@pieces.size))

  // It cuts no label, and just the filled blanks that the span did.
  claim every index in 0..@pieces.size {
    @is_cut(index, result) == (@is_cut(index, span) and @field_at(index)?.value is not none)
  }

  // An end moves no further than the edge of the blank that it was in.
  claim result.from == span.from or any index in 0..@pieces.size {
    @is_across(index, span.from) and result.from == @start_of(index)
  }

  claim result.to == span.to or any index in 0..@pieces.size {
    @is_across(index, span.to) and result.to == @start_of(index + 1)
  }

  proof starts_are_in_order(self)
  Span {
    from: @label_across(span.from)?.from else span.from,
    to: @label_across(span.to)?.to else span.to,
  }
}

fn Document.label_across(self, offset: Size) -> Span? {
  index = try @blank_across(offset)
  if @state_at(index) == :unfilled { @span_of(index) } else { none }
}

// The names of the linked blanks that would leave part of a copy behind, if a span were replaced.
pub fn Document.unlinked_by(self, span: Span) -> List<Text> {
  claim every label: Text {
    result.has(label) == any index in 0..@pieces.size {
      @is_cut(index, span) and @link_count(index) > 1 and @field_at(index)?.label == label
    }
  }

  var labels = List<Text>()
  for offset in [span.from, span.to] {
    if @blank_across(offset) is some(index)
        and @field_at(index) is some(field)
        and @link_count(index) > 1 {
      labels.push_unique(field.label)
    }
  }

  labels
}

// The last of the wording and blanks that are left of a blank's passage.
pub fn Document.last_of_passage(self, blank: Int) -> Int {
  require 0 <= blank < @pieces.size
  claim blank <= result < @pieces.size and @pieces[result].passage() == @pieces[blank].passage()
  claim every later in @pieces[result + 1..] { later.passage() != @pieces[blank].passage() }

  passage = @pieces[blank].passage()
  @pieces.find_last_where(piece => piece.passage() == passage) else panic("the blank is in it")
}

// Where a blank's passage ends. That's never within a word, or within a blank that the word runs
// into.
pub fn Document.end_of_passage(self, blank: Int) -> Size {
  require 0 <= blank < @pieces.size
  claim result >= @start_of(@last_of_passage(blank) + 1)
  claim every index: Int { not @is_across(index, result) }

  text = @text()
  var end = word_end(text, @span_of(@last_of_passage(blank)).to)
  while @blank_across(end) is some(index) { end = word_end(text, @span_of(index).to) }
  end
}
