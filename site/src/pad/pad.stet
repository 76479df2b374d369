// A draft as it's being edited: where the caret is, which blank it's in, and what the keys do.
import ../snippets/library { Library }
import ../span { Span }
import ./capitals { capitalize, is_capitalized }
import ./change { Change }
import ./document { Document, is_inserted, is_separated }
import ./pieces { BlankState, Field, bytes_of, keeps_text }
import ./places { edited }
import ./trigger { Trigger }

pub data Pad {
  document: Document = Document(),
  selection: Span = Span.at(0),
  // The piece that takes what's typed. A caret at a blank's edge could be in it or beside it.
  active: Int? = none,
  // What the active blank held when erasing came into it from outside, for as long as that goes on.
  before_erasing: Text? = none,
}

pub fn Pad.open(document: Document) -> Pad {
  var pad = Pad { document, selection: Span.at(document.text().size) }
  if document.stops_to_fill().first() is some(index) { pad.enter(index) }
  pad
}

pub fn Pad.active_field(self) -> read Field? { @document.field_at(try @active) }

pub fn Pad.active_state(self) -> BlankState? { @document.state_at(try @active) }

// What the person has selected. A blank that Tab has selected doesn't count.
pub fn Pad.selected_text(self) -> Text? {
  if @selection.is_empty() or @active is not none { return none }
  @document.text()[@selection.from..@selection.to]
}

// Notes where the person has put the caret.
pub fn Pad.select(edit self, selection: Span) {
  if selection != @selection { @click(selection) }
}

// A click counts even where the caret already is, so it can get back into a blank.
pub fn Pad.click(edit self, selection: Span) {
  @selection = selection
  @stop_erasing()
  if @active is some(index) and @document.span_of(index).holds(selection) { return }
  @active =
    @document.pieces_holding(selection).first_where(index => @document.field_at(index) is not none)
}

pub fn Pad.enter(edit self, index: Int) {
  @active = index
  @selection = @document.span_of(index)
  @stop_erasing()
}

// Whether the caret is at the start of the active blank, with some of its text still to come.
pub fn Pad.is_at_blank_start(self) -> Bool {
  index = @active else return false
  @active_state() != :emptied and @selection == Span.at(@document.span_of(index).from)
}

pub fn Pad.step_out(edit self) {
  claim @active is none and @document == old @document
  claim if old @active is some(index) and @document.span_of(index) returns blank {
    @selection == Span.at(if old @selection == Span.at(blank.from) { blank.from } else { blank.to })
  }

  if @is_at_blank_start() { return @rest_at(@selection.from) }
  if @active is some(index) { @rest_at(@document.span_of(index).to) }
}

fn Pad.rest_at(edit self, offset: Size) {
  @active = none
  @selection = Span.at(offset)
  @stop_erasing()
}

pub fn Pad.stop_erasing(edit self) { @before_erasing = none }

// Takes in a text field's new text and caret. Returns what was done to it, and what that unlinked.
pub fn Pad.follow(edit self, text: Str, caret: Size) -> (Change, List<Text>) {
  require text.is_boundary(caret)

  before = copy @document
  made = change.between(before.text(), @selection, text, caret)
  if text == before.text() {
    @select(Span.at(caret))
    return (made, [])
  }

  // A correction that's made elsewhere counts as if the caret had been put there first.
  if made.span.to < @selection.from or @selection.to < made.span.from { @select(made.span) }
  unlinked = @apply(made)

  if caret == made.end() { return (made, unlinked) }
  if text == @document.text() {
    @select(Span.at(caret))
  } else if caret <= made.span.from {
    @return_to(caret, before, made.span)
  } else if caret > made.end() {
    @return_to(caret - made.end() + made.span.to, before, made.span)
  }

  (made, unlinked)
}

// Puts the caret where an offset of `before` has gone, now that an edit of `span` has filled a
// blank or taken a whole label. It stays put if the offset has gone too, or a copy was erased
// through.
fn Pad.return_to(edit self, offset: Size, before: Document, span: Span) {
  if @document.pieces == before.pieces { return @select(Span.at(@relocated(offset, before))) }
  if @document.fields != before.fields { return }
  gone = before.with_whole_labels(span)
  if offset < gone.from { @select(Span.at(offset)) }
  if offset > gone.to { @select(Span.at(offset - gone.to + @selection.to)) }
}

// Where this offset has gone, now that a blank of `before` has been filled.
fn Pad.relocated(self, offset: Size, before: Document) -> Size {
  index = before.pieces_holding(Span.at(offset))[0]
  (was, now) = (before.span_of(index), @document.span_of(index))
  head = before.text()[was.from..offset].common_prefix(@document.text()[now.from..now.to])
  if offset == was.to { now.to } else { now.from + head.size }
}

// An edit within a blank goes to all its copies, and any other is made just where it is. Returns
// the names of the blanks that have had a copy unlinked, which the person has to be told.
pub fn Pad.apply(edit self, change: Change) -> List<Text> {
  // Any emptied copies that it runs over go first, and the rest is said of the pad without them.
  spec start = (old self).past_emptied(change)
  spec before = start.document
  spec target = start.target_of(change)
  spec goes_through = start.goes_through(change)

  // What's typed or erased in a blank goes to its field, and so to every copy.
  claim if target is some(index)
      and not goes_through
      and before.field_at(index)?.value is some(value)
      and before.span_of(index) returns blank
      and blank.holds(change.span)
      and not steps_out(change, blank)
      and not (change.typed == "\n" and change.span == blank) {
    @active == index
      and @document.pieces == before.pieces
      and @document.pieces[index].text(@document.fields).bytes
        == value.bytes[..change.span.from - blank.from]
          + change.typed.bytes
          + value.bytes[change.span.to - blank.from..]
  }

  // It takes the place of the whole label, if the blank hasn't been filled yet.
  claim if start.active is some(index)
      and before.field_at(index) is some(field)
      and field.value is none
      and before.span_of(index) returns blank
      and blank.holds(change.span)
      and change.typed != "\n" {
    @document.pieces == before.pieces
      and @document.pieces[index].text(@document.fields) == change.typed
  }

  // Enter on a blank that Tab has just reached changes nothing, and wherever it's pressed, it never
  // leaves a blank with a line break for its only text.
  claim if change.typed == "\n" {
    (if start.active is some(index) and before.span_of(index) returns blank {
      if blank == change.span and not blank.is_empty() { @document == before }
    })
      and every number, field in @document.fields {
        field.value != "\n" or before.fields.get(number) == field
      }
  }

  // Any other edit is made just where it is, with the rest of any label that it cuts into. The
  // blanks that it doesn't touch stay linked, unless they're emptied and their passage has gone.
  claim if not goes_through
      and start.is_outside_blank(target, change)
      and change.span.to <= before.text().size {
    is_overwritten(before, change, @document)
  }

  // No other blank's field ever changes.
  claim every number, field in @document.fields {
    before.fields.get(number) == field
      or (target is some(index) and before.pieces.get(index)?.field() == number)
  }

  // Erasing that comes into a blank keeps what it held, for as long as it stays there.
  claim if target is some(index) and @active == index {
    @before_erasing
      == if not change.typed.is_empty() {
        none
      } else if start.active == index {
        start.before_erasing
      } else {
        before.field_at(index)?.value
      }
  }

  // Once it has gone right through, each copy that's left holds that text again.
  claim if goes_through
      and start.active is some(index)
      and before.pieces[index].field() is some(number) {
    @document.pieces.is_empty() or @document.fields[number].value == start.before_erasing
  }

  // In a blank that was entered any other way, one press too many does nothing.
  claim if change.typed.is_empty()
      and old @before_erasing is none
      and (old self).active_field()?.value == "" {
    identical(self, old self)
  }

  // No part of a linked copy is left behind without its being named.
  claim if @document.pieces != before.pieces and not goes_through {
    before.are_cuts_named(change.span, result)
  }

  self = @past_emptied(change)
  if @target_of(change) is some(index) and index != @active {
    @active = index
    @before_erasing = @document.field_at(index)?.value
  } else if @goes_through(change) {
    return @remove_copy(change.span)
  }

  if not change.typed.is_empty() { @stop_erasing() }
  if @active is some(index) and @edit_blank(index, change) { return [] }
  prove @document == before
  @overwrite(change)
}

// Backspace or Delete takes with it the emptied copies that it runs over from outside.
pub fn Pad.past_emptied(take self, change: Change) -> Pad {
  spec before = old @document
  spec caret = old @selection.from
  claim if (old self).runs_over_emptied(change) {
    result.active is none
      and result.selection == old @selection
      and result.document.fields == before.fields
      and bytes_of(result.document.pieces, before.fields) == bytes_of(before.pieces, before.fields)
      and result.document.owners() == before.owners()
      and result.document.places()
        == before.places().filter(it => it.from != caret or it.to != caret)
  } else {
    identical(result, old self)
  }

  if @runs_over_emptied(change) {
    @document.remove_emptied_at(@selection.from)
    @rest_at(@selection.from)
  }

  self
}

// Whether a change erases from a caret at an emptied copy, without starting in any blank.
pub fn Pad.runs_over_emptied(self, change: Change) -> Bool {
  claim if result { change.typed.is_empty() and @selection.is_empty() }

  // Erasing that's in a blank stays there, even once the blank is empty.
  claim if result and @active is some(index) and @document.span_of(index) returns blank {
    is_inside = blank.is_empty() or (blank.holds(change.span) and not change.span.is_empty())
    not is_inside and not @goes_through(change)
  }

  caret = @selection.from
  if not (@selection.is_empty() and change.typed.is_empty()) { return false }
  if change.span.from != caret and change.span.to != caret { return false }
  if @active is some(index) {
    blank = @document.span_of(index)
    if blank.is_empty() or (blank.from < change.span.to and change.span.from < blank.to) {
      return false
    }
  }

  @document.has_emptied_at(caret)
}

// The blank that a change is offered to. An empty one doesn't let erasing into its neighbor.
pub fn Pad.target_of(self, change: Change) -> Int? {
  // A blank has any change within it if it's active, and any to its text if it's filled.
  claim every index in 0..@document.pieces.size {
    if @document.holds(index, change.span) {
      is_reached = not change.span.is_empty()
        and @document.field_at(index)?.value is not none
        and (@active is none or (@active_field() is some(field) and field.value != ""))
      if @active == index or is_reached { result == index }
    }
  }

  claim result == @active
    or (result is some(index)
      and not change.span.is_empty()
      and @document.holds(index, change.span)
      and @document.field_at(index)?.value is not none)

  claim if @goes_through(change) or (change.typed.is_empty() and @active_field()?.value == "") {
    result == @active
  }

  if @active is some(index) and @document.span_of(index).is_empty() and change.typed.is_empty() {
    return index
  }

  @document.filled_blank_around(change.span) else @active
}

// Whether erasing that came into the active blank from outside now goes out of its other side.
pub fn Pad.goes_through(self, change: Change) -> Bool {
  if @before_erasing is none or not change.typed.is_empty() { return false }
  blank = @document.span_of(@active else return false)
  blank.is_empty() or (change.span.holds(blank) and change.span != blank)
}

// Gives the other copies their text back, so that backspacing over "Thanks, Ann" doesn't take the
// name out of "Dear Ann" too. If this copy is empty already, nothing else is erased with it.
fn Pad.remove_copy(edit self, erased: Span) -> List<Text> {
  claim @active is none
  claim old @active is some(index) and every number, field in @document.fields {
    (old @document).fields.get(number) is some(was)
      and field
        == if (old @document).pieces.get(index)?.field() == number {
          Field { ..was, value: old @before_erasing }
        } else {
          was
        }
  }

  (some(index), some(text)) = (@active, copy @before_erasing) else panic("no copy is being erased")
  before = copy @document
  @document.fill(index, text)
  span = if before.state_at(index) == :emptied {
    @document.span_of(index)
  } else {
    Span { from: @relocated(erased.from, before), to: @relocated(erased.to, before) }
  }

  @overwrite(Change { span, typed: "" })
}

// At an end of the draft, the press that removes a copy has no text to erase, so a text field
// reports no edit for it. This stands in for that edit.
pub fn Pad.change_past_end(self, is_backward: Bool) -> Change? {
  made = Change { span: Span.at(if is_backward { 0 } else { @document.text().size }), typed: "" }
  if made.span == @selection and (@goes_through(made) or @runs_over_emptied(made)) {
    made
  } else {
    none
  }
}

fn Pad.overwrite(edit self, change: Change) -> List<Text> {
  claim (old @document).are_cuts_named(change.span, result)
  claim @document.fields == old @document.fields or @document == Document()
  claim if change.span.to <= (old @document).text().size {
    is_overwritten(old @document, change, @document)
  }

  span = @document.with_whole_labels(change.span)
  unlinked = @document.unlinked_by(span)
  @document.overwrite(span, change.typed)
  @rest_at(span.from + change.typed.size)
  unlinked
}

pub spec fn is_overwritten(before: Document, change: Change, after: Document) -> Bool {
  span = before.with_whole_labels(change.span)
  Span { from, to } = span
  (was, now) = (bytes_of(before.pieces, before.fields), bytes_of(after.pieces, after.fields))
  now == was[..from] + change.typed.bytes + was[to..]
    and after.owners()
      == before.owners()[..from] + change.typed.bytes.map(_ => none) + before.owners()[to..]
    and if now.is_empty() {
      after.pieces.is_empty()
    } else {
      after.places() == edited(before.places_spared_by(span), from, to, change.typed.size, [])
    }
}

// Enter at either end of a blank starts a line beside that one copy. Otherwise, a new paragraph
// after "Thanks, Ann" would turn up in "Dear Ann" too.
pub spec fn steps_out(change: Change, blank: Span) -> Bool {
  change.typed == "\n"
    and change.span.is_empty()
    and (change.span.from == blank.from or change.span.to == blank.to)
}

pub spec fn Pad.is_outside_blank(self, target: Int?, change: Change) -> Bool {
  index = target else return true
  field = @document.field_at(index) else return false
  blank = @document.span_of(index)
  if blank.holds(change.span) {
    field.value is not none and steps_out(change, blank)
  } else {
    not (blank.is_empty() and change.typed.is_empty())
  }
}

// The document with this text in its place, and nothing passed on to linked blanks.
pub fn Pad.overtyped(self, text: Str) -> Document {
  made = change.between(@document.text(), @selection, text, 0)
  var document = copy @document
  document.overwrite(made.span, made.typed)
  document
}

// Returns false if the change isn't this blank's to take.
fn Pad.edit_blank(edit self, index: Int, change: Change) -> Bool {
  blank = @document.span_of(index)

  // As in a form's field, one Backspace too many does nothing.
  if blank.is_empty() and change.typed.is_empty() { return true }
  if not blank.holds(change.span) { return false }

  value = @document.field_at(index)?.value else {
    if change.typed == "\n" { _ = @go_forward() } else { @fill(change.typed) }
    return true
  }

  at_edge = change.span == Span.at(blank.from) or change.span == Span.at(blank.to)
  if at_edge and change.typed == "\n" { return false }
  if change.span == blank and change.typed == "\n" {
    _ = @go_forward()
    return true
  }

  before_caret = value[..change.span.from - blank.from] + change.typed
  @fill(before_caret, after_caret: value[change.span.to - blank.from..])
  true
}

// Shift+Enter, which stays in a blank even at its ends. Returns false, and leaves the key to act as
// Enter, unless the caret is in a blank that has text.
pub fn Pad.break_line(edit self) -> Bool {
  spec before = old @document
  claim result == ((old @selection).is_empty() and ((old self).active_field()?.value else "") != "")
  claim result or identical(self, old self)
  claim if result
      and old @active is some(index)
      and before.field_at(index)?.value is some(value)
      and before.span_of(index) returns blank {
    at = old @selection.from - blank.from
    @active == index
      and @document.pieces == before.pieces
      and @document.pieces[index].text(@document.fields).bytes
        == value.bytes[..at] + "\n".bytes + value.bytes[at..]
  }

  index = @active else return false
  if @active_state() != :filled or not @selection.is_empty() { return false }
  value = @document.pieces[index].text(@document.fields)
  caret = @selection.from - @document.span_of(index).from
  @stop_erasing()
  @fill(value[..caret] + "\n", after_caret: value[caret..])
  true
}

// Replaces what's in the active blank.
pub fn Pad.fill(edit self, text: Str, after_caret: Str = "") {
  index = @active else return
  @document.fill(index, text + after_caret)
  @selection = Span.at(@document.span_of(index).from + text.size)
}

pub fn Pad.can_separate(self) -> Bool {
  @active is some(index) and @document.is_in_other_passages(index)
}

// Unlinks the active blank from the other passages, and selects it. Returns false if it's in none.
pub fn Pad.separate(edit self) -> Bool {
  claim result == (old self).can_separate()
  claim result or identical(self, old self)
  claim if result and old @active is some(index) {
    is_separated(old @document, index, @document)
      and @active == index
      and @selection == @document.span_of(index)
  }

  index = @active else return false
  if not @document.is_in_other_passages(index) { return false }
  @document.separate(index)
  @enter(index)
  true
}

// Tab goes through a passage's blanks, and then to its end. From elsewhere it goes to the next
// blank that's still to be filled. Returns false if there's nowhere to go.
pub fn Pad.go_forward(edit self) -> Bool {
  current = @active else {
    @enter(
      @document.stops_to_fill().first_where(it => @document.span_of(it).to > @selection.to)
        else return false
    )
    return true
  }

  last = @document.last_of_passage(current)
  match @document.stops().first_where(stop => current < stop <= last) {
    some(next) => @enter(next)
    none => @rest_at(@document.end_of_passage(current))
  }

  true
}

pub fn Pad.go_back(edit self) -> Bool {
  previous = @document.stops().last_where(stop => {
    if @active is some(current) {
      stop < current
    } else {
      @document.span_of(stop).to <= @selection.from
    }
  })

  @enter(previous else return false)
  true
}

// The abbreviation that's ready to expand. It has to have been typed, and not in a blank, where it
// may be someone's name.
pub fn Pad.trigger(self, library: Library) -> Trigger? {
  claim if result is some(found) {
    trigger.find(@document.text(), @selection.to, library) == found
  }

  if @active is not none or not @selection.is_empty() { return none }
  found = try trigger.find(@document.text(), @selection.to, library)
  if @document.pieces_holding(found.span).any(index => @document.pieces[index] is :typed(_)) {
    found
  } else {
    none
  }
}

// Puts a passage in an abbreviation's place. If it has a stop, the space or the new line that set
// it off goes too, since the caret is about to leave that behind. Returns the names of the blanks
// that arrived filled, which the person has to be told.
pub fn Pad.expand(
  edit self,
  abbreviation: Span,
  passage: Document,
  adds_capital: Bool,
) -> List<Text> {
  spec before = old @document
  spec caret = old @selection.to
  claim if abbreviation.to <= caret and before.text().slice(abbreviation.to, caret) is some(key) {
    is_put(before, abbreviation, passage, adds_capital, @document)
      or (key.is_blank()
        and @active is not none
        and is_put(before, Span { ..abbreviation, to: caret }, passage, adds_capital, @document))
  }

  claim @document.are_arrivals_named(before.fields.size, result)

  // Whether it has a stop depends on what it joins, so it's tried without the key first.
  if not passage.stops().is_empty()
      and @document.text()[abbreviation.to..@selection.to].is_blank() {
    var keyless = copy self
    filled = keyless.put(Span { ..abbreviation, to: @selection.to }, passage, adds_capital)
    if keyless.active is not none {
      self = keyless
      return filled
    }
  }

  @put(abbreviation, passage, adds_capital)
}

// Puts a passage at the caret, apart from the word before it. If that's in a blank, it goes after
// the blank's own passage. Returns what it unlinked, as `apply` does, and what arrived filled.
pub fn Pad.insert(edit self, passage: Document) -> (List<Text>, List<Text>) {
  claim if old @active is none { (old @document).are_cuts_named(old @selection, result.0) }
  claim if old @selection.to <= (old @document).text().size {
    keeps_text((old @document).fields, @document.fields)
      and @document.are_arrivals_named((old @document).fields.size, result.1)
  }

  if @active is some(index) { @rest_at(@document.end_of_passage(index)) }

  @selection = @document.with_whole_labels(@selection)
  unlinked = @document.unlinked_by(@selection)
  if @document.text().get(@selection.from - 1) is some(before) and not before.is_space() {
    gap = if passage.text().has('\n') { "\n\n" } else { " " }
    _ = @overwrite(Change { span: @selection, typed: gap })
  }

  prove if old @selection.to <= (old @document).text().size {
    @document.fields == old @document.fields
  }

  (unlinked, @put(@selection, passage, adds_capital: false))
}

fn Pad.put(edit self, span: Span, passage: Document, adds_capital: Bool) -> List<Text> {
  claim keeps_text((old @document).fields, @document.fields)
  claim @document.are_arrivals_named((old @document).fields.size, result)
  claim if span.to <= (old @document).text().size {
    is_put(old @document, span, passage, adds_capital, @document)
  }

  after_caret = @document.text().size - @selection.to
  number = @document.insert(span, passage)

  // Which letter comes first depends on what the passage has joined.
  if adds_capital {
    end = @document.text().size - after_caret - (@selection.to - span.to)
    capitalize(edit @document, Span { ..span, to: end }, number)
  }

  match @document.stops().first_where(stop => @document.pieces[stop].passage() == number) {
    some(first) => @enter(first)
    none => @rest_at(@document.text().size - after_caret)
  }

  @document.filled_on_arrival(number)
}

// With a capital, the draft is as it would have been without, but for the passage's first letter.
pub spec fn is_put(
  before: Document,
  span: Span,
  passage: Document,
  adds_capital: Bool,
  after: Document,
) -> Bool {
  if not adds_capital { return is_inserted(before, span, passage, after) }
  any plain: Document {
    end = span.to
      + bytes_of(plain.pieces, plain.fields).size
      - bytes_of(before.pieces, before.fields).size
    is_inserted(before, span, passage, plain)
      and is_capitalized(plain, span.from, end, before.fields.size, after)
  }
}
