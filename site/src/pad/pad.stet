// A draft as it's being edited: where the caret is, and which blank it's in. What the keys do is in
// this module's parts.
import ../change { Change }
import ../snippets/library { Library }
import ../span { Span }
import ./capitals { capitalize, is_capitalized }
import ./document { Document, is_inserted, is_separated }
import ./pieces { BlankState, Field, bytes_of, keeps_text }
import ./places { edited }
import ./trigger { Trigger }

part edit_rules, editing, erasing, expanding, following, separating, tabbing

pub data Pad {
  document: Document = Document(),
  selection: Span = Span.at(0),
  // The piece that takes what's typed. A caret at a blank's edge could be in it or beside it.
  active: Int? = none,
  // What the active blank held when erasing came into it from outside, for as long as that goes on.
  before_erasing: Text? = none,
}

pub fn Pad.open(document: Document) -> Pad {
  var pad = Pad { document, selection: Span.at(document.text().size) }
  if document.stops_to_fill().first() is some(index) { pad.enter(index) }
  pad
}

pub fn Pad.active_field(self) -> read Field? { @document.field_at(try @active) }

pub fn Pad.active_state(self) -> BlankState? { @document.state_at(try @active) }

pub fn Pad.active_span(self) -> Span? {
  if @active_field() is none { none } else { @document.span_of(try @active) }
}

// What the person has selected. A blank that Tab has selected doesn't count.
pub fn Pad.selected_text(self) -> Text? {
  if @selection.is_empty() or @active is not none { return none }
  @document.text()[@selection.from..@selection.to]
}

// Notes where the person has put the caret.
pub fn Pad.select(edit self, selection: Span) {
  if selection != @selection { @click(selection) }
}

// A click counts even where the caret already is, so it can get back into a blank.
pub fn Pad.click(edit self, selection: Span) {
  @selection = selection
  @stop_erasing()
  if @active is some(index) and @document.span_of(index).holds(selection) { return }
  @active =
    @document.pieces_holding(selection).first_where(index => @document.field_at(index) is not none)
}

pub fn Pad.enter(edit self, index: Int) {
  @active = index
  @selection = @document.span_of(index)
  @stop_erasing()
}

// Whether the caret is at the start of the active blank, with some of its text still to come.
pub fn Pad.is_at_blank_start(self) -> Bool {
  index = @active else return false
  @active_state() != :emptied and @selection == Span.at(@document.span_of(index).from)
}

pub fn Pad.step_out(edit self) {
  claim @active is none and @document == old @document
  claim if old @active is some(index) and @document.span_of(index) returns blank {
    @selection == Span.at(if old @selection == Span.at(blank.from) { blank.from } else { blank.to })
  }

  if @is_at_blank_start() { return @rest_at(@selection.from) }
  if @active is some(index) { @rest_at(@document.span_of(index).to) }
}

fn Pad.rest_at(edit self, offset: Size) {
  @active = none
  @selection = Span.at(offset)
  @stop_erasing()
}

pub fn Pad.stop_erasing(edit self) { @before_erasing = none }
