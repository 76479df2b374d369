// The snippet editor's fields, with an Undo of their own. The browser's would miss what a button
// inserts, and go on into the draft.
import ../change
import ../history { History }
import ../span { Span }
import ./entry { Entry }

// Each one's name is its element's id.
pub type Input = abbreviation | title | source

// What the fields hold, and what's selected in the one that was last in use.
data Version { entry: Entry, input: Input, selection: Span }

pub type Form { now: Version, steps: History<Version> }

pub fn Form.new(entry: Entry) -> Form {
  Form {
    now: Version { entry, input: :abbreviation, selection: Span.at(0) },
    steps: History<Version>(),
  }
}

pub fn Form.entry(self) -> read Entry { @now.entry }

pub fn Form.text(self, input: Input) -> Str {
  match input {
    :abbreviation => @now.entry.abbreviation
    :title => @now.entry.title
    :source => @now.entry.source
  }
}

pub fn Form.caret(self) -> (Input, Span) { (@now.input, @now.selection) }

// Notes where an edit is about to be made.
pub fn Form.select(edit self, input: Input, selection: Span) {
  if input != @now.input { @end_step() }
  (@now.input, @now.selection) = (input, selection)
}

// Takes in a field's new text and caret. All of a word that's being composed is one step.
pub fn Form.follow(edit self, input: Input, text: Str, caret: Size, is_composing: Bool) {
  if text == @text(input) { return }
  if input != @now.input { @select(input, Span.at(@text(input).size)) }
  made = change.between(@text(input), @now.selection, text, caret)
  @steps.record_edit(@now, made, @now.selection, Span.at(caret), is_composing: is_composing)
  @set(text, Span.at(caret))
}

// Replaces the selection, as one step. The part that's `to_select` is left ready to be typed over.
pub fn Form.insert(edit self, before: Str, to_select: Str, after: Str) {
  (was, at) = (@text(@now.input), @now.selection)
  text = was[..at.from] + before + to_select + after + was[at.to..]
  from = at.from + before.size
  @steps.record(@now)
  @set(text, Span { from, to: from + to_select.size })
}

fn Form.set(edit self, text: Str, selection: Span) {
  match @now.input {
    :abbreviation => @now.entry.abbreviation = text
    :title => @now.entry.title = text
    :source => @now.entry.source = text
  }

  @now.selection = selection
}

pub fn Form.end_step(edit self) { @steps.end_step() }

// These two return false if there's no step to take.
pub fn Form.undo(edit self) -> Bool { @steps.undo(edit @now) }
pub fn Form.redo(edit self) -> Bool { @steps.redo(edit @now) }
