// Undo and Redo, for the pad and for the snippet editor. The browser's own are lost whenever the
// page changes a field's text. Each word that's typed is one step, and so is each run of erasing.
import extra/undo
import ./change { Change }
import ./span { Span }

const max_steps = 300

pub type History<T> {
  steps: undo.History<T>,
  burst: Burst? = none,
  is_composing: Bool = false,  // All of a word that's being composed is one step.
}

// A run of keys that's undone as one step, and where it has left the caret.
data Burst { is_erasing: Bool, caret: Span }

pub fn History.new<T>() -> History<T> {
  History { steps: undo.History<T>.new(max_steps: max_steps) }
}

pub fn History.can_undo(self) -> Bool { @steps.can_undo() }
pub fn History.can_redo(self) -> Bool { @steps.can_redo() }

// Records a change that's a step of its own.
pub fn History.record(edit self, take before: T) {
  @steps.record(before)
  @end_step()
}

// Records an edit that was made from `selection` and left `caret`, unless it's more of the last
// step.
pub fn History.record_edit<T: Copy + Owned>(
  edit self,
  before: T,
  change: Change,
  selection: Span,
  caret: Span,
  is_composing: Bool = false,
) {
  is_key = change.typed.char_count() <= 1
  is_erasing = change.typed.is_empty()
  goes_on = @is_composing or (is_key and @burst == Burst { is_erasing, caret: selection })
  if not goes_on { @steps.record(before) }
  @burst = if is_key and not change.ends_word() { Burst { is_erasing, caret } } else { none }
  @is_composing = is_composing
}

pub fn History.end_step(edit self) { (@burst, @is_composing) = (none, false) }

// These two return false if there's no step to take.
pub fn History.undo(edit self, edit value: T) -> Bool {
  @end_step()
  @steps.undo(edit value)
}

pub fn History.redo(edit self, edit value: T) -> Bool {
  @end_step()
  @steps.redo(edit value)
}
