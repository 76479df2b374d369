// Each word that's typed is one step to undo, and so is each run of erasing.
import ../span { Span }
import ./change { Change }

// A run of keys that's undone as one step, and where it has left the caret.
pub type Burst { is_erasing: Bool, caret: Span }

// The run that a change leaves open, if any.
pub fn Burst.after(change: Change, caret: Span) -> Burst? {
  if not is_key(change) or change.ends_word() { return none }
  Burst { is_erasing: change.typed.is_empty(), caret }
}

// Whether a change that's made from this selection is more of the same run.
pub fn Burst.takes(self, change: Change, selection: Span) -> Bool {
  is_key(change) and @is_erasing == change.typed.is_empty() and @caret == selection
}

fn is_key(change: Change) -> Bool { change.typed.char_count() <= 1 }
