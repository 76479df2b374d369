// Undo and redo. The browser's own are lost whenever the page changes a textarea's text.
import extra/undo
import ../span { Span }
import ./change { Change }
import ./pad { Pad }

// A run of keys that's undone as one step, and where it has left the caret.
data Burst { is_erasing: Bool, caret: Span }

pub type History { steps: undo.History<Pad>, burst: Burst? = none }

pub fn History.new() -> History { History { steps: undo.History<Pad>.new(max_steps: 300) } }

pub fn History.can_undo(self) -> Bool { @steps.can_undo() }
pub fn History.can_redo(self) -> Bool { @steps.can_redo() }

pub fn History.record(edit self, before: Pad) {
  @steps.record(before)
  @burst = none
}

// Each word that's typed is a step, and so is each run of erasing.
pub fn History.record_edit(edit self, before: Pad, change: Change, after: Pad) {
  if before.document == after.document { return }
  is_erasing = change.typed.is_empty()
  is_key = change.typed.char_count() <= 1
  if not is_key or @burst != (Burst { is_erasing, caret: before.selection }) {
    @steps.record(before)
  }

  @burst = if is_key and not change.ends_word() {
    Burst { is_erasing, caret: after.selection }
  } else {
    none
  }
}

pub fn History.undo(edit self, edit pad: Pad) {
  @steps.undo(edit pad)
  pad.stop_erasing()
  @burst = none
}

pub fn History.redo(edit self, edit pad: Pad) {
  @steps.redo(edit pad)
  pad.stop_erasing()
  @burst = none
}
