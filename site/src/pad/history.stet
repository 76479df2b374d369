// Undo and redo. The browser's own are lost whenever the page changes a textarea's text.
import extra/undo
import ./burst { Burst }
import ./change { Change }
import ./pad { Pad }

pub type History { steps: undo.History<Pad>, burst: Burst? = none }

pub fn History.new() -> History { History { steps: undo.History<Pad>.new(max_steps: 300) } }

pub fn History.can_undo(self) -> Bool { @steps.can_undo() }
pub fn History.can_redo(self) -> Bool { @steps.can_redo() }

pub fn History.record(edit self, before: Pad) {
  @steps.record(before)
  @burst = none
}

pub fn History.record_edit(edit self, before: Pad, change: Change, after: Pad) {
  if before.document == after.document { return }
  goes_on = @burst is some(burst) and burst.takes(change, before.selection)
  if not goes_on { @steps.record(before) }
  @burst = Burst.after(change, after.selection)
}

pub fn History.undo(edit self, edit pad: Pad) {
  @steps.undo(edit pad)
  pad.stop_erasing()
  @burst = none
}

pub fn History.redo(edit self, edit pad: Pad) {
  @steps.redo(edit pad)
  pad.stop_erasing()
  @burst = none
}
