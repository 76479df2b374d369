// Which keys and browser events mean Undo and Redo, and who gets them. While the snippet editor is
// open, it gets them all, and no edit reaches the draft.
import widgets/shortcuts
import ../state/editing
import ../state/writing

type Command = undo | redo

// For a key in the pad or in the editor.
pub fn take_key(key: KeyEvent) {
  match shortcuts.keys_of(key) else return {
    "mod+z" => run(:undo)
    "mod+shift+z" | "mod+y" => run(:redo)
    else => return
  }

  key.prevent_default()
}

// Undo can also come from the browser's menu, or from shaking a phone. Returns false if the event
// is some other edit.
pub fn take_event(event: TextEvent) -> Bool {
  match event.input_type {
    "historyUndo" => run(:undo)
    "historyRedo" => run(:redo)
    else => return false
  }

  event.prevent_default()
  true
}

// The browser sends its Undo to whichever field it last saw edited, even one that's behind the
// editor. So the pad refuses each event while the editor is open, and the whole page listens on the
// editor's behalf. This returns true if the event was refused.
pub fn keep_from_draft(event: TextEvent) -> Bool {
  if editing.opened is none { return false }
  event.prevent_default()
  true
}

pub fn take_event_for_editor(event: TextEvent) {
  if editing.opened is not none { _ = take_event(event) }
}

fn run(command: Command) {
  match (command, editing.opened) {
    (:undo, none) => writing.undo()
    (:redo, none) => writing.redo()
    (:undo, some(_)) => editing.undo()
    (:redo, some(_)) => editing.redo()
  }
}
