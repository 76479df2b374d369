// The pad is a real textarea, so spelling, dictation and screen readers work as they do anywhere.
import browser
import widgets/combobox
import widgets/shortcuts
import ../state/writing
import ./hint
import ./layers { Layers }
import ./undo_keys

pub view Paper() {
  var has_focus = false
  live options = writing.current.active_field()?.options else []
  live is_chosen = writing.current.active_state() is some(:filled | :emptied)

  // Once a choice has been made, no option starts out highlighted, so tabbing past doesn't change
  // it.
  live list = combobox.choices(
    @options,
    mode: if @is_chosen { :suggest } else { :auto_highlight },
    on.pick: writing.choose(value),
  )

  task offer_options {
    restart on writing.current.active, writing.current.selection, @options, @has_focus
    if @has_focus and not @options.is_empty() { @list.start_over() } else { @list.close() }
  }

  fn press(key: KeyEvent) {
    writing.note_selection()
    if not may_erase(key) { writing.stop_erasing() }
    if key.ctrl or key.meta or key.alt { return run_shortcut(key) }
    if key.key == "Tab" {
      if press_tab(key.shift) { key.prevent_default() }
    } else if key.key == "Enter" and key.shift {
      if writing.break_line() or pick_highlighted() { key.prevent_default() }
    } else if key.key == "Escape" and writing.current.is_at_blank_start() {
      writing.step_out()  // Elsewhere in a choice, the first Escape only closes its list.
    } else if not (@list.is_showing and @list.press(key)) and key.key == "Escape" {
      writing.step_out()
    }
  }

  fn press_tab(is_backward: Bool) -> Bool {
    (not is_backward and pick_highlighted()) or writing.press_tab(is_backward)
  }

  fn pick_highlighted() -> Bool {
    if not @list.is_showing { return false }
    @list.pick(@list.active else return false)
    true
  }

  <div class="paper">
    <Layers/>
    <textarea
      id="pad"
      aria-label="Draft"
      placeholder="Start writing, or type an abbreviation and then a space."
      value={writing.text}
      on.mount={connect()}
      aria-autocomplete="list"
      aria-controls={@list.id}
      aria-activedescendant={@list.active_id}
      on.focus={@has_focus = true}
      on.blur={
        @has_focus = false
        writing.stop_erasing()
      }
      on.mouseup={writing.note_click()}
      on.keydown={press(event)}
      on.beforeinput={before_input(event)}
      on.input={writing.take_input(value, event.is_composing or event.input_type == "deleteByDrag")}
      on.dragend={writing.catch_up()}
      on.compositionend={writing.take_input(value, false)}
    ></textarea>
    <combobox.Listbox
      list={@list}
      key={writing.current.active else -1}
      anchor={:element(".paper .active")}
      popup_label="Options"
      popup_class="options"
    >
      view row(option) { {option} }
    </combobox.Listbox>
  </div>
}

fn connect() {
  writing.update_field()
  document.on_selectionchange(_ => writing.note_selection())
}

// A phone's keyboard doesn't say which key it was, and a Mac erases with Ctrl+H, D and K too.
fn may_erase(key: KeyEvent) -> Bool {
  key.key is "Backspace" | "Delete" | "Control" | "Alt" | "Meta" | "Shift" | "Unidentified"
    or (key.ctrl and key.key is "h" | "d" | "k")
}

fn run_shortcut(key: KeyEvent) {
  if shortcuts.keys_of(key) != hint.separate_keys { return undo_keys.take_key(key) }
  if writing.separate() { key.prevent_default() }
}

fn before_input(event: TextEvent) {
  if undo_keys.keep_from_draft(event) { return }
  if not event.is_composing { writing.catch_up() }
  if undo_keys.take_event(event) { return }

  writing.note_selection()
  if not event.input_type.starts_with("delete") { return }
  writing.apply(writing.current.change_past_end(event.input_type.ends_with("Backward")) else return)
  event.prevent_default()
}
