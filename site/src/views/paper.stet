// The pad is a real textarea, so spelling, dictation and screen readers work as they do anywhere.
// Its colors are on layers behind it, which hold the same text in clear ink.
import browser
import ../state/writing
import ./wording { Wording }

pub view Paper() {
  fn press(key: KeyEvent) {
    writing.note_selection()
    if key.ctrl or key.meta or key.alt { return }
    if key.key == "Tab" and writing.press_tab(key.shift) { key.prevent_default() }
    if key.key == "Escape" { writing.step_out() }
  }

  <div class="paper">
    <div class="layer" aria-hidden="true">
      <Wording document={writing.current.document} active={writing.current.active}/>
    </div>
    <CaretLayer/>
    <textarea
      id="pad"
      aria-label="Draft"
      autofocus
      placeholder="Start writing, or type an abbreviation and then a space."
      value={writing.text}
      on.mount={document.on_selectionchange(_ => writing.note_selection())}
      on.keydown={press(event)}
      on.beforeinput={writing.note_selection()}
      on.input={writing.take_input(value, event.is_composing)}
      on.compositionend={writing.take_input(value, false)}
    ></textarea>
  </div>
}

// Marks an abbreviation that's ready to expand, and the caret, so that it can be kept in sight.
view CaretLayer() {
  text = writing.text
  head = text.first_bytes(writing.ready?.span.from else writing.current.selection.to)
  end = writing.ready?.span.to else head.size

  <div class="layer" aria-hidden="true">
    {head}
    <span id="caret" class.ready={writing.ready is not none}>{text[head.size..end]}</span>
    // A last line that's empty would take no room without this.
    "{text[end..]}\n"
  </div>
}
