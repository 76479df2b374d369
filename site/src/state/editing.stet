// The snippet editor, and what each event in its fields does.
import ../snippets/entry { Entry }
import ../snippets/form { Form, Input }
import ../span { Span }
import ./text_field

// What the snippet editor was opened with, while it's open.
pub var opened: Entry? = none
var fields = Form(Entry {})

pub live current = @fields.entry()

pub fn open(entry: Entry) { (@opened, @fields) = (entry, Form(entry)) }

pub fn close() { @opened = none }

pub fn note_selection(input: Input) {
  text = copy @fields.text(input)
  @fields.select(input, text_field.selection(input.name, text) else Span.at(text.size))
}

pub fn take_input(input: Input, text: Str, is_composing: Bool) {
  caret = text_field.selection(input.name, text)?.to else text.size
  @fields.follow(input, text, caret, is_composing)
}

pub fn end_composing() { @fields.end_step() }

// The part that's `to_select` is left ready to be typed over.
pub fn insert(before: Str, to_select: Str = "", after: Str = "") {
  note_selection(:source)
  @fields.insert(before, to_select, after)
  show()
}

pub fn undo() {
  if @fields.undo() { show() }
}

pub fn redo() {
  if @fields.redo() { show() }
}

fn show() {
  (input, selection) = @fields.caret()
  text_field.show(input.name, @fields.text(input), selection)
  Window.focus(input.name)
}
