// A text field's selection, which the browser counts in UTF-16 units and Stet counts in bytes.
import browser
import ../span { Span }

// It's none unless the field holds `text`, as when an edit hasn't been reported yet.
pub fn selection(id: Str, text: Str) -> Span? { (try find(id)).selection_in(text) }

// A new value sends the caret to the end, so the two are set together, before another key can come.
pub fn show(id: Str, text: Str, selected: Span) {
  field = find(id) else return
  if field.selection_in(text) == selected { return }
  if field.value() != text { field.set_value(text) }
  field.set_range(text[..selected.from].utf16_size(), text[..selected.to].utf16_size())
}

fn TextField.selection_in(self, text: Str) -> Span? {
  if @value() != text { return none }
  (start, end) = try @range()
  Span { from: String.slice(text, 0, start).size, to: String.slice(text, 0, end).size }
}

// The browser gives these two the same members, but no type in common.
type TextField = textarea(HTMLTextAreaElement) | input(HTMLInputElement)

fn find(id: Str) -> TextField? {
  element = try document.get_element_by_id(id)
  if element.as<HTMLTextAreaElement>() is some(it) { return :textarea(it) }
  :input(try element.as<HTMLInputElement>())
}

fn TextField.value(self) -> Text {
  match self {
    :textarea(it) => it.value
    :input(it) => it.value
  }
}

fn TextField.set_value(self, text: Str) {
  match self {
    :textarea(it) => it.value = text
    :input(it) => it.value = text
  }
}

fn TextField.range(self) -> (Int, Int)? {
  match self {
    :textarea(it) => (it.selection_start, it.selection_end)
    :input(it) => (try it.selection_start, try it.selection_end)
  }
}

fn TextField.set_range(self, start: Int, end: Int) {
  match self {
    :textarea(it) => it.set_selection_range(start, end)
    :input(it) => it.set_selection_range(start, end)
  }
}
