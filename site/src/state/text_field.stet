// A text field's selection, which the browser counts in UTF-16 units and Stet counts in bytes.
import browser
import ../span { Span }

fn textarea(id: Str) -> HTMLTextAreaElement? {
  (try document.get_element_by_id(id)).as<HTMLTextAreaElement>()
}

fn input(id: Str) -> HTMLInputElement? {
  (try document.get_element_by_id(id)).as<HTMLInputElement>()
}

// It's none unless the field holds `text`, as when an edit hasn't been reported yet.
pub fn selection(id: Str, text: Str) -> Span? {
  (value, start, end) = if textarea(id) is some(field) {
    (field.value, field.selection_start, field.selection_end)
  } else {
    field = try input(id)
    (field.value, try field.selection_start, try field.selection_end)
  }

  if value != text { return none }
  Span { from: String.slice(text, 0, start).size, to: String.slice(text, 0, end).size }
}

// A new value sends the caret to the end, so the two are set together, before another key can come.
pub fn show(id: Str, text: Str, selected: Span) {
  if selection(id, text) == selected { return }
  (start, end) = (text[..selected.from].utf16_size(), text[..selected.to].utf16_size())
  if textarea(id) is some(field) {
    if field.value != text { field.value = text }
    field.set_selection_range(start, end)
  } else if input(id) is some(field) {
    if field.value != text { field.value = text }
    field.set_selection_range(start, end)
  }
}
