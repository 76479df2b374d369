// A textarea's selection, which the browser counts in UTF-16 units and Stet counts in bytes.
import browser
import ../span { Span }

fn textarea(id: Str) -> HTMLTextAreaElement? {
  (try document.get_element_by_id(id)).as<HTMLTextAreaElement>()
}

// It's none unless the field holds `text`, as when an edit hasn't been reported yet.
pub fn selection(id: Str, text: Str) -> Span? {
  field = try textarea(id)
  if field.value != text { return none }
  Span {
    from: String.slice(text, 0, field.selection_start).size,
    to: String.slice(text, 0, field.selection_end).size,
  }
}

// A new value sends the caret to the end, so the two are set together, before another key can come.
pub fn show(id: Str, text: Str, selected: Span) {
  field = textarea(id) else return
  if field.value != text { field.value = text }
  if selection(id, text) != selected {
    field.set_selection_range(text[..selected.from].utf16_size(), text[..selected.to].utf16_size())
  }
}
