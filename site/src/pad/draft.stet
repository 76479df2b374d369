import json { Json }
import unicode
import ./document { Document }

pub data Draft { document: Document, edited: Moment, is_example: Bool = false }
Draft is Json { is_saved = true }

// A draft goes by its first line.
pub fn Draft.title(self) -> Text {
  line = unicode.truncate(@document.text().trim().cut('\n').0.trim().trim_suffix(","), 60)
  if line.is_empty() { "New draft" } else { line }
}

// The start of what follows the first line.
pub fn Draft.excerpt(self) -> Text {
  (@document.text().trim().cut('\n').1 else "").first_chars(120).words().list().join(" ")
}
