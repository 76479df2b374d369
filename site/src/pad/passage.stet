// Turns a snippet into a passage that's ready to fill in.
import ../snippets/dates { DateRule }
import ../snippets/library { Library }
import ../snippets/template { Part }
import ./document { Document }
import ./pieces { Field, Piece }

// Blanks with one label are linked, even if they come from different included snippets. So are
// dates that have the same rule.
pub fn expand(parts: [Part], library: Library, show_date: fn(DateRule) -> Text) -> Document {
  var pieces = List<Piece>(), fields = Map<Text, Field>()
  for part in library.written_out(parts) {
    match part {
      :wording(text) => pieces.push(:expanded(text))
      :blank(blank) => {
        at = fields.position_or_insert(blank.link_key(), Field { label: blank.label })
        for option in blank.options { fields.value_at(at).options.push_unique(option) }
        pieces.push(:blank(at))
      }
      :date(rule) => {
        date = Field { label: "Date", value: show_date(rule), is_date: true }
        pieces.push(:blank(fields.position_or_insert(part.source(), date)))
      }
      // Only a snippet that doesn't exist is left, and the library refuses to save one of those.
      :include(_) => pieces.push(:expanded(part.source()))
    }
  }

  Document.made_of(pieces, fields.values().map(with_default))
}

fn with_default(field: Field) -> Field {
  if field.options is [only] { Field { ..field, value: only, options: [] } } else { field }
}
