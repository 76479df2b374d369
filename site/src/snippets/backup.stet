// A file of snippets, to keep safe or to give to a colleague.
import json
import ./library { Library }
import ./snippet { Snippet }
import ./template

pub fn write(library: Library) -> Text { json.encode(library.snippets) }

pub fn read(text: Str) -> List<Snippet>? {
  var snippets = try json.try_decode<List<Snippet>>(text)
  for edit snippet in snippets {
    // A file may have been edited by hand, so only what the editor could have made is let in.
    source = template.source_of(snippet.parts).replace("\r", "")
    snippet.parts = template.parse(source) catch _ { return none }
  }

  snippets
}
