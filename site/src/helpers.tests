import ./pad/pieces { BlankCopy, Piece }
import ./snippets/library { Library }
import ./snippets/snippet { Abbreviation, Snippet }
import ./snippets/template

pub fn snippet_of(name: Str, source: Str) -> Snippet {
  abbreviation = Abbreviation.of(name) else panic("not an abbreviation")
  Snippet { abbreviation, title: "", parts: template.parse(source) }
}

pub fn library_of(entries: [(Str, Str)]) -> Library {
  Library.from_snippets(entries.map(((name, source)) => snippet_of(name, source)))
}

pub fn copy_of(field: Size) -> Piece { :blank(BlankCopy { field }) }
