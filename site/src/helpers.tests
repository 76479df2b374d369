import ./pad/document { Document }
import ./pad/passage
import ./pad/pieces { BlankCopy, Piece }
import ./snippets/library { Library }
import ./snippets/snippet { Abbreviation, Snippet }
import ./snippets/template

pub fn snippet_of(name: Str, source: Str) -> Snippet {
  abbreviation = Abbreviation.of(name) else panic("not an abbreviation")
  Snippet { abbreviation, title: "", parts: template.parse(source) }
}

pub fn snippets_of(entries: [(Str, Str)]) -> List<Snippet> {
  entries.map(((name, source)) => snippet_of(name, source))
}

pub fn library_of(entries: [(Str, Str)]) -> Library { Library.from_snippets(snippets_of(entries)) }

// What a snippet's text expands to, with `date` for each of its dates.
pub fn passage_of(source: Str, date: Str = "1 May") -> Document {
  passage.expand(template.parse(source), Library(), _ => date)
}

pub fn copy_of(field: Size) -> Piece { :blank(BlankCopy { field }) }

// A draft in version 1 of the saved format, from two snippets that each had a Name.
pub const version_1_draft =
  `{"document":{"pieces":[{"expanded":"Dear "},{"blank":0},{"expanded":", "},`
    + `{"blank":0},{"expanded":"."},{"expanded":""},{"typed":" "},{"expanded":"Thanks, "},`
    + `{"blank":1},{"expanded":", for "},{"blank":2},{"expanded":" "},{"blank":3},`
    + `{"expanded":" on "},{"blank":4},{"expanded":"."},{"expanded":""}],"fields":[`
    + `{"label":"Name","value":"Ann","options":[],"is_date":false,"passage":0},`
    + `{"label":"Name","value":"Bob","options":[],"is_date":false,"passage":1},`
    + `{"label":"+Item","options":[],"is_date":false,"passage":1},`
    + `{"label":"Time","options":["noon","dusk"],"is_date":false,"passage":1},`
    + `{"label":"Date","value":"1 May","options":[],"is_date":true,"passage":1}]},`
    + `"edited":"2027-03-01T09:00:00.000252Z","is_example":false}`
