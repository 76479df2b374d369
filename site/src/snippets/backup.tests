import ../helpers { library_of }

// A file as Export wrote it, with each kind of part. People keep these, so it has to stay readable.
const exported = `[{"abbreviation":"sig","title":"","parts":[{"wording":"Jo"}]},`
  + `{"abbreviation":";hi","title":"Hello","parts":[{"wording":"Hi "},`
  + `{"blank":{"label":"Name","options":["Al","Bo"]}},{"wording":" "},`
  + `{"date":{"day":{"from_today":[2,"week"]},"style":"iso"}},{"include":"sig"}]}]`

test "an exported file is read, and written back the same" {
  snippets = read(exported) else panic("it should be readable")
  expect snippets.map(it => template.source_of(it.parts))
    == ["Jo", `Hi {Name: Al | Bo} {@today + 2 weeks as iso}{>sig}`]
  expect write(Library.from_snippets(snippets)) == exported
}

test "a file that has lost any stretch is refused, or else can be edited" (from: u8, size: u8) {
  snippets = read(exported[..from] + exported[min(Int(from) + size, exported.size)..]) else return
  for snippet in snippets {
    expect template.parse(template.source_of(snippet.parts)) == snippet.parts
  }
}

test "a mark is kept in a file" {
  source = `{+Item: pen | ink} {Item} {+}`
  snippets = read(write(library_of([("itm", source)]))) else panic("it should be readable")
  expect snippets.map(it => template.source_of(it.parts)) == [source]
}
