import ../helpers { copy_of, library_of }
import ./pieces { Field, Piece }

fn snippets() -> Library {
  library_of([("a", `{Name} {@today} [sic]`), ("b", `{Émile: x | y} {Size [cm]} {+Item}`)])
}

fn found_in(text: Str) -> List<Text> {
  plain_labels(Document.made_of([:typed(text)], []), snippets())
}

expect found_in("[[name]] [NAME] [name] [éMILE]") == ["[name]", "[NAME]", "[éMILE]"]
expect found_in("[item] [+Item]") == ["[item]"]
expect found_in("[size [CM]] [cm]") == ["[size [CM]]"]
expect found_in("Name [sic] [Date] [x] [ Name ] [Names] [] [Name") == []

type Scrap = open | close | word | unfilled | filled | emptied

test "a label is found just when the text has one that's no unfilled blank" (scraps: [Scrap]) {
  pieces = scraps.map(scrap => match scrap {
    :open => Piece.typed("[")
    :close => :expanded("]", none)
    :word => :typed("Name")
    :unfilled => copy_of(0)
    :filled => copy_of(1)
    :emptied => copy_of(2)
  })

  fields = [none, some("Name"), some("")].map(value => Field { label: "Name", value })
  document = Document.made_of(pieces, fields)

  shown = document.text().split_text("[Name]").list().size - 1
  has_plain = shown > scraps.count(scrap => scrap == :unfilled)
  expect plain_labels(document, snippets()) == if has_plain { ["[Name]"] } else { [] }
}
