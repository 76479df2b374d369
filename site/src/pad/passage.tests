import ../helpers { library_of }
import ../snippets/template

fn expanded(source: Str) -> Document {
  expand(template.parse(source), library_of([("bye", `Bye, {name}`)]), rule => "<{rule.source()}>")
}

test "a blank is linked to one in an included snippet, whatever its case" {
  var passage = expanded(`Hi {Name} {Surname}. {>bye}`)
  passage.fill(1, "Ann")
  expect passage.text() == "Hi Ann [Surname]. Bye, Ann"
}

test "a choice lists its options wherever they were given" {
  passage = expanded(`{Size} {Size: S | M} {Size: M | L}`)
  expect passage.fields == [Field { label: "Size", options: ["S", "M", "L"] }]
}

test "a lone option and a date start out filled, and Tab stops only at the first" {
  passage = expanded(`{At: 9:00} {@tomorrow} {@today}`)
  expect passage.text() == "9:00 <today + 1 day> <today>"
  expect passage.stops() == [0] and passage.stops_to_fill() == []
}

test "one mark counts for every blank of that name, in an included snippet too" {
  passage = expanded(each(`{Name} {+ NAME: a | b} {>bye}`, `{+Name: a | b} {>bye}`))
  expect passage.fields == [Field { label: "Name", options: ["a", "b"], is_own: true }]
  expect expanded(`{>bye} {+Name: Al}`).fields
    == [Field { label: "name", value: "Al", is_own: true }]
}

test "only a first plus sign that has a name after it is a mark" {
  expect expanded(`{+} {++1} {a+}`).fields.map(it => (it.label, it.is_own))
    == [("+", false), ("+1", true), ("a+", false)]
}

table Label   | written: Str | name: Str {
  plain       | "Name"       | "name"
  shouted     | "NAME"       | "name"
  marked      | "+Name"      | "name"
  longer      | "Name 2"     | "name 2"
  accented    | "Émile"      | "émile"
  lowered     | "émile"      | "émile"
  like_a_date | "today"      | "today"
}

fn source_with(labels: [Label]) -> Text { labels.map(label => "\{{label.written}};").join("") }

test "what's typed at each stop appears wherever that name is" (outer: [Label], inner: [Label]) {
  library = library_of([("inner", source_with(inner)), ("middle", `{@today}{>inner}`)])
  var passage = expand(template.parse(source_with(outer) + `{>middle}`), library, _ => "1 May")
  var names = List<Text>()
  for label in outer + inner { names.push_unique(label.name) }

  expect passage.stops().size == names.size
  for i, stop in passage.stops() { passage.fill(stop, names[i]) }
  expect passage.text()
    == [outer, inner].map(labels => labels.map(it => "{it.name};").join("")).join("1 May")
}
