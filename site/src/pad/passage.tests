import ../helpers { library_of }
import ../snippets/template

fn expanded(source: Str) -> Document {
  expand(template.parse(source), library_of([("bye", `Bye, {name}`)]), rule => "<{rule.source()}>")
}

test "a blank is linked to one in an included snippet, whatever its case" {
  var passage = expanded(`Hi {Name} {Surname}. {>bye}`)
  passage.fill(1, "Ann")
  expect passage.text() == "Hi Ann [Surname]. Bye, Ann"
}

test "a choice lists its options wherever they were given" {
  passage = expanded(`{Size} {Size: S | M} {Size: M | L}`)
  expect passage.fields == [Field { label: "Size", options: ["S", "M", "L"] }]
}

test "a lone option and a date start out filled, and Tab stops only at the first" {
  passage = expanded(`{At: 9:00} {@tomorrow} {@today}`)
  expect passage.text() == "9:00 <today + 1 day> <today>"
  expect passage.stops() == [0] and passage.unfilled() == []
}
