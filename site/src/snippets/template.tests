test "each kind of part is read" {
  expect parse(`Hi { Name }, {At: 9:30 | noon ||noon}{@today as iso}{> sig}`) == [
    :wording("Hi "),
    :blank(Blank { label: "Name" }),
    :wording(", "),
    :blank(Blank { label: "At", options: ["9:30", "noon"] }),
    :date(DateRule { day: :from_today(0, :day), style: :iso }),
    :include("sig"),
  ]
}

expect parse("") == []
expect parse(`a {{b} \c`) == [:wording(`a {b} \c`)]
expect parse(`{{{x}}`) == [:wording(`{`), :blank(Blank { label: "x" }), :wording("}")]

test "a mistake is quoted" {
  expect parse(`Dear {Name`) fails Mistake.unclosed("Name")
  expect parse("Dear \{Name,\nhello}") fails Mistake.unclosed("Name,")
  expect parse(`{a {b}`) fails Mistake.unclosed(`a {b`)
  expect parse(`{: a | b}`) fails Mistake.unnamed(": a | b")
  expect parse(`{>}`) fails Mistake.unnamed(">")
  expect parse(`{@soon}`) fails Mistake.unknown_date("@soon")
}

table Scrap | text: Str {
  open      | `{`
  close     | "}"
  bar       | "|"
  colon     | ":"
  word      | "é a"
  line      | "\n"
}

type Ingredient = scrap(Scrap) | blank | choice(Scrap) | date(DateRule) | include

test "parts read back as they were written" (ingredients: List<Ingredient>) {
  var parts = List<Part>()
  for ingredient in ingredients {
    match ingredient {
      :scrap(scrap) => add_wording(edit parts, scrap.text)
      :choice(scrap) if can_be_option(scrap.text) =>
        parts.push(:blank(Blank { label: "Pick", options: ["x", scrap.text] }))
      :blank | :choice(_) => parts.push(:blank(Blank { label: "First name" }))
      :date(rule) => parts.push(:date(rule))
      :include => parts.push(:include("sig"))
    }
  }

  expect parse(source_of(parts)) == parts
}
