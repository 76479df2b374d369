fn greetings(label: Str) -> List<Example> {
  ["Al", "Bo"].map(name => Example {
    draft_id: name,
    text: "Hi {name}",
    values: Map.of_pairs([("{label}", "{name}")]),
  })
}

fn greeting(label: Str) -> List<Part> { [:wording("Hi "), :blank(template.Blank { label })] }

test "a proposal needs two passages, and has to give back each of them" {
  var examples = greetings("Name")
  expect Proposal.checked(greeting("Name"), examples) is not none
  expect Proposal.checked(greeting("Name"), examples[..1]) is none
  examples[1].text = "Hi Bo!"
  expect Proposal.checked(greeting("Name"), examples) is none
}

test "a blank that the editor would read as something else isn't proposed" {
  label = each("Re: order", "@today", ">sig", "a}b", " Name")
  expect greetings(label).all(example => reproduces(greeting(label), example))
  expect Proposal.checked(greeting(label), greetings(label)) is none
}

test "nor is a date, which would read differently tomorrow" {
  expect Proposal.checked(template.parse(`Hi {Name}{@today}`), greetings("Name")) is none
}

test "a blank has to be marked just when its text differed in one letter" {
  (label, second_letter) = (each("Name", "+Name"), each(0, 1))
  examples = greetings("Name").map(it => Example {
    ..it,
    draft_id: "one",
    copies: [("Name", if it.text == "Hi Al" { 0 } else { second_letter })],
  })

  is_right = (label == "+Name") == (second_letter == 0)
  expect (Proposal.checked(greeting(label), examples) is not none) == is_right
}
