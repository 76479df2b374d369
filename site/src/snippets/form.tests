fn Form.press(edit self, input: Input, keys: Str) {
  for key in keys.chars {
    was = copy @text(input)
    text = if key == '⌫' { "{was[..was.size - 1]}" } else { "{was}{key}" }
    @select(input, Span.at(was.size))
    @follow(input, text, text.size, is_composing: false)
  }
}

// What each Undo leaves, until there's none to do.
fn undone(take form: Form) -> List<Text> {
  var seen = List<Text>()
  while form.undo() { seen.push("{form.text(:title)}|{form.text(:source)}") }
  seen
}

test "each word, run of erasing and change of field is a step" {
  var form = Form(Entry {})
  form.press(:title, "ab")
  form.press(:source, "cd ef⌫⌫")
  form.press(:title, "c")
  expect undone(form) == ["ab|cd ", "ab|cd ef", "ab|cd ", "ab|", "|"]
}

test "each word that's composed is a step" {
  var form = Form(Entry {})
  for word in [["y", "や", "やm", "やま", "山"].list(), ["山k", "山か"].list()] {
    for text in word { form.follow(:source, text, text.size, is_composing: true) }
    form.end_step()
  }

  expect undone(form) == ["|山", "|"]
}

test "Undo selects what a button replaced, and Redo its label" {
  var form = Form(Entry { source: "Dear Ann," })
  form.select(:source, Span { from: 5, to: 8 })
  form.insert(`{+`, "Item", "}")
  expect form.undo() and form.caret() == (:source, Span { from: 5, to: 8 })
  expect form.redo() and form.caret() == (:source, Span { from: 7, to: 11 })
}
