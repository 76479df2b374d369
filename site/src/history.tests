// Types at the end of the text. ⌫ is Backspace, and * pastes a word.
fn press(edit history: History<Text>, edit text: Text, keys: Str) {
  for key in keys.chars {
    from = if key == '⌫' { text.size - 1 } else { text.size }
    typed = match key {
      '⌫' => ""
      '*' => "word"
      else => "{key}"
    }

    made = Change { span: Span { from, to: text.size }, typed }
    history.record_edit(text, made, Span.at(text.size), Span.at(made.end()))
    text = text[..from] + typed
  }
}

// What each Undo leaves, until there's none to do.
fn undone(keys: Str) -> List<Text> {
  var history = History<Text>(), text = "", seen = List<Text>()
  press(edit history, edit text, keys)
  while history.undo(edit text) { seen.push(text) }
  seen
}

test undone {
  "ab cd"  => ["ab ", ""]
  "ab⌫⌫cd" => ["", "ab", ""]
  "a*b"    => ["aword", "a", ""]
}

test "only the last 300 steps are kept" {
  seen = undone("a ".repeat(302))
  expect seen.size == 300 and seen.last() == "a a "
}
