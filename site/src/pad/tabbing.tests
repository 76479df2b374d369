import unicode

test "Tab goes through the blanks, and then to the passage's end" {
  expect after("hi ") == "Hi [Name], [Day]. Bye [Name]!"
  expect after("hi Ann⇥Monday⇥ PS") == "Hi Ann, Monday. Bye Ann! PS"
  expect after("hi Ann⇥Monday⇥⇤⇤Zoë") == "Hi Zoë, Monday. Bye Zoë!"
}

test "Tab and Shift+Tab run out, so the keyboard isn't trapped" {
  var pad = Pad {}
  pad.press("two ⌫⇥⇥")
  expect not pad.go_forward()
  expect pad.go_back() and pad.go_back() and not pad.go_back()
}

test "Tab rests at a passage's end before it goes on to the next" {
  expect after("hi ⇥⇥ two ⇤⇥?⇥1") == "Hi [Name], [Day]. Bye [Name]!? 1[B]/1"
}

test "Tab stops at the end of a passage that's inside another snippet's wording" {
  expect after("ty ←←←←← hi Al⇥now⇥?") == "Thank Hi Al, now. Bye Al!? you "
}

test "Tab ends where the passage does, wherever that is, and after edits elsewhere" {
  var pad = Pad {}
  pad.press("x ty hi Ann⇥now⇥ y")
  at = each(0..=33)
  name = each("yo", "two")

  // `two` ends in a blank, whose text makes one word with any letters that follow it.
  after_at = copy pad.document.text()[at..]
  rest = unicode.split_prefix_where(after_at, c => name == "two" and unicode.is_letter(c)).1
  pad.rest_at(at)
  _ = pad.insert(passage_for(name))
  pad.press("Bo⇥then⇥")
  expect pad.document.text()[pad.selection.from..] == rest

  pad.rest_at(0)
  pad.press("PS")
  pad.select(Span.at(pad.document.text().cut_text("then").0.size + 1))
  pad.press("⇥")
  expect pad.document.text()[pad.selection.from..] == rest
}

test "a blank that arrived filled has a stop once it's emptied" {
  var pad = Pad {}
  pad.press("hi Al⇥now⇥ hi ")
  expect pad.document.stops().size == 2
  pad.press("⇤⇤⌫⇥⇥⇥")
  expect pad.selection == Span.at("Hi , now. Bye ! Hi ".size) and pad.active is not none
}

test "a blank that arrived emptied isn't named, and keeps its stop once it's filled" {
  var pad = Pad {}
  pad.press("hi ⌫⇥now⇥")
  expect pad.insert(passage_for("hi")).1 == ["Day"]
  pad.press("Al⇥⇤")
  expect pad.selection.from == "Hi Al, now. Bye Al! Hi ".size
}

test "what's left of a copy that was cut into still ends its passage" {
  var pad = Pad {}
  pad.press("two Ann⇥b⇥")
  pad.replace_text(Span { from: "Annb".size, to: "Annb/A".size }, " ")
  pad.press("⇤⇥!")
  expect pad.document.text() == "Annb nn!"
}

test "a passage whose last word runs into another's blank ends after that blank" {
  var pad = Pad {}
  pad.press("two a⇥b⇥\n---\ntwo Ann Lee⇥-")
  pad.replace_text(Span { from: "ab/a".size, to: "ab/a\n---\n".size }, "")
  pad.enter(1)
  pad.press("⇥!")
  expect pad.document.text() == "ab/aAnn Lee!-/Ann Lee"
}
