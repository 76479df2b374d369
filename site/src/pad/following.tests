test "while a word is being composed, the other blanks keep their places" {
  var pad = Pad {}
  pad.press("hi ")
  shown = pad.overtyped("Hi やま, [Day]. Bye [Name]!")
  expect shown.text() == "Hi やま, [Day]. Bye [Name]!"
  expect shown.stops().map(stop => shown.span_of(stop).from) == [11, 22]
}

test "a name reaches every copy if its composing is ended by a tap elsewhere" {
  var pad = Pad {}
  pad.press("hi ")
  _ = pad.follow("Hi Ann, [Day]. Bye [Name]!", "Hi Ann, [Day]. Bye".size)
  pad.press(",⇤now")
  expect pad.document.text() == "Hi Ann, now. Bye, Ann!"
}

test "a name that's composed anew from outside, as a phone corrects it, reaches every copy" {
  var pad = Pad {}
  pad.press("hi Annn⎋")
  _ = pad.follow("Hi Anna, [Day]. Bye Annn!", "Hi Anna".size)
  expect pad.document.text() == "Hi Anna, [Day]. Bye Anna!"
}

test "text that's dragged out of a label takes the rest of it, and the place to drop it is kept" {
  (drop, wanted) = each(
    ("H", "H*i  [Day]. Bye [Name]!"),
    ("Hi [", "Hi * [Day]. Bye [Name]!"),
    ("Hi [Na [Day]. B", "Hi  [Day]. B*ye [Name]!"),
  )
  var pad = Pad {}
  pad.press("hi ")
  pad.select(Span { from: "Hi [Na".size, to: "Hi [Name],".size })
  _ = pad.follow("Hi [Na [Day]. Bye [Name]!", drop.size)
  pad.press("*")
  expect pad.document.text() == wanted
}

type WordNumber = Int where 0 <= it <= 4
type CaretPlace = Int where 0 <= it <= 10

test "correcting any word keeps the links and the caret, wherever that is" (
  word: WordNumber,
  correction: Correction,
  caret_before: CaretPlace,
  caret_after: CaretPlace,
) {
  var pad = Pad {}
  pad.press("hi Ann⇥now⇥")
  var stretches: List<Text> = ["Hi", " ", "Ann", ", ", "now", ". ", "Bye", " ", "Ann", "!"]
  pad.select(Span.at(stretches[..caret_before].join("").size))

  corrected = copy stretches[word * 2]
  wanted = stretches.map(it => if it == corrected { "{correction.text}" } else { it })
  stretches[word * 2] = correction.text
  _ = pad.follow(stretches.join(""), stretches[..caret_after].join("").size)

  expect pad.document.text() == wanted.join("")
  expect pad.document.pieces.count(piece => piece is :blank(_)) == 3
  expect pad.selection == Span.at(wanted[..caret_after].join("").size)
}
