test "separating takes all of one passage's copies, and leaves the others linked" {
  var pad = Pad {}
  pad.press("hi A⇥1⇥ hi hi {"←".repeat(18)}")
  expect pad.separate() and not pad.separate()
  expect pad.selection.from == "Hi A, 1. Bye A! Hi A, 1. Bye ".size
  pad.press("B⇤⇤⇤C")
  expect pad.document.text() == "Hi C, 1. Bye C! Hi B, 1. Bye B! Hi C, 1. Bye C! "
}
