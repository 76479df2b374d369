expect after("(ty) ty x") == "(Thank you) Thank you x"

test "nothing in a blank expands" {
  expect after("hi ty ") == "Hi ty , [Day]. Bye ty !"
  expect after("hi ty⎋ ") == "Hi ty , [Day]. Bye ty!"
}

test "a snippet that's picked goes after the passage that's being filled in" {
  var pad = Pad {}
  pad.press("hi Ann")
  _ = pad.insert(passage_for("two"))
  pad.press("1")
  expect pad.document.text() == "Hi Ann, [Day]. Bye Ann! 1[B]/1"
}

test "a passage with no stop keeps its key, and Tab from within it goes to its end" {
  expect after("hi Al⇥now⇥ hi PS") == "Hi Al, now. Bye Al! Hi Al, now. Bye Al! PS"
  expect after("hi Al⇥now⇥ hi {"←".repeat(17)}⇥?") == "Hi Al, now. Bye Al! Hi Al, now. Bye Al!? "
  expect after("hi Al⇥now⇥ hi ⇤then") == "Hi Al, then. Bye Al! Hi Al, then. Bye Al! "
}
