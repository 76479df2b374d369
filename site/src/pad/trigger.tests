import ../helpers { library_of }

// Takes a text with | at the caret, and puts < and > around what would expand.
fn marked(typed: Str) -> Text? {
  text = typed.replace("|", "")
  found = try find(text, typed.cut('|').0.size, library_of([("sig", "x"), (";ty", "y")]))
  Span { from, to } = found.span
  "{text[..from]}<{found.snippet.abbreviation}>{text[to..]}"
}

test "an abbreviation that stands alone is found" {
  expect marked("sig|") == "<sig>"
  expect marked("café 🙂 sig| and more") == "café 🙂 <sig> and more"
  expect marked("Bye\nsig|\nPS") == "Bye\n<sig>\nPS"
  expect marked("(“sig|”)") == "(“<sig>”)"
  expect marked("so ;ty!|") == "so <;ty>!"
}

test "an abbreviation inside a longer word isn't" {
  typed = each(
    "design|",
    "desig|",
    "sig|nal",
    "de|sig",
    "si|g",
    "|sig",
    "ésig|",
    "sig|\u{301}",
    "2sig|",
    "e-sig|",
    "my_sig|",
    "l'sig|",
    "sig|'s",
    "sig's|",
    "sig|.png",
    "a.sig|",
    "me@sig|",
    "a;ty|",
    "f(sig)|",
    "名sig|",
  )
  expect marked(typed) is none
}

test "nor is one that's been passed, or spelled another way" {
  expect marked(each("|", "sig |", "Sig|", "ty|", "...|")) is none
}

test "any bracket, quote or stop may be around it, but none of them splits a word" {
  for mark in "([\"'“‘«".chars {
    expect marked("é\u{a0}{mark}sig|") == "é\u{a0}{mark}<sig>" and marked("é{mark}sig|") is none
  }

  for mark in ")]\"'”’».,;:!?…".chars {
    expect marked("sig{mark}|\té") == "<sig>{mark}\té" and marked("sig{mark}|é") is none
  }
}
