import ../helpers { library_of }

// Takes a text with | at the caret, and puts < and > around what would expand.
fn marked(typed: Str) -> Text? {
  text = typed.replace("|", "")
  found = try find(text, typed.cut('|').0.size, library_of([("sig", "x"), (";ty", "y")]))
  Span { from, to } = found.span
  "{text[..from]}<{found.snippet.abbreviation}>{text[to..]}"
}

test "an abbreviation that stands alone is found" {
  expect marked("sig|") == "<sig>"
  expect marked("café 🙂 sig| and more") == "café 🙂 <sig> and more"
  expect marked("Bye\nsig|\nPS") == "Bye\n<sig>\nPS"
  expect marked("(“sig|”)") == "(“<sig>”)"
  expect marked("so ;ty!|") == "so <;ty>!"
}

test "an abbreviation inside a longer word isn't" {
  typed = each(
    "design|",
    "desig|",
    "sig|nal",
    "de|sig",
    "si|g",
    "|sig",
    "ésig|",
    "sig|\u{301}",
    "2sig|",
    "e-sig|",
    "my_sig|",
    "l'sig|",
    "sig|'s",
    "sig's|",
    "sig|.png",
    "a.sig|",
    "me@sig|",
    "a;ty|",
    "f(sig)|",
    "名sig|",
  )
  expect marked(typed) is none
}

test "nor is one that's been passed, or spelled another way" {
  expect marked(each("|", "sig |", "SIG|", "ty|", "...|")) is none
}

test "any bracket, quote or stop may be around it, but none of them splits a word" {
  for mark in "([\"'“‘«".chars {
    expect marked("é\u{a0}{mark}sig|") == "é\u{a0}{mark}<sig>" and marked("é{mark}sig|") is none
  }

  for mark in ")]\"'”’».,;:!?…".chars {
    expect marked("sig{mark}|\té") == "<sig>{mark}\té" and marked("sig{mark}|é") is none
  }
}

// The abbreviation that a word sets off, and whether that adds a capital.
fn set_off_by(word: Str, names: [Str]) -> (Text, Bool)? {
  found = try find(word, word.size, library_of(names.map(name => (name, "x"))))
  ("{found.snippet.abbreviation}", found.adds_capital)
}

test "a first small letter may be typed as a capital, with the rest unchanged" {
  (word, name) = each(
    ("Pls", "pls"),
    ("Éta", "éta"),
    ("E\u{301}ta", "e\u{301}ta"),
    ("Да", "да"),
    ("Ⱥb", "ⱥb"),
    ("A1", "a1"),
    ("IOS", "iOS"),
  )
  expect set_off_by(word, [name]) == (name, true)
}

test "so may every small letter that has a one-letter capital" {
  for code in 0..0x20000 {
    letter = Char.of(u32(code)) else continue
    if not unicode.is_letter(letter) or not unicode.is_lower(letter) { continue }
    capital = unicode.title_char(letter)
    if capital == letter { continue }
    expect set_off_by("{capital}x", ["{letter}x"]) == ("{letter}x", true)
  }
}

test "no other mix of cases is found, and nor is one letter" {
  (word, name) = each(
    ("PLS", "pls"),
    ("pLs", "pls"),
    ("PLs", "pls"),
    ("Ios", "iOS"),
    ("hq", "Hq"),
    ("HQ", "Hq"),
    ("Eta", "éta"),
    (";Ty", ";ty"),
    ("2Nd", "2nd"),
    ("SSa", "ßa"),
    ("I", "i"),
    ("É", "é"),
    ("E\u{301}", "e\u{301}"),
  )
  expect set_off_by(word, [name]) is none
}

test "the very abbreviation that's typed wins, and then the usual small letter" {
  names = each(["us", "Us", "\u{b5}s", "\u{3bc}s"], ["\u{3bc}s", "\u{b5}s", "Us", "us"])
  expect set_off_by("Us", names) == ("Us", false)
  expect set_off_by("us", names) == ("us", false)
  expect set_off_by("\u{39c}s", names) == ("\u{3bc}s", true)
}

test "one with a capital has to stand alone too" {
  expect marked("so (“Sig”).|") == "so (“<sig>”)."
  expect marked(each("deSig|", "Sig|nal", "e-Sig|", "Sig|.png", "Sig's|")) is none
}
