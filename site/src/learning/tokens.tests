expect words_in("We’ll pay $1,200.50 (A-17), Zoë--soon. 🙂")
  == ["we’ll", "pay", "$1,200.50", "a-17", "zoë", "soon"]

expect tokenize(["", " \n"]) == []

test "a sentence ends at a stop, or with its line" {
  found = tokenize(["Hi Al,\nGo. Go on", "Go"])
  expect found.map(it => it.ends_sentence) == [false, false, true, false, true, false, true, true]
  expect found.map(it => it.starts_line) == [true, false, false, true, false, false, false, true]
  expect found.count(it => it.spelling == found[3].spelling) == 3
}
