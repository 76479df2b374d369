import ./tokens { tokenize }

// Grows from the word "seed", and gives the tokens that are shared, with _ for each gap.
fn shared(texts: [Text]) -> Text {
  all = tokenize(texts)
  spellings = all.map(it => "{texts[it.source][it.span.from..it.span.to]}")
  seed = List.filled_by(all.size, at => at).filter(at => spellings[at] == "seed")
  columns = tidy(all, alignment.grow(all, List.filled(all.size, true), seed))
  var found = List<Text>()
  for index, column in columns {
    if index > 0 and widest_gap(columns[index - 1], column) > 0 { found.push("_") }
    found.push(spellings[column[0]])
  }

  found.join(" ")
}

test "passages are lined up across the parts that vary" {
  expect shared([
    "Dear Al,\nThe seed comes on Monday at 9 in the big van.",
    "Dear Dr. Bo Lee,\nThe seed comes on the 4th at noon in a box.",
  ]) == "Dear _ , The seed comes on _ at _ in _ ."
}

test "sentences that only happen to share a word are left off" {
  expect shared([
    "I rang you today. The seed is on its way. I hope that the rain stops.",
    "I have news. The seed is on its way. I sent the bill.",
  ]) == "The seed is on its way ."
}

test "a blank takes in a month, or a word that keeps it from being empty" {
  expect shared(["The seed is due on March 3 at noon.", "The seed is due on March 9 at noon."])
    == "The seed is due on _ at noon ."
  expect shared(["The seed is for Ann Lee, as agreed.", "The seed is for Ann, as agreed."])
    == "The seed is for _ , as agreed ."
  expect shared(["The seed is late, very sorry to say.", "The seed is late, sorry to say."])
    == "The seed is late , _ to say ."
}

test "a blank doesn't run over a line's end, or stand for a long stretch" {
  expect shared(["The seed is here a\nb and so on", "The seed is here c\nd and so on"])
    == "The seed is here"
  expect shared(["The seed is here 1 2 3 4 5 6 7 8 and so on", "The seed is here x and so on"])
    == "The seed is here"
  expect shared(["The seed is here 1 2 3 4 5 6 7 and so on", "The seed is here x and so on"])
    == "The seed is here _ and so on"
}
