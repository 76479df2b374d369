import ./tokens { tokenize }

fn passages(texts: [Text]) -> List<List<Text>> {
  all = tokenize(texts)
  find(all)
    .map(repeat => List.filled_by(repeat.columns[0].size, row => repeat.passage(row, all, texts)))
}

const eight = "Please sign the form and send it back."
const nine = "Our office is closed on every public holiday, sadly."

expect passages([]) == []
expect passages([eight, nine]) == []

test "eight words are enough, and seven aren't" {
  expect passages(["Hi. {eight}", "{eight} Bye."]) == [[eight, eight]]
  seven = "Sign the form and send it back."
  expect passages([seven, seven, seven]) == []
}

test "a phrase that's repeated in one draft counts too" {
  expect passages(["{eight}\n{eight}\n{eight}\n{eight}"]) == [[eight, eight, eight, eight]]
}

test "a draft that shares only a few words doesn't spoil the phrase" {
  expect passages([eight, "Please sign the form below if you agree with all of these terms", eight])
    == [[eight, eight]]
}

test "the phrase that saves most comes first, and the rest of a longer one is still found" {
  both = "{nine}\n{eight}"
  expect passages([both, both, eight, eight]) == [[eight, eight, eight, eight], [nine, nine]]
}

test "a phrase is found even if each part of it is also in some other draft" {
  offer = "Please let me know if you have any questions."
  expect passages([
    offer,
    offer,
    offer,
    offer,
    "Please let me know if you can come on Friday or at some other time next week",
    "Ring the front desk on weekdays before five in the afternoon if you have any questions.",
    "I don't know if you have seen the latest figures from the northern office yet",
  ]) == [[offer, offer, offer, offer]]
}

type Position = Int where 0 <= it <= 7

test "eight words that are repeated are found, whatever scraps of them are elsewhere" (
  scraps: List<(Position, Position)>,
) {
  words = eight.trim_suffix(".").words().list()
  phrase = words.join(" ")
  others = scraps.map(((from, size)) => words[from..].first_items(size).join(" "))
  expect passages([phrase] + others + [phrase]) == [[phrase, phrase]]
}
