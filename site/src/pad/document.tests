import ../helpers { copy_of }

// It reads "Hi [Name], [Day]. Bye [Name]".
fn note() -> Document {
  Document {
    pieces: [
      :expanded("Hi ", 0), copy_of(0), :expanded(", ", 0), copy_of(1), :expanded(". Bye ", 0),
      copy_of(0),
    ],
    fields: [Field { label: "Name" }, Field { label: "Day" }],
  }
}

test "a name that's typed once appears everywhere" {
  var document = note()
  expect document.stops() == [1, 3] and document.link_count(1) == 2
  document.fill(5, "Zoë")
  expect document.text() == "Hi Zoë, [Day]. Bye Zoë"
  expect document.stops_to_fill() == [3]
}

test "a blank is unfilled until it has had text, and an emptied one is still to fill" {
  var document = note()
  expect document.state_at(0) is none and document.state_at(1) == :unfilled
  document.fill(1, "Al")
  expect document.state_at(1) == :filled and document.stops_to_fill() == [3]
  document.fill(1, "")
  expect document.state_at(1) == :emptied and document.stops_to_fill() == [1, 3]
}

test "cutting into one copy unlinks it, and leaves the other alone" {
  var document = note()
  document.fill(1, "Anna")
  document.overwrite(Span { from: 1, to: 5 }, "en")
  expect document.text() == "Henna, [Day]. Bye Anna"
  document.fill(document.stops()[1], "Bo")
  expect document.text() == "Henna, [Day]. Bye Bo"
}

test "an empty blank outlasts an edit beside it, but not one around it" {
  var document = note()
  document.fill(3, "")
  document.overwrite(Span { from: 10, to: 11 }, "")
  document.overwrite(Span.at(10), "!")
  document.fill(3, "x")
  expect document.text() == "Hi [Name],x!. Bye [Name]"
  document.fill(3, "")
  document.overwrite(Span { from: 9, to: 11 }, "")
  expect document.stops() == [1]
}

test "two passages from one snippet are linked, and each has its stops" {
  var document = note()
  _ = document.insert(Span.at(0), note())
  document.fill(1, "Al")
  expect document.text() == "Hi Al, [Day]. Bye AlHi Al, [Day]. Bye Al"
  expect document.stops() == [1, 3, 7, 9] and document.count_to_fill() == 1
}

test "typing makes one piece" {
  var document = Document {}
  for at in 0..3 { document.overwrite(Span.at(at), "a") }
  expect document.pieces == [:typed("aaa")]
}

test "an edit that only touches a blank's edge leaves it linked" {
  var document = note()
  document.overwrite(Span { from: 9, to: 11 }, " on ")
  document.overwrite(Span { from: 0, to: 3 }, "")
  document.fill(0, "Al")
  document.fill(2, "Monday")
  expect document.text() == "Al on Monday. Bye Al"
}

test "erasing all the text leaves no empty blank behind" {
  var document = note()
  document.fill(1, "")
  document.overwrite(Span { from: 0, to: document.text().size }, "")
  expect document == (Document {})
}

test "a saved document is read back, unless it has a blank with no field" {
  saved = json.encode(note())
  expect json.try_decode<Document>(saved) == note()
  expect json.try_decode<Document>(saved.replace("1", "0")) is not none
  expect json.try_decode<Document>(saved.replace("1", "2")) is none
}
