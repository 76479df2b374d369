import ../helpers { version_1_draft }
import ./draft { Draft }

test "an old draft keeps its text, links, options and passages" {
  draft = json.decode_saved<Draft>(version_1_draft)
  var document = copy draft.document
  expect document.text() == "Dear Ann, Ann. Thanks, Bob, for [+Item] [Time] on 1 May."
  expect document.stops() == [1, 7, 9, 11] and document.field_at(11)?.options == ["noon", "dusk"]
  expect document.last_of_passage(1) == 4 and document.last_of_passage(7) == 14
  document.fill(3, "Al")
  expect document.text().starts_with("Dear Al, Al. Thanks, Bob,")
  expect json.decode_saved<Draft>(json.encode(draft)) == draft
}

test "an old draft that has a blank with no field isn't read" {
  expect json.try_decode<Draft>(version_1_draft) is not none
  expect json.try_decode<Draft>(version_1_draft.replace(`{"blank":4}`, `{"blank":5}`)) is none
}

// Version 2 wrote this. " then" was typed into one passage, and the last one's text was erased.
const version_2_draft = `{"document":{"stet_version":2,"pieces":[{"expanded":"Thank you"},`
  + `{"expanded":""},{"typed":" "},{"expanded":"Hi "},{"blank":{"field":0,"passage":0,`
  + `"arrived_filled":false}},{"expanded":", "},{"blank":{"field":1,"passage":0,`
  + `"arrived_filled":false}},{"expanded":". Bye "},{"blank":{"field":0,"passage":0,`
  + `"arrived_filled":false}},{"typed":" then"},{"expanded":"!"},{"expanded":""},{"typed":"\n"},`
  + `{"expanded":"Hi "},{"blank":{"field":2,"passage":2,"arrived_filled":false}},{"expanded":",`
  + ` "},{"blank":{"field":3,"passage":2,"arrived_filled":false}},{"expanded":". Bye "},`
  + `{"blank":{"field":2,"passage":2,"arrived_filled":false}},{"expanded":"!"},{"expanded":""},`
  + `{"typed":" "},{"expanded":"Thank you"},{"expanded":""},{"typed":" \n---\n"},`
  + `{"blank":{"field":4,"passage":4,"arrived_filled":false}},{"blank":{"field":5,"passage":4,`
  + `"arrived_filled":false}},{"blank":{"field":4,"passage":4,"arrived_filled":false}},`
  + `{"expanded":""},{"typed":"Bye."}],"fields":[{"label":"Name","value":"Ann","options":[],`
  + `"is_date":false,"is_own":false},{"label":"Day","value":"now","options":[],"is_date":false,`
  + `"is_own":false},{"label":"Who","value":"Bo","options":[],"is_date":false,"is_own":false},`
  + `{"label":"When","value":"","options":[],"is_date":false,"is_own":false},{"label":"A",`
  + `"value":"","options":[],"is_date":false,"is_own":false},{"label":"B","value":"","options":[],`
  + `"is_date":false,"is_own":false}]},"edited":"2027-03-01T09:00:00.000252Z","is_example":false}`

test "a draft whose wording had no passage gets its passages' ends, even if it was reworded" {
  document = json.decode_saved<Draft>(version_2_draft).document
  (first, second) = ("Thank you Hi Ann, now. Bye Ann then!", "\nHi Bo, . Bye Bo!")
  expect document.text() == "{first}{second} Thank you \n---\nBye."
  expect document.stops()[..4].map(stop => document.end_of_passage(stop))
    == [first, first, first + second, first + second].map(text => text.size)
}

test "it loses the emptied copies of a passage that was erased, and no others" {
  var document = json.decode_saved<Draft>(version_2_draft).document
  expect document.count_to_fill() == 1
  for stop in document.stops_to_fill() { document.fill(stop, "then") }
  expect document.text().ends_with("Hi Bo, then. Bye Bo! Thank you \n---\nBye.")
}
