import ./draft { Draft }

// The last release wrote this, from two snippets that each had a Name.
pub const old_draft = `{"document":{"pieces":[{"expanded":"Dear "},{"blank":0},{"expanded":", "},`
  + `{"blank":0},{"expanded":"."},{"expanded":""},{"typed":" "},{"expanded":"Thanks, "},`
  + `{"blank":1},{"expanded":", for "},{"blank":2},{"expanded":" "},{"blank":3},`
  + `{"expanded":" on "},{"blank":4},{"expanded":"."},{"expanded":""}],"fields":[`
  + `{"label":"Name","value":"Ann","options":[],"is_date":false,"passage":0},`
  + `{"label":"Name","value":"Bob","options":[],"is_date":false,"passage":1},`
  + `{"label":"+Item","options":[],"is_date":false,"passage":1},`
  + `{"label":"Time","options":["noon","dusk"],"is_date":false,"passage":1},`
  + `{"label":"Date","value":"1 May","options":[],"is_date":true,"passage":1}]},`
  + `"edited":"2027-03-01T09:00:00.000252Z","is_example":false}`

test "an old draft keeps its text, links, options and passages" {
  draft = json.decode_saved<Draft>(old_draft)
  var document = copy draft.document
  expect document.text() == "Dear Ann, Ann. Thanks, Bob, for [+Item] [Time] on 1 May."
  expect document.stops() == [1, 8, 10, 12] and document.field_at(12)?.options == ["noon", "dusk"]
  expect document.last_of_passage(1) == 4 and document.last_of_passage(8) == 15
  document.fill(3, "Al")
  expect document.text().starts_with("Dear Al, Al. Thanks, Bob,")
  expect json.decode_saved<Draft>(json.encode(draft)) == draft
}

test "an old draft that has a blank with no field isn't read" {
  expect json.try_decode<Draft>(old_draft) is not none
  expect json.try_decode<Draft>(old_draft.replace(`{"blank":4}`, `{"blank":5}`)) is none
}
