import ../helpers { old_draft }
import ./draft { Draft }

test "an old draft keeps its text, links, options and passages" {
  draft = json.decode_saved<Draft>(old_draft)
  var document = copy draft.document
  expect document.text() == "Dear Ann, Ann. Thanks, Bob, for [+Item] [Time] on 1 May."
  expect document.stops() == [1, 8, 10, 12] and document.field_at(12)?.options == ["noon", "dusk"]
  expect document.last_of_passage(1) == 4 and document.last_of_passage(8) == 15
  document.fill(3, "Al")
  expect document.text().starts_with("Dear Al, Al. Thanks, Bob,")
  expect json.decode_saved<Draft>(json.encode(draft)) == draft
}

test "an old draft that has a blank with no field isn't read" {
  expect json.try_decode<Draft>(old_draft) is not none
  expect json.try_decode<Draft>(old_draft.replace(`{"blank":4}`, `{"blank":5}`)) is none
}
