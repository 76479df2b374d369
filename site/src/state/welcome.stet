// What's in the pad on a first visit.
import storage
import ../learning/examples { example_letters }
import ../pad/document { Document }
import ../pad/draft { Draft }
import ./drafts
import ./shelf

live has_visited = storage.slot("has_visited", false)

pub fn add_examples_once() {
  if @has_visited.value { return }
  @has_visited.set(true)
  if not drafts.all.is_empty() { return }

  documents =
    [half_filled_meeting()] + example_letters.map(text => Document.made_of([:typed(text)], []))
  for age, document in documents {
    drafts.put("example-{age}", Draft {
      document,
      edited: Clock.now() - 1m * age,
      is_example: true,
    })
  }
}

fn half_filled_meeting() -> Document {
  var meeting = shelf.passage_for([:include("mtg")], Clock.now())
  if meeting.stops().first() is some(name) { meeting.fill(name, "Priya") }
  meeting
}
