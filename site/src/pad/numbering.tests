import ../helpers { passage_of }
import ../span { Span }

expect next_passage(Document()) == first_passage

table Source | text: Str {
  wording    | "a"
  joining    | `a{N}`
  own        | `{+N}a`
  date       | `{@today}`
}

type Step = put(Source, at: u8) | erase(at: u8, count: u8) | empty(index: u8) | separate(index: u8)
type Steps = List<Step> where it.size <= 12

test "a passage never gets a number that's in use, whatever was joined or erased" (steps: Steps) {
  var draft = Document()
  for step in steps {
    size = draft.text().size
    match step {
      :put(source, at) => {
        taken = draft.pieces.map(piece => piece.passage())
        inserted = draft.insert(Span.at(min(at, size)), passage_of(source.text))
        expect not taken.has(inserted.passage)
        expect draft.pieces.any(it => it.passage() == inserted.passage) == (source != :wording)
      }
      :erase(at, count) =>
        draft.overwrite(Span { from: min(at, size), to: min(Int(at) + count, size) }, "")
      :empty(index) => if draft.field_at(index) is not none { draft.fill(index, "") }
      :separate(index) => if draft.field_at(index) is not none { draft.separate(index) }
    }
  }
}
