// Which of a draft's blanks a passage's blanks join, as it takes the place of a span.
import unicode
import ../span { Span }
import ./document { Document }
import ./letters { dividers, letter_at }

// A copy that can be shared, with the letter that it's in once the passage is there.
data Candidate { field: Size, name: Text, letter: Int }

// For each of the passage's fields, the draft's field that it joins.
pub fn partners(draft: Document, span: Span, passage: Document) -> List<Size?> {
  (text, added) = (draft.text(), passage.text())
  lines = dividers(text[..span.from] + added + text[span.to..])
  var before = List<Candidate>(), after = List<Candidate>()
  for index, place in draft.spans() {
    if place.to <= span.from {
      before.push(candidate(draft, index, lines, place.from) else continue)
    } else if place.from >= span.to {
      moved = span.from + added.size + place.from - span.to
      after.push(candidate(draft, index, lines, moved) else continue)
    }
  }

  var found = List<Size?>.filled(passage.fields.size, none)
  for index, place in passage.spans() {
    ours = candidate(passage, index, lines, span.from + place.from) else continue
    if found[ours.field] is not none { continue }
    nearest = before.last_where(it => it.suits(ours)) else after.first_where(it => it.suits(ours))
    found[ours.field] = nearest?.field
  }

  found
}

fn candidate(document: Document, index: Int, lines: [Int], offset: Int) -> Candidate? {
  number = try document.pieces[index].field()
  field = document.fields[number]
  if field.is_date or field.is_own { return none }
  Candidate {
    field: number,
    name: unicode.lower_simple(field.label),
    letter: letter_at(lines, offset),
  }
}

fn Candidate.suits(self, other: Candidate) -> Bool {
  @letter == other.letter and @name == other.name
}
