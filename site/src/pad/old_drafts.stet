// Documents as earlier versions saved them.
import json { Json }
import ./document { Document }
import ./pieces { BlankCopy, Field, Piece }

// Wording didn't say which passage it was from. Instead, an empty piece followed each passage.
pub type DocumentV2 { pieces: List<PieceV2> = [], fields: List<Field> = [] }
  claim @pieces.all(piece => if piece is :blank(blank) { blank.field < @fields.size } else { true })

pub DocumentV2 is Json {
  version = 2
  fn upgrade(take old: DocumentV1) -> DocumentV2 { old.upgraded() }
}

type PieceV2 = typed(Text) | expanded(Text) | blank(BlankCopy)
PieceV2 is Json

pub fn DocumentV2.upgraded(self) -> Document {
  var pieces = List<Piece>()
  for index, piece in @pieces {
    match piece {
      :typed(text) => pieces.push(:typed(text))
      :expanded("") => {}
      :expanded(text) =>
        pieces.push(:expanded(text, passage_between(@pieces[..index], @pieces[index + 1..])))
      :blank(blank) => pieces.push(:blank(blank))
    }
  }

  // Erasing a passage used to leave its emptied copies behind, unless that left the draft empty.
  with_text = Set.of(pieces.filter(it => not it.text(@fields).is_empty()).map(it => it.passage()))
  if not with_text.is_empty() { pieces.retain(it => with_text.has(it.passage())) }
  Document.made_of(pieces, @fields)
}

// Wording goes with the blank that it follows directly, or else the next one, or else the last one,
// but not across a passage's end.
fn passage_between(before: [PieceV2], after: [PieceV2]) -> Int? {
  if before.last() is some(:blank(blank)) { return blank.passage }
  if after.first_where(is_blank_or_end) is some(:blank(blank)) { return blank.passage }
  if before.last_where(is_blank_or_end) is some(:blank(blank)) { blank.passage } else { none }
}

fn is_blank_or_end(piece: PieceV2) -> Bool { piece is :blank(_) | :expanded("") }

// All of a blank's copies were in one passage.
type DocumentV1 { pieces: List<PieceV1> = [], fields: List<FieldV1> = [] }
  claim @pieces.all(piece => if piece is :blank(field) { field < @fields.size } else { true })

pub DocumentV1 is Json

type PieceV1 = typed(Text) | expanded(Text) | blank(field: Size)
PieceV1 is Json

data FieldV1 {
  label: Text,
  value: Text? = none,
  options: List<Text> = [],
  is_date: Bool = false,
  passage: Int = 0,
}

FieldV1 is Json

fn DocumentV1.upgraded(self) -> DocumentV2 {
  pieces = @pieces.map(piece => match piece {
    :typed(text) => PieceV2.typed(text)
    :expanded(text) => :expanded(text)
    :blank(field) => :blank(BlankCopy { field, passage: @fields[field].passage })
  })

  fields = @fields.map(it => Field {
    label: it.label,
    value: it.value,
    options: it.options,
    is_date: it.is_date,
  })

  DocumentV2 { pieces, fields }
}
