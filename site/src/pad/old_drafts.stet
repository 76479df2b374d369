// A document as it was saved while all of a blank's copies were in one passage.
import json { Json }
import ./document { Document }
import ./pieces { BlankCopy, Field, Piece }

pub type DocumentV1 { pieces: List<PieceV1> = [], fields: List<FieldV1> = [] }
  claim @pieces.all(piece => if piece is :blank(field) { field < @fields.size } else { true })

pub DocumentV1 is Json

type PieceV1 = typed(Text) | expanded(Text) | blank(field: Size)
PieceV1 is Json

data FieldV1 {
  label: Text,
  value: Text? = none,
  options: List<Text> = [],
  is_date: Bool = false,
  passage: Int = 0,
}

FieldV1 is Json

pub fn DocumentV1.upgraded(self) -> Document {
  pieces = @pieces.map(piece => match piece {
    :typed(text) => Piece.typed(text)
    :expanded(text) => :expanded(text)
    :blank(field) => :blank(BlankCopy { field, passage: @fields[field].passage })
  })

  fields = @fields.map(it => Field {
    label: it.label,
    value: it.value,
    options: it.options,
    is_date: it.is_date,
  })

  Document.made_of(pieces, fields)
}
