// A draft's text, with its linked blanks. What can be done to it, and asked of it, is in document/.
import json { Json }
import ../span { Span }
import ../words { word_end }
import ./emptied { CopyFilter, is_all_within, passages_within, spared }
import ./joining
import ./links { is_arrival }
import ./numbering { next_passage }
import ./old_drafts { DocumentV2 }
import ./pieces {
  BlankCopy, BlankState, Field, Piece, bytes_of, have_fields, keeps_text, one_piece_changes,
  owners_of, splice, text_of,
}
import ./places { Place, edited, places_of }

part document/arrivals, document/cuts, document/edits, document/ends, document/offsets
part document/separation, document/stops

pub type Document { pub readonly pieces: List<Piece> = [], pub readonly fields: List<Field> = [] }
  // A blank without a field would be linked to the next field that's added.
  claim have_fields(@pieces, @fields)

pub Document is Json {
  version = 3
  fn upgrade(take old: DocumentV2) -> Document { old.upgraded() }
}

pub fn Document.new() -> Document { Document {} }

pub fn Document.made_of(take pieces: List<Piece>, take fields: List<Field>) -> Document {
  require have_fields(pieces, fields)

  Document { pieces, fields }
}

pub fn Document.text(self) -> Text { text_of(@pieces, @fields) }

pub spec fn Document.places(self) -> [Place] { places_of(@pieces, @fields, 0) }

pub spec fn Document.owners(self) -> [Int?] { owners_of(@pieces, @fields) }

// Linked blanks always hold identical text, in the very text that's shown and copied.
pub proof fn linked_blanks_match(document: Document, first: Int, second: Int, field: Size) {
  require 0 <= first < document.pieces.size and document.pieces[first].field() == field
  require 0 <= second < document.pieces.size and document.pieces[second].field() == field
  claim if document.text() returns text
      and document.span_of(first) returns a
      and document.span_of(second) returns b {
    text.bytes[a.from..a.to] == text.bytes[b.from..b.to]
      and text.bytes[a.from..a.to] == document.pieces[first].text(document.fields).bytes
  }
}

// The field that a piece shows, if it's a blank.
pub fn Document.field_at(self, index: Int) -> read Field? {
  piece = try @pieces.get(index)
  @fields.get(try piece.field())
}

pub fn Document.state_at(self, index: Int) -> BlankState? { @pieces.get(index)?.state(@fields) }

// How many places show this blank, counting itself.
pub fn Document.link_count(self, index: Int) -> Int {
  @pieces.count(piece => piece.is_linked_to(@pieces[index]))
}
