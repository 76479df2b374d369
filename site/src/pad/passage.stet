// Turns a snippet into a passage that's ready to fill in.
import unicode
import ../snippets/dates { DateRule }
import ../snippets/library { Library }
import ../snippets/template { Part }
import ./document { Document }
import ./numbering { first_passage }
import ./pieces { BlankCopy, Field, Piece }

// Blanks with one label are linked, even if they come from different included snippets. So are
// dates that have the same rule.
pub fn expand(parts: [Part], library: Library, show_date: fn(DateRule) -> Text) -> Document {
  claim if library.written_out(parts) returns written { is_passage_of(result, written) }

  link(library.written_out(parts), show_date)
}

// There's a piece for each part, and two blanks are linked just when they have the same name.
pub spec fn is_passage_of(passage: Document, parts: [Part]) -> Bool {
  passage.pieces.size == parts.size
    and (every i, part in parts { stands_for(passage.pieces[i], passage.fields, part) })
    // A blank is the passage's own just when any of its copies is marked.
    and (every i, part in parts {
      if part is :blank(blank) {
        passage.field_at(i)?.is_own == is_marked(parts, blank.link_key())
      }
    })
    and every i, first in parts {
      every j, second in parts {
        if first is :blank(a) and second is :blank(b) {
          passage.pieces[i].is_linked_to(passage.pieces[j])
            == (unicode.lower_simple(a.name()) == unicode.lower_simple(b.name()))
        }
      }
    }
}

spec fn is_marked(parts: [Part], name: Text) -> Bool {
  any part in parts {
    part is :blank(blank) and blank.link_key() == name and blank.is_own()
  }
}

spec fn stands_for(piece: Piece, fields: [Field], part: Part) -> Bool {
  match part {
    :wording(text) => piece == :expanded(text, 0)
    :blank(_) => piece.field() is some(at) and at < fields.size and not fields[at].is_date
    :date(_) => piece.field() is some(at) and at < fields.size and fields[at].is_date
    :include(_) => piece is :expanded(_, _)
  }
}

// What the parts that share a field have in common.
type Link = blank(Text) | date(Text)

fn link(parts: [Part], show_date: fn(DateRule) -> Text) -> Document {
  claim is_passage_of(result, parts)

  var pieces = List<Piece>(), fields = Map<Link, Field>()
  for done, part in parts {
    invariant pieces.size == done
    invariant every key, field in fields { field.is_date == (key is :date(_)) }
    invariant every key, field in fields {
      if key is :blank(name) { field.is_own == is_marked(parts[..done], name) }
    }

    invariant every i in 0..done { stands_for(pieces[i], fields.values(), parts[i]) }
    invariant every i in 0..done {
      if parts[i] is :blank(blank) {
        pieces[i].field() is some(at) and fields.keys()[at] == :blank(blank.link_key())
      }
    }

    match part {
      :wording(text) => pieces.push(:expanded(text, first_passage))
      :blank(blank) => {
        at = fields.position_or_insert(:blank(blank.link_key()), Field { label: blank.name() })
        if blank.is_own() { fields.value_at(at).is_own = true }
        for option in blank.options { fields.value_at(at).options.push_unique(option) }
        pieces.push(:blank(BlankCopy { field: at, passage: first_passage }))
      }
      :date(rule) => {
        date = Field { label: "Date", value: show_date(rule), is_date: true }
        at = fields.position_or_insert(:date(rule.source()), date)
        pieces.push(:blank(BlankCopy { field: at, passage: first_passage }))
      }
      // Only a snippet that doesn't exist is left, and the library refuses to save one of those.
      :include(_) => pieces.push(:expanded(part.source(), first_passage))
    }
  }

  Document.made_of(pieces, fields.values().map(with_default))
}

fn with_default(field: Field) -> Field {
  if field.options is [only] { Field { ..field, value: only, options: [] } } else { field }
}
