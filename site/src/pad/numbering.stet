// How passages are numbered, so that no two in a draft get one number.
//
// A draft saves no counter, so its count of fields serves as one. That works for three reasons:
// - A passage adds all of its fields to the draft, even those of blanks that join the letter's, and
//   so uses up its number.
// - A field is kept even when no copy shows it, until the draft has no text at all. Dropping unused
//   ones would bring the count back down to a number that's taken.
// - A passage that has no field uses up no number, so its wording is given none. It needs none,
//   since only a blank asks where its passage ends.
import ./document { Document }

// A passage that's in no draft yet is numbered as an empty draft's first, so it's a draft as it is.
pub const first_passage = 0

// The number for the next passage that's put into a draft.
pub fn next_passage(draft: Document) -> Int { draft.fields.size }

// The number that a passage's wording gets in a draft.
pub fn wording_number(draft: Document, passage: Document) -> Int? {
  if passage.fields.is_empty() { none } else { next_passage(draft) }
}
