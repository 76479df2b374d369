// What shows that looking a copy up by its key finds the ones that it may join.
part of joining

spec fn has_key(
  draft: Document,
  span: Span,
  size: Int,
  lines: [Int],
  index: Int,
  key: Key,
) -> Bool {
  start_after(draft, span, size, index) is some(start) and is_key(draft, index, lines, start, key)
}

spec fn is_offer(draft: Document, span: Span, passage: Document, ours: Int, offer: Int?) -> Bool {
  if offer is some(theirs) { return is_nearest(draft, span, passage, ours, theirs) }
  every theirs in 0..draft.pieces.size { not may_join(draft, span, passage, ours, theirs) }
}

proof fn keys_tell_joins(
  draft: Document,
  span: Span,
  passage: Document,
  text: [u8],
  lines: [Int],
  ours: Int,
  theirs: Int,
  key: Key?,
) {
  spec was = bytes_of(draft.pieces, draft.fields)
  spec added = bytes_of(passage.pieces, passage.fields)

  require span.to <= was.size and 0 <= ours < passage.pieces.size
  require text == was[..span.from] + added + was[span.to..]
  require every at: Int { lines.has(at) == ends_divider(text, at) }

  spec here = span.from + passage.start_of(ours)

  require if key is some(it) {
    is_key(passage, ours, lines, here, it)
  } else {
    not is_joinable(passage, ours)
  }

  claim may_join(draft, span, passage, ours, theirs)
    == (key is some(it) and has_key(draft, span, added.size, lines, theirs, it))

  if start_after(draft, span, added.size, theirs) is some(start) {
    letters.same_letter(text, lines, start, here)
  }
}

spec fn is_joinable(document: Document, index: Int) -> Bool {
  document.field_at(index) is some(field) and not (field.is_date or field.is_own)
}

spec fn is_key(document: Document, index: Int, lines: [Int], start: Int, key: Key) -> Bool {
  is_joinable(document, index)
    and document.field_at(index) is some(field)
    and key.name == unicode.lower_simple(field.label)
    and key.letter == lines.count(at => at < start)
}
