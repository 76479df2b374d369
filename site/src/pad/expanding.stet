// Putting a snippet's passage in, for an abbreviation or because it was picked.
part of pad

// The abbreviation that's ready to expand. It has to have been typed, and not in a blank, where it
// may be someone's name.
pub fn Pad.trigger(self, library: Library) -> Trigger? {
  claim if result is some(found) {
    trigger.find(@document.text(), @selection.to, library) == found
  }

  if @active is not none or not @selection.is_empty() { return none }
  found = try trigger.find(@document.text(), @selection.to, library)
  if @document.pieces_holding(found.span).any(index => @document.pieces[index] is :typed(_)) {
    found
  } else {
    none
  }
}

// Puts a passage in an abbreviation's place. If it has a stop, the space or the new line that set
// it off goes too, since the caret is about to leave that behind. Returns the names of the blanks
// that arrived filled, which the person has to be told.
pub fn Pad.expand(
  edit self,
  abbreviation: Span,
  passage: Document,
  adds_capital: Bool,
) -> List<Text> {
  spec before = old @document
  spec caret = old @selection.to
  claim if abbreviation.to <= caret and before.text().slice(abbreviation.to, caret) is some(key) {
    is_put(before, abbreviation, passage, adds_capital, @document)
      or (key.is_blank()
        and @active is not none
        and is_put(before, Span { ..abbreviation, to: caret }, passage, adds_capital, @document))
  }

  claim @document.are_arrivals_named(before.fields.size, result)

  // Whether it has a stop depends on what it joins, so it's tried without the key first.
  if not passage.stops().is_empty()
      and @document.text()[abbreviation.to..@selection.to].is_blank() {
    var keyless = copy self
    filled = keyless.put(Span { ..abbreviation, to: @selection.to }, passage, adds_capital)
    if keyless.active is not none {
      self = keyless
      return filled
    }
  }

  @put(abbreviation, passage, adds_capital)
}

// Puts a passage at the caret, apart from the word before it. If that's in a blank, it goes after
// the blank's own passage. Returns what it unlinked, as `apply` does, and what arrived filled.
pub fn Pad.insert(edit self, passage: Document) -> (List<Text>, List<Text>) {
  claim if old @active is none { (old @document).are_cuts_named(old @selection, result.0) }
  claim if old @selection.to <= (old @document).text().size {
    keeps_text((old @document).fields, @document.fields)
      and @document.are_arrivals_named((old @document).fields.size, result.1)
  }

  if @active is some(index) { @rest_at(@document.end_of_passage(index)) }

  @selection = @document.with_whole_labels(@selection)
  unlinked = @document.unlinked_by(@selection)
  if @document.text().get(@selection.from - 1) is some(before) and not before.is_space() {
    gap = if passage.text().has('\n') { "\n\n" } else { " " }
    _ = @overwrite(Change { span: @selection, typed: gap })
  }

  prove if old @selection.to <= (old @document).text().size {
    @document.fields == old @document.fields
  }

  (unlinked, @put(@selection, passage, adds_capital: false))
}

fn Pad.put(edit self, span: Span, passage: Document, adds_capital: Bool) -> List<Text> {
  claim keeps_text((old @document).fields, @document.fields)
  claim @document.are_arrivals_named((old @document).fields.size, result)
  claim if span.to <= (old @document).text().size {
    is_put(old @document, span, passage, adds_capital, @document)
  }

  after_caret = @document.text().size - @selection.to
  inserted = @document.insert(span, passage)

  // Which letter comes first depends on what the passage has joined.
  if adds_capital {
    end = @document.text().size - after_caret - (@selection.to - span.to)
    capitalize(edit @document, Span { ..span, to: end }, inserted.first_new_field)
  }

  stops = @document.stops()
  match stops.first_where(stop => @document.pieces[stop].passage() == inserted.passage) {
    some(first) => @enter(first)
    none => @rest_at(@document.text().size - after_caret)
  }

  @document.filled_on_arrival(inserted.passage)
}

// With a capital, the draft is as it would have been without, but for the passage's first letter.
pub spec fn is_put(
  before: Document,
  span: Span,
  passage: Document,
  adds_capital: Bool,
  after: Document,
) -> Bool {
  if not adds_capital { return is_inserted(before, span, passage, after) }
  any plain: Document {
    end = span.to
      + bytes_of(plain.pieces, plain.fields).size
      - bytes_of(before.pieces, before.fields).size
    is_inserted(before, span, passage, plain)
      and is_capitalized(plain, span.from, end, before.fields.size, after)
  }
}
