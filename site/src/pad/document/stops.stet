// Which blanks Tab stops at, and which are still to fill.
part of document

// Tab stops at a blank's first copy in each passage, unless there's nothing to fill in.
pub fn Document.stops(self) -> List<Int> {
  claim result == range_list(0, @pieces.size).filter(index => @is_stop(index))

  var stops = List<Int>(), seen = Set<(Size, Int)>()
  for index, piece in @pieces {
    invariant stops == range_list(0, index).filter(done => @is_stop(done))
    invariant every pair: (Size, Int) {
      seen.has(pair) == @pieces[..index].any(it => it.field() == pair.0 and it.passage() == pair.1)
    }

    if piece is :blank(blank)
        and seen.add((blank.field, blank.passage))
        and not @fields[blank.field].is_date
        and not (blank.arrived_filled and @fields[blank.field].state() == :filled) {
      stops.push(index)
    }
  }

  stops
}

pub spec fn Document.is_stop(self, index: Int) -> Bool {
  0 <= index < @pieces.size
    and @pieces[index] is :blank(blank)
    and not @fields[blank.field].is_date
    and (not blank.arrived_filled or (@fields[blank.field].value else "") == "")
    and not @pieces[..index].any(it => it.field() == blank.field and it.passage() == blank.passage)
}

// The stops that are unfilled or emptied.
pub fn Document.stops_to_fill(self) -> List<Int> {
  @stops().filter(index => @state_at(index) != :filled)
}

// A blank counts once, however many passages it's in.
pub fn Document.count_to_fill(self) -> Int {
  Set.of(@stops_to_fill().map(index => @pieces[index].field())).size
}

// Whether there's any blank but a date, even if Tab has no stop for it.
pub fn Document.has_blanks(self) -> Bool {
  @pieces.any(piece => piece.field() is some(number) and not @fields[number].is_date)
}
