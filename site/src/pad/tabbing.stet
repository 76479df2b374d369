// Where Tab and Shift+Tab go.
part of pad

// Tab goes through a passage's blanks, and then to its end. From elsewhere it goes to the next
// blank that's still to be filled. Returns false if there's nowhere to go.
pub fn Pad.go_forward(edit self) -> Bool {
  current = @active else {
    @enter(
      @document.stops_to_fill().first_where(it => @document.span_of(it).to > @selection.to)
        else return false
    )
    return true
  }

  last = @document.last_of_passage(current)
  match @document.stops().first_where(stop => current < stop <= last) {
    some(next) => @enter(next)
    none => @rest_at(@document.end_of_passage(current))
  }

  true
}

pub fn Pad.go_back(edit self) -> Bool {
  previous = @document.stops().last_where(stop => {
    if @active is some(current) {
      stop < current
    } else {
      @document.span_of(stop).to <= @selection.from
    }
  })

  @enter(previous else return false)
  true
}
