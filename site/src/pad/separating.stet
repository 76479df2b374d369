// Separate, which gives one passage's copies a blank of their own.
part of pad

pub fn Pad.can_separate(self) -> Bool {
  @active is some(index) and @document.is_in_other_passages(index)
}

// Unlinks the active blank from the other passages, and selects it. Returns false if it's in none.
pub fn Pad.separate(edit self) -> Bool {
  claim result == (old self).can_separate()
  claim result or identical(self, old self)
  claim if result and old @active is some(index) {
    is_separated(old @document, index, @document)
      and @active == index
      and @selection == @document.span_of(index)
  }

  index = @active else return false
  if not @document.is_in_other_passages(index) { return false }
  @document.separate(index)
  @enter(index)
  true
}
