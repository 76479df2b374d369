// Where a passage ends.
part of document

// The last of the wording and blanks that are left of a blank's passage.
pub fn Document.last_of_passage(self, blank: Int) -> Int {
  require 0 <= blank < @pieces.size
  claim blank <= result < @pieces.size and @pieces[result].passage() == @pieces[blank].passage()
  claim every later in @pieces[result + 1..] { later.passage() != @pieces[blank].passage() }

  passage = @pieces[blank].passage()
  @pieces.find_last_where(piece => piece.passage() == passage) else panic("the blank is in it")
}

// Where a blank's passage ends. That's never within a word, or within a blank that the word runs
// into.
pub fn Document.end_of_passage(self, blank: Int) -> Size {
  require 0 <= blank < @pieces.size
  claim result >= @start_of(@last_of_passage(blank) + 1)
  claim every index: Int { not @is_across(index, result) }

  text = @text()
  var end = word_end(text, @span_of(@last_of_passage(blank)).to)
  while @blank_across(end) is some(index) { end = word_end(text, @span_of(index).to) }
  end
}
