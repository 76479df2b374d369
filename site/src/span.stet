// A stretch of a text, in bytes. As a selection, an empty one is a caret.
pub data Span { from: Size, to: Size } where from <= to

pub fn Span.at(offset: Size) -> Span { Span { from: offset, to: offset } }

pub fn Span.is_empty(self) -> Bool { @from == @to }

pub fn Span.holds(self, other: Span) -> Bool { @from <= other.from and other.to <= @to }

// Two that only touch don't overlap.
pub fn Span.overlaps(self, other: Span) -> Bool { @from < other.to and other.from < @to }
