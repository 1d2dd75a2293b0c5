// Goes through a copy's changes in order, and says where each one stands in the copy's wording.

import ./wording { Change, Span }

// `growth` is how much longer the changes that are `taken` have made the wording than the passage.
pub type Walk { changes: [Change], pub readonly taken: Size = 0, growth: Int = 0 }

// A change, and the span that its reading has in the wording.
pub data Placed { change: read Change, in_wording: Span }

pub fn Walk.new(changes: [Change]) -> Walk { Walk { changes } }

pub Walk is Iterator {
  fn next(edit self) -> Placed? {
    change = try @changes.get(@taken)
    start = @in_wording(change.span.start)
    @growth += change.reading.size - change.span.size()
    @taken += 1
    Placed { change, in_wording: Span { start, end: start + change.reading.size } }
  }
}

// The span that the next change has in the passage.
pub fn Walk.upcoming(self) -> Span? { @changes.get(@taken)?.span }

// Where the wording has a place of the passage that's between the last change and the next.
pub fn Walk.in_wording(self, in_passage: Size) -> Size { in_passage + @growth }
