// A copy's wording, and how it follows from a passage and the copy's changes to it.

import ./words

// Why part of a copy can't be read.
pub type Loss = damaged | missing

// A gap stands for an unknown number of words, so it's neither a word nor the lack of one.
pub type Token = word(Text) | gap(Loss)

// The words of a passage from `start` up to `end`. An empty span is a place between two words.
pub data Span { start: Size, end: Size } where start <= end

// A copy has `reading` in place of a span. An omission has an empty reading, an addition has an
// empty span, and a lost stretch has a gap for its reading.
pub data Change { span: Span, reading: List<Token> }

// What's compared to tell whether a lost word is kept or moved, though it's written differently.
pub fn Token.bare(self) -> Token {
  if self is :word(text) { :word(words.bare(text)) } else { self }
}

pub fn Span.size(self) -> Size { @end - @start }

pub fn Span.of(self, tokens: [Token]) -> [Token] { tokens[@start..@end] }

// The shortest span that covers both.
pub fn Span.join(self, other: Span) -> Span {
  Span { start: min(@start, other.start), end: max(@end, other.end) }
}

// The part of this span that's inside `bounds`.
pub fn Span.within(self, bounds: Span) -> Span {
  Span { start: @start.clamp(bounds.start, bounds.end), end: @end.clamp(bounds.start, bounds.end) }
}

// Whether the two have a word in common, or one is a place in or at the edge of the other.
pub fn Span.meets(self, other: Span) -> Bool {
  if @size() == 0 or other.size() == 0 { return @start <= other.end and other.start <= @end }
  @start < other.end and other.start < @end
}

// Whether this is the place at the other's start or end.
pub fn Span.is_end_of(self, other: Span) -> Bool {
  @size() == 0 and (@start == other.start or @start == other.end)
}

// Whether the passage has words for this change, and the copy has nothing but gaps.
pub fn Change.is_supplied(self) -> Bool {
  @span.size() > 0 and has_gap(@reading) and not has_word(@reading)
}

pub fn has_gap(tokens: [Token]) -> Bool { tokens.any(token => token is :gap(_)) }

pub fn has_word(tokens: [Token]) -> Bool { tokens.any(token => token is :word(_)) }

// The changes that are in a span or right beside it. They have to be in order.
pub fn touching(changes: [Change], span: Span) -> [Change] {
  claim if is_in_order(changes) {
    result == changes.filter(change => touches(change.span, span))
  }

  start = changes.partition_point(change => change.span.end < span.start)
  changes[start..changes.partition_point(change => change.span.start <= span.end)]
}

// Whether a reading has gaps, and nothing else.
pub spec fn is_illegible(reading: [Token]) -> Bool {
  reading.size > 0 and every token in reading { token is :gap(_) }
}

pub spec fn touches(a: Span, b: Span) -> Bool { a.start <= b.end and b.start <= a.end }

// Whether each change ends before the next one starts, or just where it does.
pub spec fn is_in_order(changes: [Change]) -> Bool {
  every j in 0..changes.size, i in 0..j { changes[i].span.end <= changes[j].span.start }
}

// What a copy reads for the passage's first `end` words, given its changes to those.
pub spec fn wording_to(passage: [Token], changes: [Change], end: Int) -> [Token] {
  last = changes.last() else return stretch(passage, 0, end)
  wording_to(passage, changes[..changes.size - 1], last.span.start)
    + last.reading
    + stretch(passage, last.span.end, end)
}

pub spec fn stretch(tokens: [Token], start: Int, end: Int) -> [Token] {
  if 0 <= start <= end <= tokens.size { tokens[start..end] } else { [] }
}

// Returns a copy's wording. Its changes have to be in order, and must not overlap.
pub fn apply(passage: [Token], changes: [Change]) -> List<Token> {
  claim result == wording_to(passage, changes, passage.size)
  claim if has_gap(result) {
    has_gap(passage) or changes.any(change => has_gap(change.reading))
  }

  claim if changes.any(change => has_gap(change.reading)) { has_gap(result) }
  claim is_in_order(changes) and every change in changes { change.span.end <= passage.size }

  var tokens = List<Token>(), done: Size = 0
  for at, change in changes {
    invariant done == if at == 0 { 0 } else { changes[at - 1].span.end }
    invariant tokens == wording_to(passage, changes[..at], done)
    invariant every each in changes[..at], token in each.reading { tokens.has(token) }

    tokens.extend(passage[done..change.span.start])
    tokens.extend(change.reading)
    done = change.span.end
  }

  tokens.extend(passage[done..])
  tokens
}
