// Says what a new passage has at each place between two words of the old one.

import ./alignment
import ./kept_words { Kept }
import ./walking { Placed, Walk }
import ./wording { Change, Span, Token }

// Words of the old passage, and those that the new one has for them.
pub data Part { source: Span, passage: Span }

// What this has before a part that's inside it.
fn Part.before(self, inner: Part) -> Part {
  Part {
    source: Span { ..@source, end: inner.source.start },
    passage: Span { ..@passage, end: inner.passage.start },
  }
}

// What it has after one.
fn Part.after(self, inner: Part) -> Part {
  Part {
    source: Span { ..@source, start: inner.source.end },
    passage: Span { ..@passage, start: inner.passage.end },
  }
}

// `parts` are where the two passages differ, in order. Where a reading keeps or moves a lost word,
// `respellings` has that reading's words at their old indexes. It's empty if no reading does.
pub type Shift {
  pub readonly source: [Token],
  pub readonly passage: [Token],
  respellings: List<read Token?>,
  parts: List<Part>,
}

// Whether an old word is taken as the old passage writes it, or as the new one does.
pub type Spelling = as_written | respelled

// `changes` are those that made `passage` from `source`, and `kept` are the words of their readings
// that `moves.find` gives.
pub fn Shift.new(source: [Token], passage: [Token], changes: [Change], kept: [Kept]) -> Shift {
  from source, passage, kept

  var shift = Shift { source, passage, respellings: [], parts: [] }
  for Kept { word, places, .. } in kept {
    shift.respellings.grow_to(source.size, none)
    for at in places { shift.respellings[at] = word }
  }

  for Placed { change, in_wording } in Walk(changes) {
    shift.parts.append(shift.split(Part { source: change.span, passage: in_wording }))
  }

  shift
}

// Takes out the words that a change keeps from either end of its quotation, so that `God] God
// Almighty` counts as an addition. A transposition is left whole.
fn Shift.split(self, whole: Part) -> List<Part> {
  var parts = List<Part>(), rest = whole
  for (passage, source) in alignment.shared_runs(@passage, whole.passage, @source, whole.source) {
    run = Part { source, passage }
    (before, after) = (whole.before(run), whole.after(run))
    keeps_first = before.source.size() == 0 and not @moves_word(after.source, before.passage)
    keeps_last = after.source.size() == 0 and not @moves_word(before.source, after.passage)
    if keeps_first or keeps_last {
      parts.push(rest.before(run))
      rest = rest.after(run)
    }
  }

  parts + [rest]
}

// Whether one of these old words is among these new ones.
fn Shift.moves_word(self, source: Span, passage: Span) -> Bool {
  @respelled(source).has_any(Set.of(passage.of(@passage)))
}

pub fn Shift.old_word(self, at: Size, spelling: Spelling) -> read Token {
  if spelling is :respelled and @respellings.get(at) is some(some(word)) {
    word
  } else {
    @source[at]
  }
}

// The words in a span of the old passage, as the new one writes them.
pub fn Shift.respelled(self, span: Span) -> Set<Token> {
  var words = Set<Token>()
  for at in span.start..span.end { words.add(@old_word(at, :respelled)) }
  words
}

// The parts, as changes to the old passage.
pub fn Shift.changes(self) -> List<Change> {
  @parts.map(part => Change { span: part.source, reading: part.passage.of(@passage) })
}

// The parts that end where this span of the old passage starts, or start where it ends.
pub fn Shift.beside(self, span: Span) -> List<Part> {
  start = @parts.partition_point(part => part.source.end < span.start)
  @parts[start..@parts.partition_point(part => part.source.start <= span.end)].filter(
    part => part.source.end == span.start or part.source.start == span.end
  )
}

// What the new passage adds at this place, or has for the words on both sides of it at once.
pub fn Shift.at(self, place: Size) -> Part {
  first = @parts.partition_point(part => part.source.start < place and part.source.end <= place)
  end = @parts.partition_point(part => part.source.start < place or part.source.end <= place)
  if first < end {
    (head, tail) = (@parts[first], @parts[end - 1])
    return Part { source: head.source.join(tail.source), passage: head.passage.join(tail.passage) }
  }

  growth = if @parts.get(first - 1) is some(last) { last.passage.end - last.source.end } else { 0 }
  Part {
    source: Span { start: place, end: place },
    passage: Span { start: place + growth, end: place + growth },
  }
}

// Whether the new passage still has these words of the old one.
pub fn Shift.keeps(self, span: Span) -> Bool {
  @passage.slice(@at(span.start).passage.end, @at(span.end).passage.start) == span.of(@source)
}

// Whether the new passage has its word at this index by an addition or a replacement.
pub fn Shift.brings_in(self, at: Size) -> Bool {
  @parts.get(@parts.partition_point(part => part.passage.end <= at)) is some(part)
    and part.passage.start <= at
}

// Given a mark for each old word, returns one for each new word. In a replacement, a word gets the
// mark of one that's replaced and has the same `spelling`, or else `blank`.
pub fn Shift.carry<Mark: Plain + Equal>(
  self,
  marks: [Mark],
  blank: Mark,
  spelling: Spelling,
) -> List<Mark> {
  var carried = List<Mark>(), done = 0
  for part in @parts {
    var marked = Map<Token, Mark>()
    for at in part.source.start..part.source.end {
      if marks[at] != blank { marked[@old_word(at, spelling)] = marks[at] }
    }

    carried.extend(marks[done..part.source.start])
    carried.append(part.passage.of(@passage).map(word => marked.get(word) else blank))
    done = part.source.end
  }

  carried + marks[done..]
}
