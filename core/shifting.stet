// Says what a new passage has at each place between two words of the old one.

import ./alignment { Cut, Run }
import ./wording { Change, Span, Token }

// Words of the old passage, and those that the new one has for them.
pub data Part { source: Span, passage: Span }

// `parts` are where the two passages differ, in order. `respelled` is the source, but where a
// reading keeps or moves a lost word, it has that reading's words as the new passage writes them.
pub type Shift {
  pub readonly source: [Token],
  pub readonly respelled: List<Token>,
  pub readonly passage: [Token],
  parts: List<Part>,
}

// `changes` are those that made `passage` from `source`.
pub fn Shift.new(
  source: [Token],
  take respelled: List<Token>,
  passage: [Token],
  changes: [Change],
) -> Shift {
  from source, passage

  var parts = List<Part>(), growth = 0
  for change in changes {
    start = Cut { in_passage: change.span.start + growth, in_wording: change.span.start }
    growth += change.reading.size - change.span.size()
    end = Cut { in_passage: change.span.end + growth, in_wording: change.span.end }
    parts.append(split(source, respelled, passage, start, end))
  }

  Shift { source, respelled, passage, parts }
}

// Takes out the words that a change keeps from either end of its quotation, so that `God] God
// Almighty` counts as an addition. A transposition is left whole.
fn split(source: [Token], respelled: [Token], passage: [Token], from: Cut, to: Cut) -> List<Part> {
  var parts = List<Part>(), done = from
  for Run { start, end } in alignment.shared_runs(passage, source, from, to) {
    (before, after) = (between(from, start), between(end, to))
    keeps_first = before.source.size() == 0
      and not share_a_word(before.passage.of(passage), after.source.of(respelled))
    keeps_last = after.source.size() == 0
      and not share_a_word(after.passage.of(passage), before.source.of(respelled))
    if keeps_first or keeps_last {
      parts.push(between(done, start))
      done = end
    }
  }

  parts + [between(done, to)]
}

fn between(from: Cut, to: Cut) -> Part {
  Part {
    source: Span { start: from.in_wording, end: to.in_wording },
    passage: Span { start: from.in_passage, end: to.in_passage },
  }
}

fn share_a_word(first: [Token], second: [Token]) -> Bool { Set.of(first).has_any(Set.of(second)) }

// The parts, as changes to the old passage.
pub fn Shift.changes(self) -> List<Change> {
  @parts.map(part => Change { span: part.source, reading: part.passage.of(@passage) })
}

// The parts that end where this span of the old passage starts, or start where it ends.
pub fn Shift.beside(self, span: Span) -> List<Part> {
  start = @parts.partition_point(part => part.source.end < span.start)
  @parts[start..@parts.partition_point(part => part.source.start <= span.end)].filter(
    part => part.source.end == span.start or part.source.start == span.end
  )
}

// What the new passage adds at this place, or has for the words on both sides of it at once.
pub fn Shift.at(self, place: Size) -> Part {
  first = @parts.partition_point(part => part.source.start < place and part.source.end <= place)
  end = @parts.partition_point(part => part.source.start < place or part.source.end <= place)
  if first < end {
    (head, tail) = (@parts[first], @parts[end - 1])
    return Part { source: head.source.join(tail.source), passage: head.passage.join(tail.passage) }
  }

  growth = if @parts.get(first - 1) is some(last) { last.passage.end - last.source.end } else { 0 }
  cut = Cut { in_passage: place + growth, in_wording: place }
  between(cut, cut)
}

// Whether the new passage still has these words of the old one.
pub fn Shift.keeps(self, span: Span) -> Bool {
  @passage.slice(@at(span.start).passage.end, @at(span.end).passage.start) == span.of(@source)
}

// Whether the new passage has its word at this index by an addition or a replacement.
pub fn Shift.brings_in(self, at: Size) -> Bool {
  @parts.get(@parts.partition_point(part => part.passage.end <= at)) is some(part)
    and part.passage.start <= at
}

// Given a mark for each old word, returns one for each new word. In a replacement, a word gets the
// mark of one that's replaced and spelled like it in `source`, or else `blank`.
pub fn Shift.carry<Mark: Plain + Equal>(
  self,
  source: [Token],
  marks: [Mark],
  blank: Mark,
) -> List<Mark> {
  var carried = List<Mark>(), done = 0
  for part in @parts {
    var marked = Map<Token, Mark>()
    for at in part.source.start..part.source.end {
      if marks[at] != blank { marked[source[at]] = marks[at] }
    }

    carried.extend(marks[done..part.source.start])
    carried.append(part.passage.of(@passage).map(word => marked.get(word) else blank))
    done = part.source.end
  }

  carried + marks[done..]
}
