// Keeps the words that a copy omits out of the notes on its gaps.
//
// Under a gap, those that the new base leaves alone would pass for lost, and be supplied to the
// copy when it's next the base. `set_apart` and `border_in` keep that rule, since
// `protection.protect` applies them to whatever cuts are proposed. `reach` and `room` only shape
// the notes, by letting gap_edges.stet propose a gap that already stops in the right place.

import ./alignment { Cut }
import ./shifting { Shift }
import ./walking { Placed, Walk }
import ./wording { Change, Span, Token, has_gap }

// The words of the new passage that one omission covers, from the first that the new base leaves
// alone to the last. `in_wording` is the place that they would have in the copy.
pub type Omission { span: Span, in_wording: Size }

fn Omission.start(self) -> Cut { Cut { in_passage: @span.start, in_wording: @in_wording } }

fn Omission.end(self) -> Cut { Cut { in_passage: @span.end, in_wording: @in_wording } }

// Returns the omissions, in order, of a copy that has these changes to the old passage.
pub fn find(shift: Shift, changes: [Change]) -> List<Omission> {
  var found = List<Omission>()
  for Placed { change, in_wording } in Walk(changes) {
    if not change.reading.is_empty() { continue }

    var start = shift.at(change.span.start).passage.end
    var end = shift.at(change.span.end).passage.start
    while start < end and shift.brings_in(start) { start += 1 }
    while start < end and shift.brings_in(end - 1) { end -= 1 }
    if start < end {
      found.push(Omission { span: Span { start, end }, in_wording: in_wording.start })
    }
  }

  found
}

// Adds cuts that take each omission out of a stretch that has a gap.
pub fn set_apart(tokens: [Token], omitted: [Omission], cuts: [Cut]) -> List<Cut> {
  var parted = List<Cut>()
  for to in cuts {
    from = parted.last() else to
    if has_gap(tokens[from.in_wording..to.in_wording]) {
      for omission in inside(omitted, Span { start: from.in_passage, end: to.in_passage }) {
        // If the copy has nothing more on one side, the omission runs on to the end there.
        if from.in_wording < omission.in_wording {
          parted.push(omission.start().at_least(from).at_most(to))
        }

        if omission.in_wording < to.in_wording {
          parted.push(omission.end().at_least(from).at_most(to))
        }
      }
    }

    parted.push(to)
  }

  parted
}

// When the gaps on both sides of a span grow over its lost words, this is where their shares meet.
// That's at an omission if there is one, so that neither grows over it.
pub fn border_in(omitted: [Omission], span: Span) -> Size {
  omission = inside(omitted, span).first() else return (span.start + span.end) / 2
  omission.span.within(span).start
}

// The omissions that have a word in a span.
fn inside(omitted: [Omission], span: Span) -> [Omission] {
  if span.size() == 0 { return [] }
  later = omitted[omitted.partition_point(each => each.span.end <= span.start)..]
  later[..later.partition_point(each => each.span.start < span.end)]
}

// The span of the passage between the nearest omissions on each side of a place in the copy.
pub fn reach(omitted: [Omission], passage_size: Size, in_wording: Size) -> Span {
  (before, after) = nearest(omitted, in_wording)
  Span { start: before?.span.end else 0, end: after?.span.start else passage_size }
}

// What a gap is left of a stretch. Where an omission parts it from more of the copy's words, one of
// the `outer_cuts` sets that omission off from those.
pub data Room { start: Cut, end: Cut, outer_cuts: List<Cut> = [] }

// Takes out of a stretch the nearest omission on each side of a place in the copy, along with all
// that's beyond it.
pub fn room(omitted: [Omission], from: Cut, to: Cut, in_wording: Size) -> Room {
  (before, after) = nearest(omitted, in_wording)
  var left = Room { start: from, end: to }
  if before is some(omission) and from.in_passage < omission.span.end {
    if from.in_wording < omission.in_wording { left.outer_cuts.push(omission.start()) }
    left.start = omission.end()
  }

  if after is some(omission) and omission.span.start < to.in_passage {
    if omission.in_wording < to.in_wording { left.outer_cuts.push(omission.end()) }
    left.end = omission.start()
  }

  left
}

// The last omission at or before a place in the copy, and the first after it.
fn nearest(omitted: [Omission], in_wording: Size) -> (Omission?, Omission?) {
  next = omitted.partition_point(each => each.in_wording <= in_wording)
  (omitted.get(next - 1), omitted.get(next))
}
