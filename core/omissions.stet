// Follows the words that a copy omits into a new passage.
//
// Those that the new base leaves alone have to stay out of every note on the copy's gaps. Under a
// gap they would pass for lost, and be supplied to the copy when it's next the base.

import ./alignment { Cut }
import ./shifting { Shift }
import ./wording { Change, Span, Token, has_gap }

// The words of the new passage that one omission covers, from the first that the new base leaves
// alone to the last. `in_wording` is the place that they would have in the copy.
pub data Omission { span: Span, in_wording: Size }

pub fn Omission.start(self) -> Cut { Cut { in_passage: @span.start, in_wording: @in_wording } }

pub fn Omission.end(self) -> Cut { Cut { in_passage: @span.end, in_wording: @in_wording } }

// Returns the omissions, in order, of a copy that has these changes to the old passage.
pub fn find(shift: Shift, changes: [Change]) -> List<Omission> {
  var found = List<Omission>(), growth = 0
  for change in changes {
    in_wording = change.span.start + growth
    growth += change.reading.size - change.span.size()
    if not change.reading.is_empty() { continue }

    var start = shift.at(change.span.start).passage.end
    var end = shift.at(change.span.end).passage.start
    while start < end and shift.brings_in(start) { start += 1 }
    while start < end and shift.brings_in(end - 1) { end -= 1 }
    if start < end {
      found.push(Omission { span: Span { start, end }, in_wording })
    }
  }

  found
}

// The omissions that have a word in a span.
pub fn inside(omitted: [Omission], span: Span) -> [Omission] {
  if span.size() == 0 { return [] }
  later = omitted[omitted.partition_point(each => each.span.end <= span.start)..]
  later[..later.partition_point(each => each.span.start < span.end)]
}

// Adds cuts that take each omission out of a stretch that has a gap.
pub fn set_apart(tokens: [Token], omitted: [Omission], cuts: [Cut]) -> List<Cut> {
  var parted = List<Cut>()
  for to in cuts {
    from = parted.last() else to
    if has_gap(tokens[from.in_wording..to.in_wording]) {
      for omission in inside(omitted, Span { start: from.in_passage, end: to.in_passage }) {
        // If the copy has nothing more on one side, the omission runs on to the end there.
        if from.in_wording < omission.in_wording {
          parted.push(omission.start().at_least(from).at_most(to))
        }

        if omission.in_wording < to.in_wording {
          parted.push(omission.end().at_least(from).at_most(to))
        }
      }
    }

    parted.push(to)
  }

  parted
}
