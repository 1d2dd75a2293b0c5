// Finds the words that a new base brings in, and that a copy has in its own variant right beside
// them. Going by places alone, the copy would seem both to lack those words and to add them.

import ./alignment { Cut, Run }
import ./shifting { Shift }
import ./walking { Placed, Walk }
import ./wording { Change, Token, has_gap }

type Matcher { shift: read Shift, tokens: [Token], is_lost: [Bool] }

// Returns those words as runs, in order. `changes` made the copy's `tokens` from the old passage,
// and `is_lost` says which words of the new one it has lost.
pub fn agreed(shift: Shift, changes: [Change], tokens: [Token], is_lost: [Bool]) -> List<Run> {
  matcher = Matcher { shift, tokens, is_lost }
  var runs = List<Run>()
  for (from, to) in stretches(shift, changes, tokens) {
    // No word is matched twice, though a variant may be in two stretches.
    start = from.at_least(runs.last()?.end else from)
    runs.append(matcher.ends(start, to).filter(run => run.start != run.end))
  }

  runs
}

// Returns both ends of each stretch that a variant makes with words brought in right beside it.
fn stretches(shift: Shift, changes: [Change], tokens: [Token]) -> List<(Cut, Cut)> {
  cuts = alignment.cuts(shift.changes(), changes)
  var found = List<(Cut, Cut)>()
  for Placed { change, in_wording } in Walk(changes) {
    // A reading with a gap takes in the new words at its edge, and its note is narrowed later.
    if change.reading.is_empty() or has_gap(change.reading) { continue }
    own = cuts.partition_point(cut => cut.in_wording <= in_wording.start)
    for part in shift.beside(change.span).filter(each => each.passage.size() > 0) {
      other = cuts.partition_point(cut => cut.in_passage <= part.passage.start)

      // A variant that the two share is left alone, so that its words aren't matched with others.
      is_shared = [own, other].any(at => reads_alike(shift.passage, tokens, cuts[at - 1], cuts[at]))
      if own == other or not is_shared {
        found.push((cuts[min(own, other) - 1], cuts[max(own, other)]))
      }
    }
  }

  found
}

fn reads_alike(passage: [Token], tokens: [Token], from: Cut, to: Cut) -> Bool {
  passage[from.in_passage..to.in_passage] == tokens[from.in_wording..to.in_wording]
}

// Returns the run at each end of a stretch. A word that would fit both goes to the end that's away
// from a gap, so that the other new words stay next to the gap and aren't shown as omitted.
fn Matcher.ends(self, from: Cut, to: Cut) -> List<Run> {
  if @tokens.get(from.in_wording - 1) is some(:gap(_)) {
    tail = @tail(from, to)
    return [@head(from, tail.start), tail]
  }

  head = @head(from, to)
  [head, @tail(head.end, to)]
}

fn Matcher.head(self, from: Cut, to: Cut) -> Run {
  var end = from
  while end.moved(1).is_up_to(to) and @agrees_after(end) { end = end.moved(1) }
  Run { start: from, end }
}

fn Matcher.tail(self, from: Cut, to: Cut) -> Run {
  var start = to
  while from.moved(1).is_up_to(start) and @agrees_after(start.moved(-1)) { start = start.moved(-1) }
  Run { start, end: to }
}

fn Matcher.agrees_after(self, cut: Cut) -> Bool {
  at = cut.in_passage
  @shift.passage[at] == @tokens[cut.in_wording] and @shift.brings_in(at) and not @is_lost[at]
}
