// Lines up a copy with a new passage, going by how each of them changes the old one.
//
// Comparing their words afresh would lose what the editor knew about where each gap lies, and could
// then show lost words as omitted.

import ./wording { Change, has_gap }

// A place in the new passage, and the matching place in a copy's wording.
pub data Cut { in_passage: Size, in_wording: Size }

// A walk through one side's changes. `growth` is how much longer those so far have made it.
type Side { changes: [Change], taken: Size = 0, growth: Int = 0 }

// Returns cuts in order, with one at each end of every stretch where the two may differ.
pub fn cuts(passage_changes: [Change], copy_changes: [Change]) -> List<Cut> {
  var passage = Side { changes: passage_changes }, witness = Side { changes: copy_changes }
  var found = List<Cut>()
  while earlier(passage.next(), witness.next()) is some(first) {
    add_cut(edit found, cut_at(first.start, passage, witness))
    end = take_stretch(edit passage, edit witness, first)
    add_cut(edit found, cut_at(end, passage, witness))
  }

  found
}

fn earlier(a: read Change?, b: read Change?) -> wording.Span? {
  first = a?.span else return b?.span
  second = b?.span else return first
  if (first.start, first.end) <= (second.start, second.end) { first } else { second }
}

// Takes the change at `first` and all that can't be told apart from it, and returns where in the
// old passage they end.
fn take_stretch(edit passage: Side, edit witness: Side, first: wording.Span) -> Size {
  var ours: Change? = none, theirs: Change? = none
  if passage.next()?.span == first { ours = passage.advance() }
  if witness.next()?.span == first { theirs = witness.advance() }
  if ours == theirs { return first.end }

  loop {
    end = max(ours?.span.end else first.end, theirs?.span.end else first.end)

    // A change that both sides make is agreement, even beside a gap.
    is_shared = passage.next() == witness.next()
    if passage.next() is some(next)
        and (next.span.start < end
          or (not is_shared and theirs is some(last) and are_entangled(next, last))) {
      ours = passage.advance()
    } else if witness.next() is some(next)
        and (next.span.start < end
          or (not is_shared and ours is some(last) and are_entangled(last, next))) {
      theirs = witness.advance()
    } else {
      return end
    }
  }
}

// Changes that only touch are kept apart, with two exceptions. Additions in one place are rivals.
// And whatever the new passage has at the edge of a copy's gap may have stood inside that gap.
fn are_entangled(ours: Change, theirs: Change) -> Bool {
  is_touching = ours.span.start <= theirs.span.end and theirs.span.start <= ours.span.end
  ours.span == theirs.span or (is_touching and has_gap(theirs.reading))
}

fn Side.next(self) -> read Change? { @changes.get(@taken) }

fn Side.advance(edit self) -> Change {
  change = @changes[@taken]
  @taken += 1
  @growth += change.reading.size - change.span.size()
  change
}

fn cut_at(old_place: Size, passage: Side, witness: Side) -> Cut {
  Cut { in_passage: old_place + passage.growth, in_wording: old_place + witness.growth }
}

// All that a copy adds in one place is kept together, since notes can't give it an order otherwise.
fn add_cut(edit cuts: List<Cut>, cut: Cut) {
  if cuts.get(cuts.size - 2)?.in_passage == cut.in_passage { _ = cuts.pop() }
  cuts.push(cut)
}
