// Restates a collation around another copy.

import ./alignment { Cut }
import ./brought_in
import ./collation { Collation, Witness }
import ./fresh_passage { legible, printed }
import ./gap_edges
import ./gap_notes
import ./lost_words { Losses }
import ./protection { protect }
import ./shifting { Shift }
import ./wording { Change, Span, Token, apply, has_gap, wording_to }

// Returns the same copies, as changes to the words of the one at index `base`.
pub fn rebase(source: Collation, base: Size) -> Collation {
  require base < source.witnesses.size

  // Every copy keeps its words and its gaps, in the same order.
  claim result.witnesses.size == source.witnesses.size
  claim every at, witness in result.witnesses {
    reads_alike(result.passage, witness, source.passage, source.witnesses[at])
  }

  // No gap gets into the passage, where other copies would seem to agree with it.
  claim has_gap(source.passage) or not has_gap(result.passage)

  // The fresh passage is the new base's wording, but keeps the old words where it has only gaps.
  spec own = source.witnesses[base].changes
  claim result.passage
    == wording_to(source.passage, printed(source.passage, own), source.passage.size)
  claim if own.all(change => not has_gap(change.reading)) {
    result.passage == wording_to(source.passage, own, source.passage.size)
  }

  edits = fresh_passage.edits(source.passage, source.witnesses[base].changes)
  passage = apply(source.passage, edits)
  prove if own.all(change => not has_gap(change.reading)) { edits == own } by {
    fresh_passage.whole_copy_is_printed(source.passage, own)
  }

  // These make the same passage, but keep together the words that a gap's note has to cover.
  noted = gap_notes.narrow(source, source.witnesses[base]).filter_map(legible)
  shift = Shift(source.passage, passage, noted)
  var witnesses = List<Witness>(), losses = List<Losses>()
  for index, witness in source.witnesses {
    tokens = apply(source.passage, witness.changes)
    changes = gap_notes.narrow(source, witness)
    coarse = alignment.cuts(noted, changes)
    lost = lost_words.find(shift, edits, witness.changes)

    // The base's own words are never in doubt, even at the edge of its gap.
    cuts = if index == base {
      alignment.refine(passage, tokens, coarse)
    } else {
      agreed = brought_in.agreed(shift, changes, tokens, lost.likely)
      gap_edges.cuts(shift, changes, tokens, coarse, agreed)
    }

    safe = protect(passage, tokens, lost, cuts)
    witnesses.push(Witness { siglum: witness.siglum, changes: differences(passage, tokens, safe) })
    losses.push(lost)
  }

  fresh = Collation { passage, witnesses }
  var proposals = fresh.witnesses.map(witness => gap_notes.narrow(fresh, witness))
  gap_notes.gather(fresh.passage, edit proposals, base)
  regroup(fresh, proposals, losses)
}

// Divides each copy's changes as proposed. A bad proposal can't change its wording. `losses` says
// which words of the passage each copy has lost.
fn regroup(take collation: Collation, proposals: [List<Change>], losses: [Losses]) -> Collation {
  for at in 0..proposals.size {
    if proposals[at] == collation.witnesses[at].changes { continue }
    tokens = apply(collation.passage, collation.witnesses[at].changes)
    cuts = alignment.cuts([], proposals[at])
    safe = protect(collation.passage, tokens, losses[at], cuts)
    collation.witnesses[at].changes = differences(collation.passage, tokens, safe)
  }

  collation
}

spec fn reads_alike(
  passage: [Token],
  witness: Witness,
  other_passage: [Token],
  other: Witness,
) -> Bool {
  witness.siglum == other.siglum
    and wording_to(passage, witness.changes, passage.size)
      == wording_to(other_passage, other.changes, other_passage.size)
}

// Returns a change for each stretch between cuts where the two differ. Bad cuts could make the
// notes clumsy, but they can't change a copy's wording.
fn differences(passage: [Token], tokens: [Token], take cuts: List<Cut>) -> List<Change> {
  claim wording_to(passage, result, passage.size) == tokens

  cuts.push(Cut { in_passage: passage.size, in_wording: tokens.size })
  var changes = List<Change>(), last = Cut { in_passage: 0, in_wording: 0 }
  for cut in cuts {
    invariant if changes.last() is some(change) { change.span.end <= last.in_passage }
    invariant wording_to(passage, changes, last.in_passage) == tokens[..last.in_wording]

    span = Span { start: last.in_passage, end: cut.in_passage }
    reading = tokens[last.in_wording..cut.in_wording]
    if reading != passage[span.start..span.end] { changes.push(Change { span, reading }) }
    last = cut
  }

  changes
}
