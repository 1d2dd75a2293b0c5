// Restates a collation around another copy.

import ./alignment { Cut }
import ./brought_in
import ./collation { Collation, Witness }
import ./fresh_passage { legible, printed }
import ./gap_edges
import ./gap_notes
import ./lost_words { Losses, is_left_alone, is_on_lost_leaf, lost_in_fresh }
import ./moves
import ./protection { is_protected, protect, reads_as_lost }
import ./shifting { Shift }
import ./uncorrected
import ./wording { Change, Span, Token, apply, has_gap, is_in_order, wording_to }

// Returns the same copies, as changes to the words of the one at index `base`.
pub fn rebase(source: Collation, base: Size) -> Collation {
  require base < source.witnesses.size

  // Every copy keeps its words and its gaps, in the same order.
  claim result.witnesses.size == source.witnesses.size
  claim every at, witness in result.witnesses {
    reads_alike(result.passage, witness, source.passage, source.witnesses[at])
  }

  // No gap gets into the passage, where other copies would seem to agree with it.
  claim has_gap(source.passage) or not has_gap(result.passage)

  // The fresh passage is the new base's wording, but keeps the old words where it has only gaps.
  spec own = source.witnesses[base].changes
  claim result.passage
    == wording_to(source.passage, printed(source.passage, own), source.passage.size)
  claim if own.all(change => not has_gap(change.reading)) {
    result.passage == wording_to(source.passage, own, source.passage.size)
  }

  // A word that a copy has lost for certain is shown as lost, and not as omitted or agreed.
  claim if not has_gap(source.passage) {
    every at, witness in source.witnesses {
      shows_losses(
        result.passage,
        result.witnesses[at].changes,
        lost_in_fresh(source.passage, printed(source.passage, own), witness.changes),
      )
    }
  }

  // The same, from the editor's side. The words of a lost leaf stay in the passage, shown as lost
  // in that copy, unless the new base has a legible variant for them. So the base's own all stay.
  claim if not has_gap(source.passage) {
    every index, witness in source.witnesses, at, word in source.passage {
      if is_on_lost_leaf(witness.changes, at) and is_left_alone(own, at) {
        any place, each in result.passage {
          each == word and is_shown_lost(result.passage, result.witnesses[index].changes, place)
        }
      }
    }
  }

  edits = fresh_passage.edits(source.passage, source.witnesses[base].changes)
  passage = apply(source.passage, edits)
  prove if own.all(change => not has_gap(change.reading)) { edits == own } by {
    fresh_passage.whole_copy_is_printed(source.passage, own)
  }

  prove every witness in source.witnesses, at in 0..source.passage.size {
    if not has_gap(source.passage)
        and is_on_lost_leaf(witness.changes, at)
        and is_left_alone(own, at) {
      lost_words.is_followed(source.passage, edits, witness.changes, at)
    }
  } by {
    lost_words.leaf_is_followed(source.passage, own, witness.changes, at)
  }

  // These make the same passage, but keep together the words that a gap's note has to cover.
  noted = gap_notes.narrow(source, source.witnesses[base]).filter_map(legible)
  kept = moves.find(source)
  respelled = moves.respell(source.passage, kept[base])
  shift = Shift(source.passage, respelled, passage, noted)
  var witnesses = List<Witness>(), losses = List<Losses>()
  for index, witness in source.witnesses {
    invariant every at, each in witnesses {
      reads_alike(passage, each, source.passage, source.witnesses[at])
        and losses[at].certain == lost_in_fresh(source.passage, edits, source.witnesses[at].changes)
        and suits(losses[at], passage, each)
        and if not has_gap(passage) { shows_losses(passage, each.changes, losses[at].certain) }
    }

    tokens = apply(source.passage, witness.changes)
    changes = gap_notes.narrow(source, witness)
    coarse = alignment.cuts(noted, changes)
    lost = lost_words.find(shift, edits, witness.changes)

    // The base's own words are never in doubt, even at the edge of its gap.
    var cuts = if index == base {
      alignment.refine(passage, tokens, coarse)
    } else {
      agreed = brought_in.agreed(shift, changes, tokens, lost.likely)
      gap_edges.cuts(shift, changes, tokens, coarse, agreed, lost.omitted)
    }

    // Widening a gap can split other notes, so that comes before the moves are joined.
    if not kept[base].is_empty() or not kept[index].is_empty() {
      own_respelled = moves.respell(source.passage, kept[index])
      own_shift = Shift(source.passage, own_respelled, tokens, changes)
      protected = protect(passage, tokens, lost, cuts)
      cuts = moves.join(shift, own_shift, kept[base], kept[index], lost.likely, protected)
    }

    witnesses.push(Witness {
      siglum: witness.siglum,
      changes: notes_for(passage, tokens, lost, cuts),
      corrects: witness.corrects,
    })

    losses.push(lost)
  }

  // This comes first, so that a gap's note doesn't grow for changes that a hand won't be given.
  var fresh = Collation { passage, witnesses }
  if source.witnesses.any(witness => witness.corrects is not none) {
    var changes = fresh.witnesses.map(witness => witness.changes)
    uncorrected.share_notes(source, kept, base, edit changes)
    fresh = regroup(fresh, changes, losses)
  }

  var proposals = fresh.witnesses.map(witness => gap_notes.narrow(fresh, witness))
  gap_notes.gather(fresh.passage, edit proposals, base)

  // Gathering sets the base apart again.
  uncorrected.share_notes(source, kept, base, edit proposals)
  regroup(fresh, proposals, losses)
}

// Divides each copy's changes as proposed. A bad proposal can't change its wording. `losses` says
// which words of the passage each copy has lost.
fn regroup(take collation: Collation, proposals: [List<Change>], losses: [Losses]) -> Collation {
  proved require losses.size == collation.witnesses.size
  proved require every at, witness in collation.witnesses {
    suits(losses[at], collation.passage, witness)
      and if not has_gap(collation.passage) {
        shows_losses(collation.passage, witness.changes, losses[at].certain)
      }
  }

  spec before = old collation
  claim result.passage == before.passage and result.witnesses.size == before.witnesses.size
  claim every at, witness in result.witnesses {
    reads_alike(result.passage, witness, before.passage, before.witnesses[at])
      and if not has_gap(result.passage) {
        shows_losses(result.passage, witness.changes, losses[at].certain)
      }
  }

  for at in 0..proposals.size {
    if proposals[at] == collation.witnesses[at].changes { continue }
    tokens = apply(collation.passage, collation.witnesses[at].changes)
    cuts = alignment.cuts([], proposals[at])
    collation.witnesses[at].changes = notes_for(collation.passage, tokens, losses[at], cuts)
  }

  collation
}

spec fn reads_alike(
  passage: [Token],
  witness: Witness,
  other_passage: [Token],
  other: Witness,
) -> Bool {
  witness.siglum == other.siglum
    and witness.corrects == other.corrects
    and wording_to(passage, witness.changes, passage.size)
      == wording_to(other_passage, other.changes, other_passage.size)
}

// The changes are in order, and each word that's marked is shown as lost by the one that covers it.
spec fn shows_losses(passage: [Token], changes: [Change], is_lost: [Bool]) -> Bool {
  is_lost.size == passage.size
    and is_in_order(changes)
    and every at, mark in is_lost { not mark or is_shown_lost(passage, changes, at) }
}

spec fn is_shown_lost(passage: [Token], changes: [Change], at: Int) -> Bool {
  any change in changes {
    reads_as_lost(passage, change.span.start, change.span.end, change.reading, at)
  }
}

spec fn suits(losses: Losses, passage: [Token], witness: Witness) -> Bool {
  losses.fits(passage, wording_to(passage, witness.changes, passage.size))
}

// Returns a copy's changes, divided at these cuts as far as its lost words allow.
fn notes_for(passage: [Token], tokens: [Token], losses: Losses, cuts: [Cut]) -> List<Change> {
  proved require losses.fits(passage, tokens)
  claim wording_to(passage, result, passage.size) == tokens
  claim if not has_gap(passage) { shows_losses(passage, result, losses.certain) }

  differences(passage, tokens, protect(passage, tokens, losses, cuts))
}

// Returns a change for each stretch between cuts where the two differ. Bad cuts could make the
// notes clumsy, but they can't change a copy's wording.
fn differences(passage: [Token], tokens: [Token], take cuts: List<Cut>) -> List<Change> {
  claim wording_to(passage, result, passage.size) == tokens
  claim is_in_order(result)
  claim every at in 0..passage.size {
    if is_protected(passage, tokens, old cuts, at) { is_shown_lost(passage, result, at) }
  }

  cuts.push(Cut { in_passage: passage.size, in_wording: tokens.size })
  var changes = List<Change>(), last = Cut { in_passage: 0, in_wording: 0 }
  for index, cut in cuts {
    invariant if index > 0 { last == cuts[index - 1] }
    invariant is_in_order(changes)
      and every change in changes { change.span.end <= last.in_passage }
    invariant every at in 0..passage.size {
      if is_protected(passage, tokens, cuts[..index], at) { is_shown_lost(passage, changes, at) }
    }

    invariant wording_to(passage, changes, last.in_passage) == tokens[..last.in_wording]

    span = Span { start: last.in_passage, end: cut.in_passage }
    reading = tokens[last.in_wording..cut.in_wording]
    if reading != passage[span.start..span.end] { changes.push(Change { span, reading }) }
    last = cut
  }

  changes
}
