// Restates a collation around another copy.

import ./collation { Collation, Witness }
import ./drafts { Draft, is_shown_lost, notes_for, reads_alike, shows_losses, suits }
import ./fresh_passage { printed }
import ./gap_notes
import ./kept_words { Kept }
import ./lining_up { NewBase }
import ./lost_words { Losses, is_left_alone, is_on_lost_leaf, lost_in_fresh }
import ./moves
import ./omissions { Omission }
import ./uncorrected
import ./wording { Change, apply, has_gap, is_in_order, wording_to }

// Returns the same copies, as changes to the words of the one at index `base`.
pub fn rebase(source: Collation, base: Size) -> Collation {
  require base < source.witnesses.size

  // Every copy keeps its words and its gaps, in the same order.
  claim result.witnesses.size == source.witnesses.size
  claim every at, witness in result.witnesses {
    reads_alike(result.passage, witness, source.passage, source.witnesses[at])
  }

  // No gap gets into the passage, where other copies would seem to agree with it.
  claim has_gap(source.passage) or not has_gap(result.passage)

  // The fresh passage is the new base's wording, but keeps the old words where it has only gaps.
  spec base_changes = source.witnesses[base].changes
  claim result.passage
    == wording_to(source.passage, printed(source.passage, base_changes), source.passage.size)
  claim if base_changes.all(change => not has_gap(change.reading)) {
    result.passage == wording_to(source.passage, base_changes, source.passage.size)
  } by {
    fresh_passage.whole_copy_is_printed(source.passage, base_changes)
  }

  // A word that a copy has lost for certain is shown as lost, and not as omitted or agreed.
  claim if not has_gap(source.passage) {
    every at, witness in source.witnesses {
      shows_losses(
        result.passage,
        result.witnesses[at].changes,
        lost_in_fresh(source.passage, printed(source.passage, base_changes), witness.changes),
      )
    }
  }

  // The same, from the editor's side. The words of a lost leaf stay in the passage, shown as lost
  // in that copy, unless the new base has a legible variant for them. So the base's own all stay.
  claim if not has_gap(source.passage) {
    every index, witness in source.witnesses, at, word in source.passage {
      if is_on_lost_leaf(witness.changes, at) and is_left_alone(base_changes, at) {
        any place, each in result.passage {
          each == word and is_shown_lost(result.passage, result.witnesses[index].changes, place)
        }
      }
    }
  }

  // Every stage needs to know which readings keep or move a lost word.
  kept = moves.find(source)
  var draft = note_each_copy(source, base, kept)

  // Hands come first, so that a gap's note doesn't grow for changes that a hand won't be given.
  if source.witnesses.any(witness => witness.corrects is not none) {
    draft.regroup(share_with_hands(source, base, kept, draft.collation))
  }

  draft.regroup(gather_gap_notes(source, base, kept, draft.collation))

  proof lost_leaves_are_followed(source, base_changes)
  take draft.collation
}

// Makes the fresh passage, and gives each copy its changes to that, one copy at a time.
fn note_each_copy(source: Collation, base: Size, kept: [List<Kept>]) -> Draft {
  proved require base < source.witnesses.size

  spec base_edits = printed(source.passage, source.witnesses[base].changes)
  claim is_in_order(base_edits)
    and every change in base_edits { change.span.end <= source.passage.size }
  claim result.collation.passage == wording_to(source.passage, base_edits, source.passage.size)
  claim has_gap(source.passage) or not has_gap(result.collation.passage)
  claim result.is_sound() and result.collation.witnesses.size == source.witnesses.size
  claim every at, witness in source.witnesses {
    reads_alike(result.collation.passage, result.collation.witnesses[at], source.passage, witness)
      and result.losses[at].certain == lost_in_fresh(source.passage, base_edits, witness.changes)
  }

  edits = fresh_passage.edits(source.passage, source.witnesses[base].changes)
  passage = apply(source.passage, edits)
  new_base = NewBase(source, base, kept, passage)
  var witnesses = List<Witness>(), losses = List<Losses>(), omitted = List<List<Omission>>()
  for index, witness in source.witnesses {
    tokens = apply(source.passage, witness.changes)
    lost = lost_words.find(new_base.shift, edits, witness.changes)
    omits = omissions.find(new_base.shift, witness.changes)
    cuts = new_base.line_up(index, tokens, lost, omits)
    witnesses.push(Witness {
      siglum: witness.siglum,
      changes: notes_for(passage, tokens, lost, omits, cuts),
      corrects: witness.corrects,
    })

    losses.push(lost)
    omitted.push(omits)
  }

  Draft { collation: Collation { passage, witnesses }, losses, omitted }
}

// Proposes the same changes for a hand and what it corrects, wherever the hand corrected nothing.
fn share_with_hands(
  source: Collation,
  base: Size,
  kept: [List<Kept>],
  fresh: Collation,
) -> List<List<Change>> {
  var proposals = fresh.witnesses.map(witness => witness.changes)
  uncorrected.share_notes(source, base, kept, edit proposals)
  proposals
}

// Proposes changes that put the other copies' words for each unsupplied gap of the base's into the
// note on that gap.
fn gather_gap_notes(
  source: Collation,
  base: Size,
  kept: [List<Kept>],
  fresh: Collation,
) -> List<List<Change>> {
  var proposals = fresh.witnesses.map(witness => gap_notes.narrow(fresh, witness))
  gap_notes.gather(fresh.passage, edit proposals, base)

  // Gathering treats the base unlike the rest, so a hand may have to be matched with it again.
  uncorrected.share_notes(source, base, kept, edit proposals)
  proposals
}

// Each copy's lost leaves are followed into the fresh passage, where the new base leaves them
// alone.
proof fn lost_leaves_are_followed(source: Collation, base_changes: [Change]) {
  spec edits = printed(source.passage, base_changes)

  require is_in_order(edits) and every change in edits { change.span.end <= source.passage.size }

  claim every witness in source.witnesses, at in 0..source.passage.size {
    if not has_gap(source.passage)
        and is_on_lost_leaf(witness.changes, at)
        and is_left_alone(base_changes, at) {
      lost_words.is_followed(source.passage, edits, witness.changes, at)
    }
  } by {
    lost_words.leaf_is_followed(source.passage, base_changes, witness.changes, at)
  }
}
