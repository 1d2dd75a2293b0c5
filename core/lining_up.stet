// Proposes where each copy's fresh notes begin and end, by lining it up with the new passage.
//
// The changes here are narrowed by `gap_notes.narrow`. They give the same wordings as those that
// the editor wrote, but a gap's change covers just the words that its note has to.

import ./alignment { Cut }
import ./brought_in
import ./collation { Collation }
import ./fresh_passage { legible }
import ./gap_edges
import ./gap_notes { narrow }
import ./kept_words { Kept }
import ./lost_words { Losses }
import ./moves
import ./omissions { Omission }
import ./protection { protect }
import ./shifting { Shift }
import ./wording { Change, Token }

// The witness at `index`, with the `changes` that turn the old passage into the new one. `kept` is
// as `moves.find` gives it.
pub type NewBase {
  source: read Collation,
  index: Size,
  kept: [List<Kept>],
  changes: List<Change>,
  pub readonly shift: Shift,
}

pub fn NewBase.new(
  source: Collation,
  index: Size,
  kept: [List<Kept>],
  passage: [Token],
) -> NewBase {
  claim result.shift.source == source.passage and result.shift.passage == passage

  changes = narrow(source, source.witnesses[index]).filter_map(legible)
  shift = Shift(source.passage, passage, changes, kept[index])
  NewBase { source, index, kept, changes, shift }
}

// One witness, with the `changes` to the old passage that give it its `tokens`.
type Subject {
  index: Size,
  changes: List<Change>,
  tokens: [Token],
  losses: read Losses,
  omitted: [Omission],
}

// Returns cuts for the witness at `index`, which reads `tokens`.
pub fn NewBase.line_up(
  self,
  index: Size,
  tokens: [Token],
  losses: Losses,
  omitted: [Omission],
) -> List<Cut> {
  proved require losses.fits(@shift.passage, tokens)

  changes = narrow(@source, @source.witnesses[index])
  witness = Subject { index, changes, tokens, losses, omitted }
  @join_moves(witness, @set_gaps_apart(witness))
}

// Cuts where either side changes the old passage, and then again around agreed words and gaps.
fn NewBase.set_gaps_apart(self, witness: Subject) -> List<Cut> {
  Subject { index, changes, tokens, losses, omitted } = witness
  coarse = alignment.cuts(@changes, changes)

  // The base's own words are never in doubt, even at the edge of its gap.
  if index == @index { return alignment.refine(@shift.passage, tokens, coarse) }

  agreed = brought_in.agreed(@shift, changes, tokens, losses.likely)
  gap_edges.cuts(@shift, changes, tokens, coarse, agreed, omitted)
}

// Drops the cuts that would split the move of a lost word.
fn NewBase.join_moves(self, witness: Subject, take cuts: List<Cut>) -> List<Cut> {
  proved require witness.losses.fits(@shift.passage, witness.tokens)

  Subject { index, changes, tokens, losses, omitted } = witness
  (kept_by_base, kept_by_copy) = (@kept[@index], @kept[index])
  if kept_by_base.is_empty() and kept_by_copy.is_empty() { return cuts }

  // Widening a gap can split other notes, so that comes before the moves are joined.
  protected = protect(@shift.passage, tokens, losses, omitted, cuts)
  own = Shift(@source.passage, tokens, changes, kept_by_copy)
  moves.join(@shift, own, kept_by_base, kept_by_copy, losses.likely, protected)
}
