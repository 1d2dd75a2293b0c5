// Holds a fresh collation while its notes are worked out.
//
// Other modules only propose how a copy's changes are divided. A bad proposal could make the notes
// clumsy, but it can't change a copy's wording, or show a lost word as omitted or agreed.

import ./alignment { Cut }
import ./collation { Collation, Witness }
import ./lost_words { Losses }
import ./omissions { Omission }
import ./protection { is_protected, protect, reads_as_lost }
import ./wording { Change, Span, Token, apply, has_gap, is_in_order, wording_to }

// `losses` says which words of the passage each witness has lost, and `omitted` which it omits.
pub data Draft { collation: Collation, losses: List<Losses>, omitted: List<List<Omission>> }

// Divides each copy's changes as proposed, as far as its lost and omitted words allow.
pub fn Draft.regroup(edit self, proposals: [List<Change>]) {
  proved require @is_sound()

  spec before = old @collation
  claim @is_sound() and @losses == old @losses
  claim @collation.passage == before.passage and @collation.witnesses.size == before.witnesses.size
  claim every at, witness in @collation.witnesses {
    reads_alike(@collation.passage, witness, before.passage, before.witnesses[at])
  }

  for at, proposal in proposals {
    edit witness = @collation.witnesses[at]
    if proposal == witness.changes { continue }
    tokens = apply(@collation.passage, witness.changes)
    cuts = alignment.cuts_around(proposal)
    witness.changes = notes_for(@collation.passage, tokens, @losses[at], @omitted[at], cuts)
  }
}

// Returns a copy's changes, divided at these cuts as far as its lost and omitted words allow.
pub fn notes_for(
  passage: [Token],
  tokens: [Token],
  losses: Losses,
  omitted: [Omission],
  cuts: [Cut],
) -> List<Change> {
  proved require losses.fits(passage, tokens)
  claim wording_to(passage, result, passage.size) == tokens
  claim if not has_gap(passage) { shows_losses(passage, result, losses.certain) }

  differences(passage, tokens, protect(passage, tokens, losses, omitted, cuts))
}

// Returns a change for each stretch between cuts where the two differ.
fn differences(passage: [Token], tokens: [Token], take cuts: List<Cut>) -> List<Change> {
  claim wording_to(passage, result, passage.size) == tokens
  claim is_in_order(result)
  claim every at in 0..passage.size {
    if is_protected(passage, tokens, old cuts, at) { is_shown_lost(passage, result, at) }
  }

  cuts.push(Cut { in_passage: passage.size, in_wording: tokens.size })
  var changes = List<Change>(), last = Cut { in_passage: 0, in_wording: 0 }
  for index, cut in cuts {
    invariant if index > 0 { last == cuts[index - 1] }
    invariant is_in_order(changes)
      and every change in changes { change.span.end <= last.in_passage }
    invariant every at in 0..passage.size {
      if is_protected(passage, tokens, cuts[..index], at) { is_shown_lost(passage, changes, at) }
    }

    invariant wording_to(passage, changes, last.in_passage) == tokens[..last.in_wording]

    span = Span { start: last.in_passage, end: cut.in_passage }
    reading = tokens[last.in_wording..cut.in_wording]
    if reading != passage[span.start..span.end] { changes.push(Change { span, reading }) }
    last = cut
  }

  changes
}

pub spec fn Draft.is_sound(self) -> Bool {
  @losses.size == @collation.witnesses.size and every at, witness in @collation.witnesses {
    suits(@losses[at], @collation.passage, witness)
  }
}

// These could be the witness's losses, and its changes show them.
pub spec fn suits(losses: Losses, passage: [Token], witness: Witness) -> Bool {
  losses.fits(passage, wording_to(passage, witness.changes, passage.size))
    and if not has_gap(passage) { shows_losses(passage, witness.changes, losses.certain) }
}

pub spec fn reads_alike(
  passage: [Token],
  witness: Witness,
  other_passage: [Token],
  other: Witness,
) -> Bool {
  witness.siglum == other.siglum
    and witness.corrects == other.corrects
    and wording_to(passage, witness.changes, passage.size)
      == wording_to(other_passage, other.changes, other_passage.size)
}

// The changes are in order, and each word that's marked is shown as lost by the one that covers it.
pub spec fn shows_losses(passage: [Token], changes: [Change], is_lost: [Bool]) -> Bool {
  is_lost.size == passage.size
    and is_in_order(changes)
    and every at, mark in is_lost { not mark or is_shown_lost(passage, changes, at) }
}

pub spec fn is_shown_lost(passage: [Token], changes: [Change], at: Int) -> Bool {
  any change in changes {
    reads_as_lost(passage, change.span.start, change.span.end, change.reading, at)
  }
}
