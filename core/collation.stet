// A passage with each copy's changes to it, which is what a set of notes means.

import ./wording { Change, Token, apply }

pub data Witness { siglum: Text, changes: List<Change> }

// The passage has only words. If the base is damaged, its gaps are among its own changes.
pub data Collation { passage: List<Token>, witnesses: List<Witness> }

// All that one copy reads.
pub data Wording { siglum: Text, tokens: List<Token> }

pub fn Collation.wordings(self) -> List<Wording> {
  @witnesses.map(witness => Wording {
    siglum: witness.siglum,
    tokens: apply(@passage, witness.changes),
  })
}
