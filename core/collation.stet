// A passage with each copy's changes to it, which is what a set of notes means.

import ./wording { Change, Token, apply, wording_to }

// A copy, or a hand that `corrects` the witness at an earlier index. A hand's changes include those
// that it takes over.
pub data Witness { siglum: Text, changes: List<Change>, corrects: Size? = none }

// The passage has only words. If the base is damaged, its gaps are among its own changes.
pub data Collation { passage: List<Token>, witnesses: List<Witness> }

// All that one copy reads.
pub data Wording { siglum: Text, tokens: List<Token> }

pub fn Collation.wordings(self) -> List<Wording> {
  claim @reads(result)

  @witnesses.map(witness => Wording {
    siglum: witness.siglum,
    tokens: apply(@passage, witness.changes),
  })
}

// Returns the witnesses that aren't among these sigla. A hand whose copy or earlier hand goes
// becomes a plain copy. Were it to correct a still earlier one, it would be credited with another
// hand's corrections.
pub fn Collation.without(take self, sigla: [Text]) -> Collation {
  var kept = List<Witness>(), new_indexes = List<Size?>()
  for witness in take @witnesses {
    if sigla.has(witness.siglum) {
      new_indexes.push(none)
      continue
    }

    corrects = if witness.corrects is some(earlier) { new_indexes[earlier] } else { none }
    new_indexes.push(kept.size)
    kept.push(Witness { ..witness, corrects })
  }

  Collation { passage: take @passage, witnesses: kept }
}

// Whether each copy's wording is the passage with just that copy's changes.
pub spec fn Collation.reads(self, wordings: [Wording]) -> Bool {
  wordings.size == @witnesses.size and every at, witness in @witnesses {
    wordings[at].siglum == witness.siglum
      and wordings[at].tokens == wording_to(@passage, witness.changes, @passage.size)
  }
}
