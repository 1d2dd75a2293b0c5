// A passage with each copy's changes to it, which is what a set of notes means.

import ./wording { Change, Token, apply, wording_to }

// A copy, or a hand that `corrects` the witness at an earlier index. A hand's changes include those
// that it takes over.
pub data Witness { siglum: Text, changes: List<Change>, corrects: Size? = none }

// The passage has only words. If the base is damaged, its gaps are among its own changes.
pub data Collation { passage: List<Token>, witnesses: List<Witness> }

// All that one copy reads.
pub data Wording { siglum: Text, tokens: List<Token> }

pub fn Collation.wordings(self) -> List<Wording> {
  claim @reads(result)

  @witnesses.map(witness => Wording {
    siglum: witness.siglum,
    tokens: apply(@passage, witness.changes),
  })
}

// Returns the witnesses that aren't among these sigla. A hand whose copy or earlier hand goes
// becomes a plain copy. Were it to correct a still earlier one, it would be credited with another
// hand's corrections.
pub fn Collation.without(take self, sigla: [Text]) -> Collation {
  spec all = old @witnesses
  claim result.passage == old @passage
  claim are_kept(result.witnesses, all, sigla)
  claim sigla_of(result.witnesses) == sigla_of(all).filter(siglum => not sigla.has(siglum))
  claim if sigla.is_empty() { result == old self }

  var kept = List<Witness>(), new_indexes = List<Size?>()
  for at, witness in take @witnesses {
    invariant sigla_of(kept) == sigla_of(all[..at]).filter(siglum => not sigla.has(siglum))
    invariant if sigla.is_empty() {
      kept == all[..at]
        and new_indexes.size == at
        and every index, each in new_indexes { each == index }
    }

    if sigla.has(witness.siglum) {
      new_indexes.push(none)
      continue
    }

    corrects = if witness.corrects is some(earlier) { new_indexes[earlier] } else { none }
    new_indexes.push(kept.size)
    kept.push(Witness { ..witness, corrects })
  }

  Collation { passage: take @passage, witnesses: kept }
}

pub spec fn sigla_of(witnesses: [Witness]) -> [Text] { witnesses.map(each => each.siglum) }

// Taking witnesses out takes just their wordings out.
pub proof fn others_read_alike(
  passage: [Token],
  all: [Witness],
  kept: [Witness],
  sigla: [Text],
  before: [Wording],
  after: [Wording],
) {
  require are_kept(kept, all, sigla)
  require are_wordings(before, passage, all) and are_wordings(after, passage, kept)
  decreases all.size
  claim after == before.filter(each => not sigla.has(each.siglum))

  if all.is_empty() { return }
  last = all.size - 1
  count = if sigla.has(all[last].siglum) { kept.size } else { kept.size - 1 }
  others_read_alike(passage, all[..last], kept[..count], sigla, before[..last], after[..count])
}

// The others stay in their order, each with just the changes that it had.
spec fn are_kept(kept: [Witness], all: [Witness], sigla: [Text]) -> Bool {
  kept.map(own_part) == all.filter(each => not sigla.has(each.siglum)).map(own_part)
}

spec fn own_part(witness: Witness) -> Witness { Witness { ..witness, corrects: none } }

// Whether each copy's wording is the passage with just that copy's changes.
pub spec fn Collation.reads(self, wordings: [Wording]) -> Bool {
  are_wordings(wordings, @passage, @witnesses)
}

spec fn are_wordings(wordings: [Wording], passage: [Token], witnesses: [Witness]) -> Bool {
  wordings.size == witnesses.size and every at, witness in witnesses {
    wordings[at].siglum == witness.siglum
      and wordings[at].tokens == wording_to(passage, witness.changes, passage.size)
  }
}
