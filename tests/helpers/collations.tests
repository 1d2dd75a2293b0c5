// Makes small collations, and asks what their changes say of a word.

import ../../core/collation { Collation, Witness }
import ../../core/helpers { tokens }
import ../../core/rebasing
import ../../core/wording { Change, has_gap }

// A reads as the passage does, and B and the copies after it have these changes.
pub fn collation_of(passage: Str, copies: [List<Change>]) -> Collation {
  require copies.size <= 3
  require copies.all(changes => changes.all(each => each.span.end <= passage.char_count()))

  var witnesses: List<Witness> = [Witness { siglum: "A", changes: [] }]
  for at, changes in copies {
    witnesses.push(Witness { siglum: ["B", "C", "D"][at], changes })
  }

  Collation { passage: tokens(passage), witnesses }
}

// Makes B the base of such a collation.
pub fn onto_b(passage: Str, b: List<Change>, c: List<Change>) -> Collation {
  require (b + c).all(each => each.span.end <= passage.char_count())

  rebasing.rebase(collation_of(passage, [b, c]), 1)
}

// The change that a reader would consult for the passage's word at this index.
pub fn change_at(witness: Witness, at: Int) -> read Change? {
  witness.changes.first_where(each => each.span.start <= at < each.span.end)
}

pub fn is_lost(witness: Witness, at: Int) -> Bool {
  change_at(witness, at) is some(found) and has_gap(found.reading)
}

// Whether this word is in a note that has a gap of the base's with nothing supplied for it.
pub fn is_in_shared_note(base: Witness, at: Int) -> Bool {
  change_at(base, at) is some(note) and has_gap(note.reading) and note.reading.size > 1
}
