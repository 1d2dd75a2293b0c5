// Small editions of the copies A, B, C and D, for the owner's cases.

import ../apparatus { rebase }
import ../notes/edition { Edition }

pub const genesis = "In the beginning God created the heaven and the earth"

pub fn sample(notes: [Str], passage: Str = genesis) -> Edition {
  Edition { sigla: ["A", "B", "C", "D"], base: "A", passage, notes: notes.join("\n") }
}

// Makes each of these copies the base in turn.
pub fn by_way_of(bases: Str, take source: Edition) -> Edition {
  for base in bases.words() { source = rebase(source, base, :latin) }
  source
}
