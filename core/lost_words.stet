// Follows the words that a copy has lost into a new passage.

import ./shifting { Shift }
import ./wording { Change, has_gap }

// Says of each word in the new passage whether the copy's `changes` to the old one call it lost. A
// word that can be read in the gap's own note isn't.
pub fn find(shift: Shift, changes: [Change]) -> List<Bool> {
  var is_lost = List.filled(shift.source.size, false)
  for change in changes {
    if not has_gap(change.reading) { continue }
    legible = Set.of(change.reading)
    for at in change.span.start..change.span.end { is_lost[at] = not legible.has(shift.source[at]) }
  }

  shift.carry(is_lost)
}
