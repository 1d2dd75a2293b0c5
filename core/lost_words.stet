// Follows the words that a copy has lost into a new passage, and keeps them from counting as
// agreed.

import ./alignment { Cut, add_cut }
import ./shifting { Shift }
import ./wording { Change, Token, has_gap }

// Says of each word in the new passage whether the copy's `changes` to the old one call it lost. A
// word that can be read in the gap's own note isn't.
pub fn find(shift: Shift, changes: [Change]) -> List<Bool> {
  var is_lost = List.filled(shift.source.size, false)
  for change in changes {
    if not has_gap(change.reading) { continue }
    legible = Set.of(change.reading)
    for at in change.span.start..change.span.end { is_lost[at] = not legible.has(shift.source[at]) }
  }

  shift.carry(is_lost)
}

// A reading with a gap may line up one of the copy's words with a lost one that's spelled alike. At
// an end of the note that would mean agreement, so this cuts off enough words as an addition.
pub fn protect(passage: [Token], tokens: [Token], is_lost: [Bool], cuts: [Cut]) -> List<Cut> {
  var safe = List<Cut>()
  for to in cuts {
    from = safe.last() else to
    quoted = passage[from.in_passage..to.in_passage]
    reading = tokens[from.in_wording..to.in_wording]
    marks = is_lost[from.in_passage..to.in_passage]
    if has_gap(reading) and marks.find(true) is some(first) {
      last = marks.find_last_where(mark => mark) else panic("one word is lost")
      var start = 0, end = reading.size
      while reading[start..].starts_with(quoted[..first + 1]) { start += 1 }
      while reading[..end].ends_with(quoted[last..]) { end -= 1 }
      add_cut(edit safe, Cut { ..from, in_wording: from.in_wording + start })
      add_cut(edit safe, Cut { ..to, in_wording: from.in_wording + end })
    }

    add_cut(edit safe, to)
  }

  safe
}
