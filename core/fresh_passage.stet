// Decides what a fresh passage has: the new base's words, and the old ones where it has lost them.

import ./gap_notes { disputed }
import ./wording { Change, Token, is_illegible }

// Returns the changes that make the fresh passage from the old one, given the new base's.
pub fn edits(passage: [Token], changes: [Change]) -> List<Change> {
  claim result == printed(passage, changes)

  changes.filter_map(change => legible(gap_notes.trim(passage, change)))
}

// What one of the new base's changes does to the passage. Where none of it can be read, the old
// words stay, so that the other copies' notes have something to quote.
pub fn legible(change: Change) -> Change? {
  reading = change.reading.filter(token => token is :word(_))
  if reading.is_empty() and not change.reading.is_empty() { return none }
  Change { span: change.span, reading }
}

// The base's changes as its passage prints them: without their gaps, and leaving the old words
// where it has nothing but gaps for them.
pub spec fn printed(passage: [Token], changes: [Change]) -> [Change] {
  changes.filter_map(change => printed_change(disputed(passage, change)))
}

spec fn printed_change(change: Change) -> Change? {
  if is_illegible(change.reading) { return none }
  Change { ..change, reading: change.reading.filter(token => token is not :gap(_)) }
}

// A base that has lost nothing is printed as it reads.
pub proof fn whole_copy_is_printed(passage: [Token], changes: [Change]) {
  require every change in changes, token in change.reading { token is :word(_) }
  claim printed(passage, changes) == changes
}
