// Follows the words that a copy has lost into a new passage.

import ./gap_notes
import ./shifting { Shift }
import ./wording { Change, Span, Token, has_gap, has_word, touching }

// A mark for each word of the new passage. The notes leave no doubt about the `certain` ones, and
// `likely` adds those that are only spelled like a lost word that the new base replaces.
pub data Losses { certain: List<Bool>, likely: List<Bool> }

// `edits` made the new passage from the old one, and `changes` are the copy's to the old one.
pub fn find(shift: Shift, edits: [Change], changes: [Change]) -> Losses {
  notes = changes.map(change => gap_notes.trim(shift.source, change))
  is_lost = called_lost(shift.source, notes)
  certain = follow(shift.source, edits, notes, is_lost)
  carried = shift.carry(is_lost)
  Losses { certain, likely: List.filled_by(certain.size, at => certain[at] or carried[at]) }
}

// Says of each word in the passage whether a copy's notes call it lost. A word that can be read in
// the gap's own note isn't.
fn called_lost(passage: [Token], notes: [Change]) -> List<Bool> {
  var is_lost = List.filled(passage.size, false)
  for note in notes {
    if not has_gap(note.reading) { continue }
    legible = Set.of(note.reading)
    for at in note.span.start..note.span.end {
      if not legible.has(passage[at]) { is_lost[at] = true }
    }
  }

  is_lost
}

// Given `is_lost` for the old passage, says which words of the new one are lost for certain.
fn follow(passage: [Token], edits: [Change], notes: [Change], is_lost: [Bool]) -> List<Bool> {
  var marks = List<Bool>(), done: Size = 0
  for change in edits {
    marks.extend(is_lost[done..change.span.start])
    if lies_in_gap(change.span, edits, notes) {
      marks.grow_by(change.reading.size, true)
    } else {
      marks.append(
        kept(change.span.of(passage), is_lost[change.span.start..change.span.end], change.reading)
      )
    }

    done = change.span.end
  }

  marks.extend(is_lost[done..])
  marks
}

// Whether one of the new base's changes is in a gap, or at its edge. If another change stands
// beside it, its words may be matched with the copy's, so they aren't lost for certain.
fn lies_in_gap(span: Span, edits: [Change], notes: [Change]) -> Bool {
  [note] = touching(notes, span) else return false
  not has_word(note.reading)
    and has_gap(note.reading)
    and span.within(note.span) == span
    and touching(edits, span).size == 1
}

// Says of each word in a reading whether its spelling shows it to be a lost word of the quotation.
fn kept(quoted: [Token], is_lost: [Bool], reading: [Token]) -> List<Bool> {
  if not is_lost.has(true) { return List.filled(reading.size, false) }
  var is_always_lost = Map<Token, Bool>(), counts = Map<Token, Int>()
  for at, word in quoted {
    is_always_lost[word] = is_lost[at] and (is_always_lost.get(word) else true)
  }

  for word in reading { counts.increment(word) }
  reading.map(word => counts[word] == 1 and (is_always_lost.get(word) else false))
}
