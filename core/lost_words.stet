// Follows the words that a copy has lost into a new passage.

part lost_words_proof

import ./fresh_passage { printed }
import ./gap_notes { disputed }
import ./kept_words { bare_words }
import ./shifting { Shift }
import ./wording {
  Change, Span, Token, has_gap, has_word, is_illegible, is_in_order, stretch, touches, touching,
  wording_to,
}

// A mark for each word of the new passage. The notes leave no doubt about the `certain` ones, and
// `likely` adds those that are only spelled like a lost word that the new base replaces.
pub data Losses { certain: List<Bool>, likely: List<Bool> }

// `edits` made the new passage from the old one, and `changes` are the copy's to the old one.
pub fn find(shift: Shift, edits: [Change], changes: [Change]) -> Losses {
  proved require is_in_order(edits) and is_in_order(changes)
  claim result.certain == lost_in_fresh(shift.source, edits, changes)
  claim result.are_consistent()

  notes = changes.map(change => gap_notes.trim(shift.source, change))
  is_lost = called_lost(shift.source, notes)
  certain = follow(shift.source, edits, notes, is_lost)

  // Respelled words are left to `certain`, which excepts those that the copy legibly has.
  carried = shift.carry(is_lost, false, :as_written)
  Losses { certain, likely: List.filled_by(certain.size, at => certain[at] or carried[at]) }
}

// Says of each word in the passage whether a copy's notes call it lost. A word that can be read in
// the gap's own note isn't.
pub fn called_lost(passage: [Token], notes: [Change]) -> List<Bool> {
  claim result.size == passage.size
  claim every at, mark in result { mark == calls_lost(passage, notes, at) }

  var is_lost = List.filled(passage.size, false)
  for note in notes {
    if not has_gap(note.reading) { continue }
    legible = Set.of(note.reading)
    for at in note.span.start..note.span.end {
      if not legible.has(passage[at]) { is_lost[at] = true }
    }
  }

  is_lost
}

// Given `is_lost` for the old passage, says which words of the new one are lost for certain.
fn follow(passage: [Token], edits: [Change], notes: [Change], is_lost: [Bool]) -> List<Bool> {
  proved require is_in_order(edits) and is_in_order(notes)
  proved require is_lost.size == passage.size
  proved require every at, mark in is_lost { mark == calls_lost(passage, notes, at) }
  claim result == lost_to(passage, edits, notes, edits.size, passage.size)

  var marks = List<Bool>(), done: Size = 0
  for index, change in edits {
    invariant done == if index == 0 { 0 } else { edits[index - 1].span.end }
    invariant marks == lost_to(passage, edits, notes, index, done)

    marks.extend(is_lost[done..change.span.start])
    if lies_in_gap(change.span, edits, notes) {
      marks.grow_by(change.reading.size, true)
    } else {
      marks.append(lost_in_reading(passage, notes, is_lost, change))
    }

    done = change.span.end
  }

  marks.extend(is_lost[done..])
  marks
}

// Whether one of the new base's changes is in a gap, or at its edge. If another change stands
// beside it, its words may be matched with the copy's, so they aren't lost for certain.
fn lies_in_gap(span: Span, edits: [Change], notes: [Change]) -> Bool {
  claim if is_in_order(edits) and is_in_order(notes) {
    result == is_alone_in_gap(span, edits, notes)
  }

  [note] = touching(notes, span) else return false
  not has_word(note.reading)
    and has_gap(note.reading)
    and span.within(note.span) == span
    and touching(edits, span).size == 1
}

// Says of each word in one of the new base's readings whether it's a lost word that's kept or
// moved.
fn lost_in_reading(
  passage: [Token],
  notes: [Change],
  is_lost: [Bool],
  change: Change,
) -> List<Bool> {
  proved require is_in_order(notes) and is_lost.size == passage.size
  claim result == change.reading.map(
    word => is_kept(passage, notes, is_lost[change.span.start..change.span.end], change, word)
  )

  Change { span, reading } = change
  if not is_lost[span.start..span.end].has(true) { return List.filled(reading.size, false) }

  origins = kept_words.origins(passage, change)
  near = touching(notes, span)
  List.filled_by(
    reading.size,
    at => origins[at].is_lost(is_lost)
      and not (origins[at].is_respelled and is_legible(passage, near, span, reading[at])),
  )
}

// A partly legible reading may have the new base's word, where the passage spells it another way.
// Taken for lost, that word would be added beside the gap, and printed twice.
fn is_legible(passage: [Token], notes: [Change], span: Span, word: Token) -> Bool {
  claim result == has_legibly(passage, notes, span, word)

  notes.any(
    note => note.reading.has(word)
      and note.span.within(span).of(passage).any(each => each.bare() == word.bare())
  )
}

// Whether these could be the losses of a copy that has `tokens` for this passage.
pub spec fn Losses.fits(self, passage: [Token], tokens: [Token]) -> Bool {
  @certain.size == passage.size
    and @are_consistent()
    and if @certain.has(true) {
      any token in tokens { token is :gap(_) }
    }
}

pub spec fn Losses.are_consistent(self) -> Bool {
  @likely.size == @certain.size and every at, mark in @certain { not mark or @likely[at] }
}

// Says of each word in the fresh passage whether a copy's `changes` to the old one leave no doubt
// that it has lost that word. `edits` made the one passage from the other.
pub spec fn lost_in_fresh(passage: [Token], edits: [Change], changes: [Change]) -> [Bool] {
  claim result.size == wording_to(passage, edits, passage.size).size
  claim if result.has(true) {
    any change in changes, token in change.reading { token is :gap(_) }
  }

  lost_to(
    passage,
    edits,
    changes.map(change => disputed(passage, change)),
    edits.size,
    passage.size,
  )
}

// The same for the old passage's first `end` words, which have the first `count` edits. It goes as
// `wording_to` does, with a mark in place of each word.
spec fn lost_to(
  passage: [Token],
  edits: [Change],
  notes: [Change],
  count: Int,
  end: Int,
) -> [Bool] {
  claim if 0 <= count <= edits.size { result.size == wording_to(passage, edits[..count], end).size }
  claim if result.has(true) {
    any note in notes, token in note.reading { token is :gap(_) }
  }

  change = edits.get(count - 1) else return lost_between(passage, notes, 0, end)
  Change { span, reading } = change
  is_lost = lost_between(passage, notes, span.start, span.end)
  lost_to(passage, edits, notes, count - 1, span.start)
    + reading.map(
      word => is_alone_in_gap(span, edits, notes) or is_kept(passage, notes, is_lost, change, word)
    )
    + lost_between(passage, notes, span.end, end)
}

spec fn lost_between(passage: [Token], notes: [Change], start: Int, end: Int) -> [Bool] {
  if not 0 <= start <= end <= passage.size { return [] }
  range_list(start, end).map(at => calls_lost(passage, notes, at))
}

// A note with a gap covers this word, and doesn't give it as legible.
spec fn calls_lost(passage: [Token], notes: [Change], at: Int) -> Bool {
  any note in notes {
    note.span.start <= at < note.span.end
      and (any token in note.reading { token is :gap(_) })
      and passage.get(at) is some(word)
      and not note.reading.has(word)
  }
}

// The span is under a note that has only gaps, or at its edge, and no other change touches it.
spec fn is_alone_in_gap(span: Span, edits: [Change], notes: [Change]) -> Bool {
  edits.count(change => touches(change.span, span)) == 1
    and notes.filter(note => touches(note.span, span)) is [note]
    and note.span.start <= span.start
    and span.end <= note.span.end
    and is_illegible(note.reading)
}

// A reading keeps or moves this lost word, as it's written or when words are compared bare.
spec fn is_kept(
  passage: [Token],
  notes: [Change],
  is_lost: [Bool],
  change: Change,
  word: Token,
) -> Bool {
  Change { span, reading } = change
  quoted = stretch(passage, span.start, span.end)
  keeps_lost_word(quoted, is_lost, reading, word)
    or (keeps_lost_word(bare_words(quoted), is_lost, bare_words(reading), word.bare())
      and not has_legibly(passage, notes, span, word))
}

// A reading has this word once, and its quotation has it too, but only where it's lost.
spec fn keeps_lost_word(quoted: [Token], is_lost: [Bool], reading: [Token], word: Token) -> Bool {
  reading.count_of(word) == 1
    and quoted.has(word)
    and every at, each in quoted { each != word or is_lost.get(at) == true }
}

// Where the span has this word in another spelling, the copy's note gives it in this very one.
spec fn has_legibly(passage: [Token], notes: [Change], span: Span, word: Token) -> Bool {
  any note in notes, at in max(span.start, note.span.start)..min(span.end, note.span.end) {
    note.reading.has(word) and passage.get(at) is some(each) and each.bare() == word.bare()
  }
}

// The fresh passage has the old one's word at this index, in a place that's marked as lost.
pub spec fn is_followed(passage: [Token], edits: [Change], changes: [Change], at: Int) -> Bool {
  any place, word in wording_to(passage, edits, passage.size) {
    passage.get(at) == word and lost_in_fresh(passage, edits, changes).get(place) == true
  }
}

// A note that has nothing but gaps covers this word.
pub spec fn is_on_lost_leaf(changes: [Change], at: Int) -> Bool {
  any change in changes {
    change.span.start <= at < change.span.end and is_illegible(change.reading)
  }
}

// No note covers this word, but for one that has nothing but gaps.
pub spec fn is_left_alone(changes: [Change], at: Int) -> Bool {
  every change in changes {
    if change.span.start <= at < change.span.end { is_illegible(change.reading) }
  }
}
