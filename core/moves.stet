// Keeps the move of a lost word in one note.
//
// Moves have no mark. Written as an omission and an addition, the word would be a new one to a
// later base, and the copy that has lost it would be said to omit it there.

import ./alignment { Cut }
import ./collation { Collation }
import ./gap_notes { trim }
import ./kept_words { Kept }
import ./lost_words { called_lost }
import ./shifting { Shift }
import ./wording { Change, Span, Token, has_gap, has_word }

// Returns for each copy the words that its readings keep or move, where one of those is lost.
pub fn find(source: Collation) -> List<List<Kept>> {
  passage = source.passage
  notes = source.witnesses.map(witness => witness.changes.map(change => trim(passage, change)))
  losses = notes.map(own => called_lost(passage, own))

  // Comparing spellings is slow, so it's only done where some copy has a gap.
  is_under_gap = under_gaps(passage.size, notes)
  notes.map(own => own.flat_map(change => {
    meets_gap = is_under_gap[change.span.start..change.span.end].has(true)
    if meets_gap { kept_by(passage, change, losses) } else { [] }
  }))
}

// Says of each word in the passage whether any copy's note on a gap covers it.
fn under_gaps(size: Size, notes: [List<Change>]) -> List<Bool> {
  var marks = List.filled(size, false)
  for own in notes {
    for Change { span, reading } in own {
      if has_gap(reading) { marks[span.start..span.end].fill(true) }
    }
  }

  marks
}

fn kept_by(passage: [Token], change: Change, losses: [List<Bool>]) -> List<Kept> {
  if not has_word(change.reading) or change.reading == change.span.of(passage) { return [] }

  var words = List<Kept>()
  for at, origin in take kept_words.origins(passage, change) {
    if origin.places.is_empty() { continue }
    is_lost = losses.any(marks => origin.is_lost(marks))
    words.push(Kept { word: change.reading[at], places: take origin.places, is_lost })
  }

  if words.any(word => word.is_lost) { words } else { [] }
}

// The new passage and a copy each have the same old word right after `at`. `places` are all that
// the passage has for it.
data Tie { at: Cut, places: List<Size>, is_lost: Bool }

// Returns a copy's cuts without those that split a move, whether that's its own or the new base's.
// `shift` leads from the old passage to the new one, and `own` to the copy's wording. `is_lost`
// says which words of the new passage this copy has lost.
pub fn join(
  shift: Shift,
  own: Shift,
  kept_by_base: [Kept],
  kept_by_copy: [Kept],
  is_lost: [Bool],
  cuts: [Cut],
) -> List<Cut> {
  lineup = Lineup(own.passage, cuts)
  own_ties = lineup.ties(kept_by_copy, shift, own)
  base_ties = lineup.ties(kept_by_base, shift, own)

  // A note that mixes words with a gap gets nothing supplied, so only the copy's own move of a lost
  // word may join one.
  own_lost_ties = own_ties.filter(tie => tie.is_lost)
  legible_ties = (own_ties + base_ties).filter(tie => lineup.is_legible(tie))
  lost_limits = Limits(shift.passage.size, own_lost_ties + legible_ties.filter(tie => tie.is_lost))

  // Either half of a transposition can be seen as the one that moves, so the words that change
  // places with a lost one stay in its note too.
  swapped_ties = legible_ties.filter(tie => not lost_limits.allow(tie.at))
  swapped_limits = Limits(shift.passage.size, swapped_ties)

  off_gaps = own_lost_ties.filter_map(tie => lineup.off_gap(tie, is_lost))
  joined = lost_limits.filter(cuts.filter(cut => swapped_limits.allow(cut)) + off_gaps)
  part_lookalikes(shift.passage, own.passage, own_lost_ties, lost_limits, joined)
}

// Cuts that line a copy up with the new passage, from start to end. `gaps_before` counts the
// stretches with a gap that come before each cut.
type Lineup { cuts: [Cut], gaps_before: List<Size> }

fn Lineup.new(tokens: [Token], cuts: [Cut]) -> Lineup {
  var gaps_before: List<Size> = [0]
  for at in 1..cuts.size {
    reading = tokens[cuts[at - 1].in_wording..cuts[at].in_wording]
    gaps_before.push(gaps_before[at - 1] + if has_gap(reading) { 1 } else { 0 })
  }

  Lineup { cuts, gaps_before }
}

// Returns a tie for each word that both sides still have, between its two nearest places.
fn Lineup.ties(self, words: [Kept], shift: Shift, own: Shift) -> List<Tie> {
  (in_passage, in_wording) = (carried(shift, words), carried(own, words))
  var ties = List<Tie>()
  for index, word in words {
    places = in_passage[index]
    nearest = places
      .flat_map(at => in_wording[index].map(other => Cut { in_passage: at, in_wording: other }))
      .min_by(pair => (@quoting(pair) - @giving(pair)).abs())
    if nearest is some(at) { ties.push(Tie { at, places, is_lost: word.is_lost }) }
  }

  ties
}

// Returns the places that each of these words has after a shift.
fn carried(shift: Shift, words: [Kept]) -> List<List<Size>> {
  var marks = List.filled(shift.source.size, -1), places = List.filled(words.size, List<Size>())
  for index, word in words {
    for at in word.places { marks[at] = index }
  }

  // A move is followed even if it writes its word differently.
  for at, index in shift.carry(marks, -1, :respelled) {
    if index >= 0 { places[index].push(at) }
  }

  places
}

// The index of the stretch that quotes the passage's next word.
fn Lineup.quoting(self, word: Cut) -> Size {
  @cuts.partition_point(cut => cut.in_passage <= word.in_passage) - 1
}

// The index of the stretch that gives the copy's next word.
fn Lineup.giving(self, word: Cut) -> Size {
  @cuts.partition_point(cut => cut.in_wording <= word.in_wording) - 1
}

// Whether one note could have both of a tie's places, and no gap.
fn Lineup.is_legible(self, tie: Tie) -> Bool {
  (quoting, giving) = (@quoting(tie.at), @giving(tie.at))
  @gaps_before[min(quoting, giving)] == @gaps_before[max(quoting, giving) + 1]
}

// Returns a cut that takes the passage's word out from under the edge of the copy's gap, if no lost
// word would come with it. The move then needn't join the gap's note.
fn Lineup.off_gap(self, tie: Tie, is_lost: [Bool]) -> Cut? {
  (quoting, giving, word) = (@quoting(tie.at), @giving(tie.at), tie.at.in_passage)
  (from, to) = (@cuts[quoting], @cuts[quoting + 1])
  if @gaps_before[quoting] == @gaps_before[quoting + 1] { return none }
  if giving < quoting and not is_lost[from.in_passage..word + 1].has(true) {
    return Cut { ..from, in_passage: word + 1 }
  }

  if quoting < giving and not is_lost[word..to.in_passage].has(true) {
    return Cut { ..to, in_passage: word }
  }

  none
}

// A word no longer counts as moved once its quotation has another that's spelled alike, so this
// ends the note on each of these ties short of any such word.
fn part_lookalikes(
  passage: [Token],
  tokens: [Token],
  take ties: List<Tie>,
  limits: Limits,
  cuts: [Cut],
) -> List<Cut> {
  ties.sort_by(tie => tie.at.in_passage)
  var parted: List<Cut> = [cuts[0]], rest = ties[..]
  for at in 1..cuts.size {
    (from, to) = (cuts[at - 1], cuts[at])
    here = rest[..rest.partition_point(tie => tie.at.in_passage < to.in_passage)]
    rest = rest[here.size..]

    span = Span { start: from.in_passage, end: to.in_passage }
    reading = tokens[from.in_wording..to.in_wording]
    if not here.is_empty() and not has_gap(reading) and reading != span.of(passage) {
      ends = lookalike_cuts(passage, tokens, span, here, limits)
      if not ends.is_empty() {
        pieces = join_omissions([from] + ends + [to])
        parted.append(limits.filter(alignment.refine(passage, tokens, pieces)))
      }
    }

    parted.push(to)
  }

  parted
}

// Returns a cut beside each word in a span that's only spelled like a tied one, on that one's side.
// If the copy writes the tied word differently, that goes by their bare spelling.
fn lookalike_cuts(
  passage: [Token],
  tokens: [Token],
  span: Span,
  ties: [Tie],
  limits: Limits,
) -> List<Cut> {
  by_word = Map.of(ties, tie => (passage[tie.at.in_passage], tie))
  respelled = ties.filter(tie => passage[tie.at.in_passage] != tokens[tie.at.in_wording])
  by_bare = Map.of(respelled, tie => (passage[tie.at.in_passage].bare(), tie))
  var cuts = List<Cut>()
  for at in span.start..span.end {
    tie = by_word.get(passage[at]) else by_bare.get(passage[at].bare()) else continue
    if tie.places.has(at) { continue }
    if tie.at.in_passage < at {
      cuts.push(Cut { in_passage: at, in_wording: limits.first[at] })
    } else {
      cuts.push(Cut { in_passage: at + 1, in_wording: limits.last[at + 1] })
    }
  }

  limits.filter(cuts)
}

// Drops each cut that has an omission on both sides.
fn join_omissions(cuts: [Cut]) -> List<Cut> {
  var joined = List<Cut>()
  for cut in cuts {
    if joined.get(joined.size - 2)?.in_wording == cut.in_wording { _ = joined.pop() }
    joined.push(cut)
  }

  joined
}

// For each place in the passage, the first and the last in the wording where a cut splits no tie.
type Limits { first: List<Int>, last: List<Int> }

fn Limits.new(size: Size, ties: [Tie]) -> Limits {
  var first = List.filled(size + 1, 0), last = List.filled(size + 1, Int.max_value())
  for tie in ties {
    Cut { in_passage, in_wording } = tie.at
    first[in_passage + 1] = max(first[in_passage + 1], in_wording + 1)
    last[in_passage] = min(last[in_passage], in_wording)
  }

  for at in 0..size { first[at + 1] = max(first[at + 1], first[at]) }
  for at in reverse 0..size { last[at] = min(last[at], last[at + 1]) }
  Limits { first, last }
}

fn Limits.allow(self, cut: Cut) -> Bool {
  @first[cut.in_passage] <= cut.in_wording <= @last[cut.in_passage]
}

// Returns the cuts that are allowed, in order. Of two that cross, it keeps the first.
fn Limits.filter(self, cuts: [Cut]) -> List<Cut> {
  var rising = List<Cut>()
  for cut in cuts.sorted_by(each => (each.in_passage, each.in_wording)) {
    if @allow(cut) and (rising.last() else cut).is_up_to(cut) { rising.push(cut) }
  }

  rising
}
