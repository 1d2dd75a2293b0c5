// Works out what fresh notes have to say of each hand, so that it takes over just the rest.

import ../core/collation { Collation }
import ../core/wording { Change, Span, Token, touching }

// A variant that names a hand. Where the hand goes back to the passage's words, it repeats them.
// `undoes` is the place of an addition, if the variant is there only to set that aside.
pub data Correction { change: Change, undoes: Span? = none }

// Returns each witness's corrections, of which a plain copy has none. `word_for` gives the word
// that an addition in a place is noted at.
pub fn find(source: Collation, word_for: fn(Span) -> Span) -> List<List<Correction>> {
  var found = List.filled(source.witnesses.size, List<Correction>())

  // A later hand can't set aside part of a `txt.`, so that's divided where its variants end.
  var edges = List.filled(source.witnesses.size, Set<Size>())
  for at, hand in reverse source.witnesses {
    earlier = hand.corrects else continue
    var own_edges = replace(edit edges[at], Set())
    found[at] =
      of_hand(source.passage, source.witnesses[earlier].changes, hand.changes, own_edges, word_for)
    for each in found[at] {
      own_edges.extend([each.change.span.start, each.change.span.end])
    }

    edges[earlier].add_all(own_edges)
  }

  found
}

// Returns the words of each variant that a hand has to be named for, though what it corrects has
// the same one.
pub fn shared_but_named(source: Collation, word_for: fn(Span) -> Span) -> List<Span> {
  var words = List<Span>()
  for at, own in find(source, word_for) {
    earlier = source.witnesses[at].corrects else continue
    for Correction { change, .. } in own {
      if not has(source.witnesses[earlier].changes, change) { continue }
      words.push(if change.span.size() > 0 { change.span } else { word_for(change.span) })
    }
  }

  words
}

fn of_hand(
  passage: [Token],
  earlier: [Change],
  own: [Change],
  edges: Set<Size>,
  word_for: fn(Span) -> Span,
) -> List<Correction> {
  if earlier == own { return [] }
  if passage.is_empty() {
    return [Correction { change: own.first() else Change { ..earlier[0], reading: [] } }]
  }

  // An addition in the same place sets aside an earlier one. For the rest, the hand's variants have
  // to cover their words.
  dropped = earlier.filter(each => not has(own, each) and not is_added_over(own, each))
  var is_covered = List.filled(passage.size, false)
  struck =
    Set.of(dropped.filter(each => each.span.size() == 0).map(each => word_for(each.span).start))

  var found = List<Correction>()
  for change in own.filter(each => each.span.size() > 0) {
    Span { start, end } = change.span
    if has(earlier, change) and not struck.has(start) and not struck.has(end - 1) { continue }
    found.push(Correction { change })
    is_covered[start..end].fill(true)
  }

  for change in dropped.sorted_by(each => each.span.size() == 0) {
    undoes: Span? = if change.span.size() == 0 { change.span } else { none }
    words = if undoes is none { change.span } else { word_for(change.span) }
    for span in uncovered(words, is_covered, own, edges) {
      found.push(Correction { change: Change { span, reading: span.of(passage) }, undoes })
    }

    is_covered[words.start..words.end].fill(true)
  }

  // Those variants set aside the additions that belong to their words, even one that the hand
  // keeps.
  for change in own.filter(each => each.span.size() == 0) {
    if not has(earlier, change) or is_covered[word_for(change.span).start] {
      found.push(Correction { change })
    }
  }

  found
}

fn has(changes: [Change], change: Change) -> Bool { touching(changes, change.span).has(change) }

fn is_added_over(own: [Change], earlier: Change) -> Bool {
  earlier.span.size() == 0 and adds_at(own, earlier.span.start)
}

fn adds_at(changes: [Change], place: Size) -> Bool {
  span = Span { start: place, end: place }
  touching(changes, span).any(each => each.span == span)
}

// Returns the runs of these words that aren't covered, divided at each edge and each `own`
// addition.
fn uncovered(words: Span, is_covered: [Bool], own: [Change], edges: Set<Size>) -> List<Span> {
  var runs = List<Span>()
  for at in words.start..words.end {
    if is_covered[at] { continue }
    if edit runs.last() is some(run)
        and run.end == at
        and not edges.has(at)
        and not adds_at(own, at) {
      run.end = at + 1
    } else {
      runs.push(Span { start: at, end: at + 1 })
    }
  }

  runs
}
