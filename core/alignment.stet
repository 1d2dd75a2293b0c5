// Lines up a copy with a new passage, going by how each of them changes the old one.
//
// Comparing their words afresh would lose what the editor knew about where each gap lies, and could
// then show lost words as omitted.

import diff
import ./walking { Walk }
import ./wording { Change, Span, Token, has_gap }

// Fewer shared words than this don't split a note, so that a small transposition stays in one.
const min_shared_words = 3

// A place in the new passage, and the matching place in a copy's wording.
pub data Cut { in_passage: Size, in_wording: Size }

pub fn Cut.is_up_to(self, other: Cut) -> Bool {
  @in_passage <= other.in_passage and @in_wording <= other.in_wording
}

// The cut that's this many words further on, in both.
pub fn Cut.moved(self, words: Int) -> Cut {
  Cut { in_passage: @in_passage + words, in_wording: @in_wording + words }
}

pub fn Cut.at_least(self, other: Cut) -> Cut {
  Cut {
    in_passage: max(@in_passage, other.in_passage),
    in_wording: max(@in_wording, other.in_wording),
  }
}

pub fn Cut.at_most(self, other: Cut) -> Cut {
  Cut {
    in_passage: min(@in_passage, other.in_passage),
    in_wording: min(@in_wording, other.in_wording),
  }
}

// Words that the passage and a copy share.
pub data Run { start: Cut, end: Cut }

// Returns cuts in order, with one at each end of every stretch where the two may differ. Each has
// these changes to the old passage.
pub fn cuts(passage_changes: [Change], copy_changes: [Change]) -> List<Cut> {
  var found = List<Cut>()
  for Stretch { first, second } in stretches(passage_changes, copy_changes) {
    found.extend(cuts_at_ends(first.span, second.span))
  }

  found
}

// Returns a cut at each end of each change that a copy has to the passage.
pub fn cuts_around(changes: [Change]) -> List<Cut> { cuts([], changes) }

fn cuts_at_ends(in_passage: Span, in_wording: Span) -> [Cut; 2] {
  [
    Cut { in_passage: in_passage.start, in_wording: in_wording.start },
    Cut { in_passage: in_passage.end, in_wording: in_wording.end },
  ]
}

// Words of a passage that two copies may differ in.
pub data Stretch { first: Side, second: Side }

// One copy's changes in a stretch, and the span that the stretch has in its wording.
pub data Side { changes: [Change], span: Span }

// Returns each stretch where two copies may differ, given their changes to the same passage.
pub fn stretches(first: [Change], second: [Change]) -> List<Stretch> {
  var one = Walk(first), other = Walk(second)
  var found = List<Stretch>()
  while earlier(one.upcoming(), other.upcoming()) is some(next) {
    (one_before, other_before) = (one, other)
    span = take_stretch(edit one, edit other, next)
    found.push(Stretch {
      first: side(first, span, one_before, one),
      second: side(second, span, other_before, other),
    })
  }

  found
}

// What a walk has passed in going over this span of the passage.
fn side(changes: [Change], span: Span, before: Walk, after: Walk) -> Side {
  from changes

  Side {
    changes: changes[before.taken..after.taken],
    span: Span { start: before.in_wording(span.start), end: after.in_wording(span.end) },
  }
}

fn earlier(a: Span?, b: Span?) -> Span? {
  first = a else return b
  second = b else return first
  if (first.start, first.end) <= (second.start, second.end) { first } else { second }
}

// Takes the change at `first` and all that can't be told apart from it, and returns the span of the
// passage that they cover.
fn take_stretch(edit one: Walk, edit other: Walk, first: Span) -> Span {
  var span = first
  while earlier(one.upcoming(), other.upcoming()) is some(next) {
    if next != first and next.start >= span.end { break }
    _ = if one.upcoming() == next { one.next() } else { other.next() }
    span.end = max(span.end, next.end)
  }

  span
}

// All that a copy adds in one place is kept together, since notes can't give it an order otherwise.
pub fn add_cut(edit cuts: List<Cut>, cut: Cut) {
  if cuts.last() == cut { return }
  if cuts.get(cuts.size - 2)?.in_passage == cut.in_passage { _ = cuts.pop() }
  cuts.push(cut)
}

// Adds cuts at both ends of each run, and drops those that would part its words from their match.
pub fn with_runs(coarse: [Cut], runs: [Run]) -> List<Cut> {
  var found = List<Cut>(), rest = coarse
  for run in runs {
    found.extend(rest[..rest.partition_point(cut => cut.is_up_to(run.start))])
    found.extend([run.start, run.end])
    rest = rest[rest.partition_point(cut => not run.end.is_up_to(cut))..]
  }

  found + rest
}

// Adds cuts around the words that a stretch shares with the passage, to keep its notes short. A
// stretch that has a gap is left whole.
pub fn refine(passage: [Token], tokens: [Token], coarse: [Cut]) -> List<Cut> {
  var fine = List<Cut>()
  for cut in coarse {
    last = fine.last() else cut
    quoted = passage[last.in_passage..cut.in_passage]
    reading = tokens[last.in_wording..cut.in_wording]
    if quoted != reading and not has_gap(reading) {
      for agreed in agreements(passage, tokens, last, cut) { add_cut(edit fine, agreed) }
    }

    add_cut(edit fine, cut)
  }

  fine
}

// Returns cuts at both ends of each run of shared words that's long, or at one end of the stretch.
pub fn agreements(passage: [Token], tokens: [Token], from: Cut, to: Cut) -> List<Cut> {
  quoted = Span { start: from.in_passage, end: to.in_passage }
  reading = Span { start: from.in_wording, end: to.in_wording }
  var found = List<Cut>()
  for (in_passage, in_wording) in shared_runs(passage, quoted, tokens, reading) {
    [start, end] = cuts_at_ends(in_passage, in_wording)
    if start == from or end == to or in_passage.size() >= min_shared_words {
      found.extend([start, end])
    }
  }

  found
}

// Returns each run of words that two texts share within these spans, as a span of each.
pub fn shared_runs(
  first: [Token],
  in_first: Span,
  second: [Token],
  in_second: Span,
) -> List<(Span, Span)> {
  var runs = List<(Span, Span)>()
  for item in diff.items(in_first.of(first), in_second.of(second)) {
    :same(first_offset, second_offset) = item else continue
    (at, other) = (in_first.start + first_offset, in_second.start + second_offset)
    if edit runs.last() is some(run) and run.0.end == at and run.1.end == other {
      run.0.end += 1
      run.1.end += 1
    } else {
      runs.push((Span { start: at, end: at + 1 }, Span { start: other, end: other + 1 }))
    }
  }

  runs
}
