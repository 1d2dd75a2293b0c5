// Lines up a copy with a new passage, going by how each of them changes the old one.
//
// Comparing their words afresh would lose what the editor knew about where each gap lies, and could
// then show lost words as omitted.

import diff
import ./wording { Change, Span, Token, has_gap }

// Fewer shared words than this don't split a note, so that a small transposition stays in one.
const min_shared_words = 3

// A place in the new passage, and the matching place in a copy's wording.
pub data Cut { in_passage: Size, in_wording: Size }

pub fn Cut.is_up_to(self, other: Cut) -> Bool {
  @in_passage <= other.in_passage and @in_wording <= other.in_wording
}

// The cut that's this many words further on, in both.
pub fn Cut.moved(self, words: Int) -> Cut {
  Cut { in_passage: @in_passage + words, in_wording: @in_wording + words }
}

pub fn Cut.at_least(self, other: Cut) -> Cut {
  Cut {
    in_passage: max(@in_passage, other.in_passage),
    in_wording: max(@in_wording, other.in_wording),
  }
}

pub fn Cut.at_most(self, other: Cut) -> Cut {
  Cut {
    in_passage: min(@in_passage, other.in_passage),
    in_wording: min(@in_wording, other.in_wording),
  }
}

// Words that the passage and a copy share.
pub data Run { start: Cut, end: Cut }

// A walk through one side's changes. `growth` is how much longer those so far have made it.
type Side { changes: [Change], taken: Size = 0, growth: Int = 0 }

// Returns cuts in order, with one at each end of every stretch where the two may differ.
pub fn cuts(passage_changes: [Change], copy_changes: [Change]) -> List<Cut> {
  var passage = Side { changes: passage_changes }, witness = Side { changes: copy_changes }
  var found = List<Cut>()
  while earlier(passage.next(), witness.next()) is some(first) {
    found.push(cut_at(first.start, passage, witness))
    end = take_stretch(edit passage, edit witness, first)
    found.push(cut_at(end, passage, witness))
  }

  found
}

// Returns a cut at each end of each change that a copy has to the passage.
pub fn cuts_around(changes: [Change]) -> List<Cut> { cuts([], changes) }

// What lies between two of those cuts, with the changes that each side has there.
pub data Stretch { from: Cut, to: Cut, first: [Change], second: [Change] }

// Returns each stretch where two copies may differ. The `first` one stands as the passage in its
// cuts.
pub fn stretches(first: [Change], second: [Change]) -> List<Stretch> {
  var one = Side { changes: first }, other = Side { changes: second }
  var found = List<Stretch>()
  while earlier(one.next(), other.next()) is some(next) {
    (from, in_first, in_second) = (cut_at(next.start, one, other), one.taken, other.taken)
    end = take_stretch(edit one, edit other, next)
    found.push(Stretch {
      from,
      to: cut_at(end, one, other),
      first: first[in_first..one.taken],
      second: second[in_second..other.taken],
    })
  }

  found
}

fn earlier(a: Span?, b: Span?) -> Span? {
  first = a else return b
  second = b else return first
  if (first.start, first.end) <= (second.start, second.end) { first } else { second }
}

// Takes the change at `first` and all that can't be told apart from it, and returns where in the
// old passage they end.
fn take_stretch(edit passage: Side, edit witness: Side, first: Span) -> Size {
  var end = first.end
  while earlier(passage.next(), witness.next()) is some(next) {
    if next != first and next.start >= end { break }
    if passage.next() == next { passage.advance() } else { witness.advance() }
    end = max(end, next.end)
  }

  end
}

fn Side.next(self) -> Span? { @changes.get(@taken)?.span }

fn Side.advance(edit self) {
  change = @changes[@taken]
  @growth += change.reading.size - change.span.size()
  @taken += 1
}

fn cut_at(old_place: Size, passage: Side, witness: Side) -> Cut {
  Cut { in_passage: old_place + passage.growth, in_wording: old_place + witness.growth }
}

// All that a copy adds in one place is kept together, since notes can't give it an order otherwise.
pub fn add_cut(edit cuts: List<Cut>, cut: Cut) {
  if cuts.last() == cut { return }
  if cuts.get(cuts.size - 2)?.in_passage == cut.in_passage { _ = cuts.pop() }
  cuts.push(cut)
}

// Adds cuts at both ends of each run, and drops those that would part its words from their match.
pub fn with_runs(coarse: [Cut], runs: [Run]) -> List<Cut> {
  var found = List<Cut>(), rest = coarse
  for run in runs {
    found.extend(rest[..rest.partition_point(cut => cut.is_up_to(run.start))])
    found.extend([run.start, run.end])
    rest = rest[rest.partition_point(cut => not run.end.is_up_to(cut))..]
  }

  found + rest
}

// Adds cuts around the words that a stretch shares with the passage, to keep its notes short. A
// stretch that has a gap is left whole.
pub fn refine(passage: [Token], tokens: [Token], coarse: [Cut]) -> List<Cut> {
  var fine = List<Cut>()
  for cut in coarse {
    last = fine.last() else cut
    quoted = passage[last.in_passage..cut.in_passage]
    reading = tokens[last.in_wording..cut.in_wording]
    if quoted != reading and not has_gap(reading) {
      for agreed in agreements(passage, tokens, last, cut) { add_cut(edit fine, agreed) }
    }

    add_cut(edit fine, cut)
  }

  fine
}

// Returns cuts at both ends of each run of shared words that's long, or at one end of the stretch.
pub fn agreements(passage: [Token], tokens: [Token], from: Cut, to: Cut) -> List<Cut> {
  var found = List<Cut>()
  for Run { start, end } in shared_runs(passage, tokens, from, to) {
    if start == from or end == to or end.in_passage - start.in_passage >= min_shared_words {
      found.extend([start, end])
    }
  }

  found
}

// Returns each run of words that the two share between these cuts.
pub fn shared_runs(passage: [Token], tokens: [Token], from: Cut, to: Cut) -> List<Run> {
  quoted = passage[from.in_passage..to.in_passage]
  reading = tokens[from.in_wording..to.in_wording]
  var runs = List<Run>()
  for item in diff.items(quoted, reading) {
    :same(in_quoted, in_reading) = item else continue
    start = Cut {
      in_passage: from.in_passage + in_quoted,
      in_wording: from.in_wording + in_reading,
    }

    end = start.moved(1)
    if runs.last() is some(run) and run.end == start {
      runs[runs.size - 1].end = end
    } else {
      runs.push(Run { start, end })
    }
  }

  runs
}
