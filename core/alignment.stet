// Lines up a copy with a new passage, going by how each of them changes the old one.
//
// Comparing their words afresh would lose what the editor knew about where each gap lies, and could
// then show lost words as omitted.

import diff
import ./wording { Change, Span, Token, has_gap }

// Fewer shared words than this don't split a note, so that a small transposition stays in one.
const min_shared_words = 3

// A place in the new passage, and the matching place in a copy's wording.
pub data Cut { in_passage: Size, in_wording: Size }

// A walk through one side's changes. `growth` is how much longer those so far have made it.
type Side { changes: [Change], taken: Size = 0, growth: Int = 0 }

// Returns cuts in order, with one at each end of every stretch where the two may differ.
pub fn cuts(passage_changes: [Change], copy_changes: [Change]) -> List<Cut> {
  var passage = Side { changes: passage_changes }, witness = Side { changes: copy_changes }
  var found = List<Cut>()
  while earlier(passage.next(), witness.next()) is some(first) {
    found.push(cut_at(first.start, passage, witness))
    end = take_stretch(edit passage, edit witness, first)
    found.push(cut_at(end, passage, witness))
  }

  found
}

fn earlier(a: Span?, b: Span?) -> Span? {
  first = a else return b
  second = b else return first
  if (first.start, first.end) <= (second.start, second.end) { first } else { second }
}

// Takes the change at `first` and all that can't be told apart from it, and returns where in the
// old passage they end.
fn take_stretch(edit passage: Side, edit witness: Side, first: Span) -> Size {
  var end = first.end
  while earlier(passage.next(), witness.next()) is some(next) {
    belongs = next == first
      or next.start < end
      or (next.start == end and is_in_doubt(end, passage, witness))
    if not belongs { break }
    if passage.next() == next { passage.advance() } else { witness.advance() }
    end = max(end, next.end)
  }

  end
}

// What the new passage has at the edge of a copy's gap may have stood inside that gap, unless the
// copy can be seen to make the same change.
fn is_in_doubt(place: Size, passage: Side, witness: Side) -> Bool {
  own = witness.touching(place)
  own.any(change => has_gap(change.reading))
    and passage.touching(place).any(change => not own.has(change))
}

fn Side.touching(self, place: Size) -> [Change] {
  start = @changes.partition_point(change => change.span.end < place)
  @changes[start..@changes.partition_point(change => change.span.start <= place)]
}

fn Side.next(self) -> Span? { @changes.get(@taken)?.span }

fn Side.advance(edit self) {
  change = @changes[@taken]
  @growth += change.reading.size - change.span.size()
  @taken += 1
}

fn cut_at(old_place: Size, passage: Side, witness: Side) -> Cut {
  Cut { in_passage: old_place + passage.growth, in_wording: old_place + witness.growth }
}

// All that a copy adds in one place is kept together, since notes can't give it an order otherwise.
fn add_cut(edit cuts: List<Cut>, cut: Cut) {
  if cuts.get(cuts.size - 2)?.in_passage == cut.in_passage { _ = cuts.pop() }
  cuts.push(cut)
}

// Adds cuts around the words that a stretch shares with the passage, to keep its notes short. A
// stretch that has a gap is left whole.
pub fn refine(passage: [Token], tokens: [Token], coarse: [Cut]) -> List<Cut> {
  var fine = List<Cut>(), last = Cut { in_passage: 0, in_wording: 0 }
  for cut in coarse {
    quoted = passage[last.in_passage..cut.in_passage]
    reading = tokens[last.in_wording..cut.in_wording]
    if quoted != reading and not has_gap(reading) {
      for (start, end) in shared_runs(quoted, reading, last) {
        if start == last or end == cut or end.in_passage - start.in_passage >= min_shared_words {
          add_cut(edit fine, start)
          add_cut(edit fine, end)
        }
      }
    }

    add_cut(edit fine, cut)
    last = cut
  }

  fine
}

// Returns both ends of each run of words that the two share, given that they begin at `origin`.
fn shared_runs(quoted: [Token], reading: [Token], origin: Cut) -> List<(Cut, Cut)> {
  var runs = List<(Cut, Cut)>()
  for item in diff.items(quoted, reading) {
    :same(in_quoted, in_reading) = item else continue
    start = Cut {
      in_passage: origin.in_passage + in_quoted,
      in_wording: origin.in_wording + in_reading,
    }

    end = Cut { in_passage: start.in_passage + 1, in_wording: start.in_wording + 1 }
    if runs.last() is some(run) and run.1 == start {
      runs[runs.size - 1].1 = end
    } else {
      runs.push((start, end))
    }
  }

  runs
}
