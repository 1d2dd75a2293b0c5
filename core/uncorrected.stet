// Gives a hand and what it corrects the same notes, wherever the hand corrected nothing.
//
// Each one's notes are worked out by themselves, and the base's in another way than the rest. So
// the same words could be divided differently, and the hand would be named as if it had changed
// them.

import ./alignment { Cut, Run }
import ./collation { Collation }
import ./gap_notes { narrow }
import ./kept_words { Kept }
import ./wording { Change, Token, apply }

// `fresh` has each witness's changes to the new passage, and `kept` is as `moves.find` gives it.
pub fn share_notes(
  source: Collation,
  kept: [List<Kept>],
  base: Size,
  edit fresh: List<List<Change>>,
) {
  for (guide, follower) in pairs(source, base) {
    moved = Set.of(kept[follower].map(each => each.word))
    (first, second) = (source.witnesses[guide], source.witnesses[follower])
    runs = alike(source.passage, narrow(source, first), narrow(source, second), moved)
    fresh[follower] = follow(fresh[guide], fresh[follower], runs)
  }
}

// Pairs each hand with what it corrects. The one that's nearer to the base comes first, and guides
// the other, so that the base's own notes stay as they are.
fn pairs(source: Collation, base: Size) -> List<(Size, Size)> {
  var found = List<(Size, Size)>(), hand = base
  while source.witnesses[hand].corrects is some(earlier) {
    found.push((hand, earlier))
    hand = earlier
  }

  for at, witness in source.witnesses {
    if witness.corrects is some(earlier) and not found.has((at, earlier)) {
      found.push((earlier, at))
    }
  }

  found
}

// Returns the runs of two wordings that lie between the hand's corrections. To give the same words
// in other notes is no correction, unless those notes place a gap or keep a `moved` word's move.
fn alike(passage: [Token], guide: [Change], own: [Change], moved: Set<Token>) -> List<Run> {
  (guide_tokens, tokens) = (apply(passage, guide), apply(passage, own))
  var runs = List<Run>(), start = Cut { in_passage: 0, in_wording: 0 }
  for stretch in alignment.stretches(guide, own) {
    if stretch.first == stretch.second
        or restates(guide_tokens, tokens, stretch.from, stretch.to, moved) {
      continue
    }

    if runs.last() is some(last) and start == stretch.from {
      // It may undo what's right before it, as where one replacement stands for another and an
      // addition.
      if restates(guide_tokens, tokens, last.end, stretch.to, moved) {
        start = last.start
        _ = runs.pop()
        continue
      }
    } else {
      runs.push(Run { start, end: stretch.from })
    }

    start = stretch.to
  }

  runs + [Run { start, end: Cut { in_passage: guide_tokens.size, in_wording: tokens.size } }]
}

fn restates(guide: [Token], tokens: [Token], from: Cut, to: Cut, moved: Set<Token>) -> Bool {
  reading = tokens[from.in_wording..to.in_wording]
  reading == guide[from.in_passage..to.in_passage]
    and reading.all(token => token is :word(_) and not moved.has(token))
}

// Returns `own`, but with the guide's changes for as much of each run as both can be divided at.
fn follow(guide: [Change], own: [Change], runs: [Run]) -> List<Change> {
  stretches = alignment.stretches(guide, own)
  var is_shared = List.filled(stretches.size, false)
  for run in runs {
    start = stretches.partition_point(each => not run.start.is_up_to(each.from))
    inside =
      stretches[start..][..stretches[start..].partition_point(each => each.to.is_up_to(run.end))]
    first = inside.find_where(each => lines_up(run, each.from)) else continue
    last = inside.find_last_where(each => lines_up(run, each.to)) else continue
    for at in first..last + 1 { is_shared[start + at] = true }
  }

  var changes = List<Change>()
  for at, stretch in stretches {
    changes.extend(if is_shared[at] { stretch.first } else { stretch.second })
  }

  changes
}

// Whether a cut is as far into the run in one wording as in the other.
fn lines_up(run: Run, cut: Cut) -> Bool {
  run.start.moved(cut.in_passage - run.start.in_passage) == cut
}
