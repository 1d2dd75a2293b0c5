// Gives a hand and what it corrects the same notes, wherever the hand corrected nothing.
//
// Each one's notes are worked out by themselves, and the base's in another way than the rest. So
// the same words could be divided differently, and the hand would be named as if it had changed
// them.

import ./alignment { Stretch }
import ./collation { Collation }
import ./gap_notes { narrow }
import ./kept_words { Kept }
import ./wording { Change, Token, apply }

// A place in the guide's wording, and the matching place in the follower's.
data Place { in_guide: Size, in_follower: Size }

// Words that the two share.
data Run { start: Place, end: Place }

// `fresh` has each witness's changes to the new passage, and `kept` is as `moves.find` gives it.
pub fn share_notes(
  source: Collation,
  base: Size,
  kept: [List<Kept>],
  edit fresh: List<List<Change>>,
) {
  for (guide, follower) in pairs(source, base) {
    moved = Set.of(kept[follower].map(each => each.word))
    (first, second) = (source.witnesses[guide], source.witnesses[follower])
    runs = alike(source.passage, narrow(source, first), narrow(source, second), moved)
    fresh[follower] = follow(fresh[guide], fresh[follower], runs)
  }
}

// Pairs each hand with what it corrects. The one that's nearer to the base comes first, and guides
// the other, so that the base's own notes stay as they are.
fn pairs(source: Collation, base: Size) -> List<(Size, Size)> {
  var found = List<(Size, Size)>(), hand = base
  while source.witnesses[hand].corrects is some(earlier) {
    found.push((hand, earlier))
    hand = earlier
  }

  for at, witness in source.witnesses {
    if witness.corrects is some(earlier) and not found.has((at, earlier)) {
      found.push((earlier, at))
    }
  }

  found
}

// Returns the runs of two wordings that lie between the hand's corrections. To give the same words
// in other notes is no correction, unless those notes place a gap or keep a `moved` word's move.
fn alike(passage: [Token], guide: [Change], follower: [Change], moved: Set<Token>) -> List<Run> {
  (guide_tokens, tokens) = (apply(passage, guide), apply(passage, follower))
  var runs = List<Run>(), start = Place { in_guide: 0, in_follower: 0 }
  for stretch in alignment.stretches(guide, follower) {
    (from, to) = (start_of(stretch), end_of(stretch))
    if stretch.first.changes == stretch.second.changes
        or restates(guide_tokens, tokens, from, to, moved) {
      continue
    }

    if runs.last() is some(last) and start == from {
      // It may undo what's right before it, as where one replacement stands for another and an
      // addition.
      if restates(guide_tokens, tokens, last.end, to, moved) {
        start = last.start
        _ = runs.pop()
        continue
      }
    } else {
      runs.push(Run { start, end: from })
    }

    start = to
  }

  runs + [Run { start, end: Place { in_guide: guide_tokens.size, in_follower: tokens.size } }]
}

fn restates(guide: [Token], follower: [Token], from: Place, to: Place, moved: Set<Token>) -> Bool {
  reading = follower[from.in_follower..to.in_follower]
  reading == guide[from.in_guide..to.in_guide]
    and reading.all(token => token is :word(_) and not moved.has(token))
}

// Returns the follower's changes, but with the guide's for as much of each run as both can be
// divided at.
fn follow(guide: [Change], follower: [Change], runs: [Run]) -> List<Change> {
  stretches = alignment.stretches(guide, follower)
  var is_shared = List.filled(stretches.size, false)
  for run in runs {
    start = stretches.partition_point(each => not run.start.is_up_to(start_of(each)))
    later = stretches[start..]
    inside = later[..later.partition_point(each => end_of(each).is_up_to(run.end))]
    first = inside.find_where(each => run.lines_up(start_of(each))) else continue
    last = inside.find_last_where(each => run.lines_up(end_of(each))) else continue
    for at in first..last + 1 { is_shared[start + at] = true }
  }

  var changes = List<Change>()
  for at, stretch in stretches {
    changes.extend(if is_shared[at] { stretch.first.changes } else { stretch.second.changes })
  }

  changes
}

// The guide is a stretch's first side.
fn start_of(stretch: Stretch) -> Place {
  Place { in_guide: stretch.first.span.start, in_follower: stretch.second.span.start }
}

fn end_of(stretch: Stretch) -> Place {
  Place { in_guide: stretch.first.span.end, in_follower: stretch.second.span.end }
}

fn Place.is_up_to(self, other: Place) -> Bool {
  @in_guide <= other.in_guide and @in_follower <= other.in_follower
}

// Whether a place is as far into the run in one wording as in the other.
fn Run.lines_up(self, place: Place) -> Bool {
  place.in_guide - @start.in_guide == place.in_follower - @start.in_follower
}
