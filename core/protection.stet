// Keeps a copy's lost words under its gaps, and its omitted words out of them, whatever cuts are
// proposed for its notes.

import ./alignment { Cut, add_cut }
import ./lost_words { Losses }
import ./omissions { Omission }
import ./wording { Span, Token, has_gap, stretch }

// Returns cuts under which no word that's lost for certain counts as omitted, replaced or agreed,
// and no word that's `omitted` is under a gap, unless that has to grow over a move.
pub fn protect(
  passage: [Token],
  tokens: [Token],
  losses: Losses,
  omitted: [Omission],
  cuts: [Cut],
) -> List<Cut> {
  proved require losses.fits(passage, tokens)
  claim if not has_gap(passage) {
    every at, is_lost in losses.certain { not is_lost or is_protected(passage, tokens, result, at) }
  }

  whole = with_ends(passage, tokens, omissions.set_apart(tokens, omitted, cuts))
  var covering = widen_gaps(tokens, losses.certain, omitted, whole)
  if covering != whole {
    // What's left beside a wider gap may still be mostly agreed.
    refined = alignment.refine(passage, tokens, covering)
    covering = widen_gaps(tokens, losses.certain, omitted, with_ends(passage, tokens, refined))
  }

  cut_off_lookalikes(passage, tokens, losses.likely, covering)
}

fn with_ends(passage: [Token], tokens: [Token], cuts: [Cut]) -> List<Cut> {
  [Cut { in_passage: 0, in_wording: 0 }]
    + cuts
    + [Cut { in_passage: passage.size, in_wording: tokens.size }]
}

// Stretches the nearest gap over each lost word that isn't under one. The copy's words that the gap
// passes over become an addition at its edge.
fn widen_gaps(tokens: [Token], is_lost: [Bool], omitted: [Omission], cuts: [Cut]) -> List<Cut> {
  proved require cuts.size > 0 and cuts[0].in_passage == 0 and cuts[0].in_wording == 0
  proved require cuts[cuts.size - 1].in_passage == is_lost.size
    and cuts[cuts.size - 1].in_wording == tokens.size
  claim if has_gap(tokens) {
    every at, mark in is_lost { not mark or is_under_gap(tokens, result, at) }
  }

  var covering = List<Cut>(), first = 0
  for last, cut in cuts {
    invariant 0 <= first <= last and covering.size == first
    invariant if last == cuts.size { first == last }
    invariant if first == 0 {
      every i in 0..cuts[last].in_wording { tokens.get(i) is not some(:gap(_)) }
    }

    invariant if 0 < first < cuts.size { has_gap_between(tokens, covering[first - 1], cuts[first]) }
    invariant if first > 0 {
      every at, mark in is_lost {
        if mark
            and (at < covering[first - 1].in_passage or (first == cuts.size and has_gap(tokens))) {
          is_under_gap(tokens, covering, at)
        }
      }
    }

    next = cuts.get(last + 1)
    if next is some(to) and not has_gap(tokens[cut.in_wording..to.in_wording]) { continue }

    // The copy is legible from the first cut to the last. The gap on each side takes a share.
    legible = Span { start: cuts[first].in_passage, end: cut.in_passage }
    border = if first == 0 {
      legible.start
    } else if next is none {
      legible.end
    } else {
      omissions.border_in(omitted, legible)
    }

    clear = clear_around(is_lost, legible, border)
    covering.append(cuts[first..last + 1].map(each => Cut {
      ..each,
      in_passage: each.in_passage.clamp(clear.start, clear.end),
    }))

    first = last + 1
  }

  covering
}

// The longest span around a place that has no lost word, and stays within the bounds.
fn clear_around(is_lost: [Bool], bounds: Span, place: Size) -> Span {
  require bounds.start <= place <= bounds.end
  claim bounds.start <= result.start <= place <= result.end <= bounds.end
  claim every at in result.start..result.end { is_lost.get(at) == false }

  var start = place, end = place
  while start > bounds.start and not is_lost[start - 1] { start -= 1 }
  while end < bounds.end and not is_lost[end] { end += 1 }
  Span { start, end }
}

// A reading with a gap may line up one of the copy's words with a lost one that's spelled alike. At
// an end of the note that would mean agreement, so this cuts off enough words as an addition.
fn cut_off_lookalikes(
  passage: [Token],
  tokens: [Token],
  is_lost: [Bool],
  cuts: [Cut],
) -> List<Cut> {
  claim if not has_gap(passage) {
    every at, mark in is_lost {
      if mark and is_under_gap(tokens, cuts, at) { is_protected(passage, tokens, result, at) }
    }
  }

  var safe = List<Cut>()
  for index, to in cuts {
    invariant safe.last() == cuts.get(index - 1)
    invariant every i in 1..safe.size { safe[i - 1].in_passage <= safe[i].in_passage }
    invariant if not has_gap(passage) {
      every at, mark in is_lost {
        if mark and is_under_gap(tokens, cuts[..index], at) {
          is_protected(passage, tokens, safe, at)
        }
      }
    }

    from = safe.last() else to
    quoted = passage[from.in_passage..to.in_passage]
    reading = tokens[from.in_wording..to.in_wording]
    marks = is_lost[from.in_passage..to.in_passage]
    if has_gap(reading) and marks.has(true) {
      rest = without_lookalikes(quoted, marks, reading)
      (start, end) = (
        Cut { ..from, in_wording: from.in_wording + rest.start },
        Cut { ..to, in_wording: from.in_wording + rest.end },
      )

      add_cut(edit safe, start)
      add_cut(edit safe, end)
      prove safe[safe.size - 2] == start and safe[safe.size - 1] == end
    }

    add_cut(edit safe, to)
  }

  safe
}

// Returns the part of a reading with a gap that repeats no lost word at either end of the
// quotation.
fn without_lookalikes(quoted: [Token], is_lost: [Bool], reading: [Token]) -> Span {
  proved require is_lost.size == quoted.size
  claim result.end <= reading.size
  claim if has_gap(reading) and not has_gap(quoted) {
    every at, mark in is_lost {
      not mark or reads_as_lost(quoted, 0, quoted.size, result.of(reading), at)
    }
  }

  first = is_lost.find(true) else panic("one word is lost")
  last = is_lost.find_last_where(mark => mark) else panic("one word is lost")
  var start = 0, end = reading.size
  while reading[start..].starts_with(quoted[..first + 1]) {
    invariant if not has_gap(quoted) {
      every i in 0..start { reading[i] is :word(_) }
    }

    start += 1
  }

  while reading[..end].ends_with(quoted[last..]) {
    invariant if not has_gap(quoted) {
      every i in end..reading.size { reading[i] is :word(_) }
    }

    end -= 1
  }

  Span { start, end }
}

spec fn has_gap_between(tokens: [Token], from: Cut, to: Cut) -> Bool {
  any token in stretch(tokens, from.in_wording, to.in_wording) { token is :gap(_) }
}

spec fn is_under_gap(tokens: [Token], cuts: [Cut], at: Int) -> Bool {
  any i in 1..cuts.size {
    cuts[i - 1].in_passage <= at < cuts[i].in_passage
      and has_gap_between(tokens, cuts[i - 1], cuts[i])
  }
}

// Whether a note on the stretch that has this word would show it as lost.
pub spec fn is_protected(passage: [Token], tokens: [Token], cuts: [Cut], at: Int) -> Bool {
  any i in 1..cuts.size {
    (from, to) = (cuts[i - 1], cuts[i])
    reads_as_lost(
      passage,
      from.in_passage,
      to.in_passage,
      stretch(tokens, from.in_wording, to.in_wording),
      at,
    )
  }
}

// Whether a note that has this reading for the words from `start` up to `end` shows the one at `at`
// as lost: it has a gap, and that word isn't among the agreed ones at either end.
pub spec fn reads_as_lost(
  passage: [Token],
  start: Int,
  end: Int,
  reading: [Token],
  at: Int,
) -> Bool {
  0 <= start <= at < end <= passage.size
    and (any token in reading { token is :gap(_) })
    and reading.slice(0, at + 1 - start) != passage[start..at + 1]
    and reading.slice(reading.size - (end - at), reading.size) != passage[at..end]
}
