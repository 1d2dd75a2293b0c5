// Keeps a copy's lost words under its gaps, whatever cuts are proposed for its notes.

import ./alignment { Cut, add_cut }
import ./lost_words { Losses }
import ./wording { Span, Token, has_gap }

// Returns cuts under which no word that's lost for certain counts as omitted, replaced or agreed.
pub fn protect(passage: [Token], tokens: [Token], losses: Losses, cuts: [Cut]) -> List<Cut> {
  whole = with_ends(passage, tokens, cuts)
  var covering = widen_gaps(tokens, losses.certain, whole)
  if covering != whole {
    // What's left beside a wider gap may still be mostly agreed.
    refined = alignment.refine(passage, tokens, covering)
    covering = widen_gaps(tokens, losses.certain, with_ends(passage, tokens, refined))
  }

  cut_off_lookalikes(passage, tokens, losses.likely, covering)
}

fn with_ends(passage: [Token], tokens: [Token], cuts: [Cut]) -> List<Cut> {
  [Cut { in_passage: 0, in_wording: 0 }]
    + cuts
    + [Cut { in_passage: passage.size, in_wording: tokens.size }]
}

// Stretches the nearest gap over each lost word that isn't under one. The copy's words that the gap
// passes over become an addition at its edge.
fn widen_gaps(tokens: [Token], is_lost: [Bool], cuts: [Cut]) -> List<Cut> {
  var covering = List<Cut>(), first = 0
  for last, cut in cuts {
    next = cuts.get(last + 1)
    if next is some(to) and not has_gap(tokens[cut.in_wording..to.in_wording]) { continue }

    // The copy is legible from the first cut to the last. The gap on each side takes a share.
    (start, end) = (cuts[first].in_passage, cut.in_passage)
    border = if first == 0 { start } else if next is none { end } else { (start + end) / 2 }
    clear = clear_around(is_lost, Span { start, end }, border)
    covering.append(cuts[first..last + 1].map(each => Cut {
      ..each,
      in_passage: each.in_passage.clamp(clear.start, clear.end),
    }))

    first = last + 1
  }

  covering
}

// The longest span around a place that has no lost word, and stays within the bounds.
fn clear_around(is_lost: [Bool], bounds: Span, place: Size) -> Span {
  var start = place, end = place
  while start > bounds.start and not is_lost[start - 1] { start -= 1 }
  while end < bounds.end and not is_lost[end] { end += 1 }
  Span { start, end }
}

// A reading with a gap may line up one of the copy's words with a lost one that's spelled alike. At
// an end of the note that would mean agreement, so this cuts off enough words as an addition.
fn cut_off_lookalikes(
  passage: [Token],
  tokens: [Token],
  is_lost: [Bool],
  cuts: [Cut],
) -> List<Cut> {
  var safe = List<Cut>()
  for to in cuts {
    from = safe.last() else to
    quoted = passage[from.in_passage..to.in_passage]
    reading = tokens[from.in_wording..to.in_wording]
    marks = is_lost[from.in_passage..to.in_passage]
    if has_gap(reading) and marks.find(true) is some(first) {
      last = marks.find_last_where(mark => mark) else panic("one word is lost")
      var start = 0, end = reading.size
      while reading[start..].starts_with(quoted[..first + 1]) { start += 1 }
      while reading[..end].ends_with(quoted[last..]) { end -= 1 }
      add_cut(edit safe, Cut { ..from, in_wording: from.in_wording + start })
      add_cut(edit safe, Cut { ..to, in_wording: from.in_wording + end })
    }

    add_cut(edit safe, to)
  }

  safe
}
