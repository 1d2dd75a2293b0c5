// Says which of the earlier variants a corrector's hand takes over.

import ../core/problem { Problem }
import ../core/wording { Span }
import ./mentions { Mention }

// `corrects` is the siglum of a copy, or of another hand.
pub data Hand { siglum: Text, corrects: Text }

// Returns, for each siglum that's a hand's, the index of what it corrects.
pub fn corrected(sigla: [Text], hands: [Hand]) -> List<Size?> fails Problem {
  claim if succeeds { are_listed_in_order(sigla, result) }
  claim if succeeds {
    every hand in hands {
      sigla.find(hand.siglum) is some(at)
        and result[at] is some(earlier)
        and sigla[earlier] == hand.corrects
    }
  }

  claim if succeeds {
    every at, each in result {
      each is none or any hand in hands { hand.siglum == sigla[at] }
    }
  }

  var corrects = List<Size?>.filled(sigla.size, none)
  for hand in hands {
    at = sigla.find(hand.siglum) else fail Problem(:unknown_siglum, hand.siglum)
    earlier = sigla.find(hand.corrects) else fail Problem(:unknown_siglum, hand.corrects)
    if earlier >= at {
      fail Problem { reason: :invalid_siglum, subject: hand.siglum, is_listed_early: true }
    }

    if corrects[at] is not none { fail Problem(:duplicate_siglum, hand.siglum) }
    corrects[at] = earlier
  }

  corrects
}

pub spec fn are_listed_in_order(sigla: [Text], corrects: [Size?]) -> Bool {
  corrects.size == sigla.size and every at, each in corrects {
    if each is some(earlier) { earlier < at }
  }
}

// Returns the `earlier` variants that a hand takes over, and then its `own`. One that it covers
// only in part is among them, so that the two are found to conflict.
pub fn take_over(earlier: [Mention], own: [Mention]) -> List<Mention> {
  claim result == earlier.filter(each => not is_set_aside(each, own)) + own

  var covered = Set<Int>(), additions = Set<(Span, Bool)>()
  for each in own {
    if each.adds { additions.add((each.change.span, each.leads)) }
    for at in each.change.span.start..each.change.span.end { covered.add(at) }
  }

  replaces = own.any(each => not each.adds)
  earlier.filter(each => {
    is_added_over = each.adds and additions.has((each.change.span, each.leads))
    not is_added_over and not (replaces and covers(covered, words_of(each)))
  }) + own
}

// The words that a variant belongs to. On an empty passage there are none.
fn words_of(mention: Mention) -> Span {
  span = mention.change.span
  if span.size() > 0 { return span }
  if mention.leads { return Span { ..span, end: span.end + 1 } }
  Span { ..span, start: max(span.start - 1, 0) }
}

fn covers(covered: Set<Int>, words: Span) -> Bool {
  for at in words.start..words.end {
    if not covered.has(at) { return false }
  }

  true
}

// The hand adds on the same side of the same word, or its other variants cover all the words that
// the earlier one belongs to.
pub spec fn is_set_aside(earlier: Mention, own: [Mention]) -> Bool {
  Span { start, end } = earlier.change.span
  is_added_over = any each in own {
    each.adds
      and earlier.adds
      and each.change.span == earlier.change.span
      and each.leads == earlier.leads
  }

  is_covered = if start < end {
    every at in start..end { is_corrected(own, at) }
  } else if earlier.leads {
    is_corrected(own, start)
  } else {
    start == 0 or is_corrected(own, start - 1)
  }

  is_added_over or (is_covered and any each in own { not each.adds })
}

spec fn is_corrected(own: [Mention], at: Int) -> Bool {
  any each in own { each.change.span.start <= at < each.change.span.end }
}
