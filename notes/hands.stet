// Says which of the earlier variants a corrector's hand takes over.

import ../core/problem { Problem }
import ../core/wording { Span }
import ./mentions { Mention }

// `corrects` is the siglum of a copy, or of another hand.
pub data Hand { siglum: Text, corrects: Text }

// Returns, for each siglum that's a hand's, the index of what it corrects.
pub fn corrected(sigla: [Text], hands: [Hand]) -> List<Size?> fails Problem {
  claim if succeeds { are_listed_in_order(sigla, result) }
  claim if succeeds {
    every hand in hands {
      sigla.find(hand.siglum) is some(at)
        and result[at] is some(earlier)
        and sigla[earlier] == hand.corrects
    }
  }

  claim if succeeds {
    every at, each in result {
      each is none or any hand in hands { hand.siglum == sigla[at] }
    }
  }

  var corrects = List<Size?>.filled(sigla.size, none)
  for hand in hands {
    at = sigla.find(hand.siglum) else fail Problem(:unknown_siglum, hand.siglum)
    earlier = sigla.find(hand.corrects) else fail Problem(:unknown_siglum, hand.corrects)
    if earlier >= at {
      fail Problem { reason: :invalid_siglum, subject: hand.siglum, misuse: :listed_early }
    }

    if corrects[at] is not none { fail Problem(:duplicate_siglum, hand.siglum) }
    corrects[at] = earlier
  }

  corrects
}

pub spec fn are_listed_in_order(sigla: [Text], corrects: [Size?]) -> Bool {
  corrects.size == sigla.size and every at, each in corrects {
    if each is some(earlier) { earlier < at }
  }
}

// Returns the `earlier` variants that a hand takes over, and then its `own`. One that it covers
// only in part is among them, so that the two are found to conflict.
pub fn take_over(earlier: [Mention], own: [Mention]) -> List<Mention> {
  claim result == earlier.filter(each => not is_set_aside(each, own)) + own

  var covered = Set<Int>()
  for index, each in own {
    span = each.change.span
    for at in span.start..span.end {
      invariant every word: Int {
        covered.has(word) == (is_corrected(own[..index], word) or span.start <= word < at)
      }

      covered.add(at)
    }
  }

  places = Set.of(own.map(each => (each.change.span, each.leads, each.adds)))
  prove every each in earlier {
    is_set_aside(each, own) == (covers(covered, each) or stands_in(places, each))
  }

  earlier.filter(each => not covers(covered, each) and not stands_in(places, each)) + own
}

// Whether one of the hand's variants takes the very place of an earlier one. `places` has the span
// of each, whether it leads and whether it adds.
fn stands_in(places: Set<(Span, Bool, Bool)>, earlier: Mention) -> Bool {
  (span, leads) = (earlier.change.span, earlier.leads)
  places.has((span, leads, false)) or places.has((span, leads, earlier.adds))
}

// Whether these are all the words that a variant belongs to.
fn covers(words: Set<Int>, mention: Mention) -> Bool {
  spec span = mention.change.span
  claim if span.start < span.end {
    result == every at in span.start..span.end { words.has(at) }
  }

  claim if span.start == span.end {
    result == words.has(if mention.leads { span.start } else { span.start - 1 })
  }

  Span { start, end } = mention.change.span
  if start == end {
    return words.has(if mention.leads { start } else { start - 1 })
  }

  for at in start..end {
    if not words.has(at) { return false }
  }

  true
}

// The hand's variants cover all the words that the earlier one belongs to, or one of them stands in
// the very same place. An addition does that only to another, even on an empty passage.
pub spec fn is_set_aside(earlier: Mention, own: [Mention]) -> Bool {
  Span { start, end } = earlier.change.span
  is_covered = if start < end {
    every at in start..end { is_corrected(own, at) }
  } else {
    is_corrected(own, if earlier.leads { start } else { start - 1 })
  }

  is_covered or any each in own {
    each.change.span == earlier.change.span
      and each.leads == earlier.leads
      and (earlier.adds or not each.adds)
  }
}

pub spec fn is_corrected(own: [Mention], at: Int) -> Bool {
  any each in own { each.change.span.start <= at < each.change.span.end }
}
