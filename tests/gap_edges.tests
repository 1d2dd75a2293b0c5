// Which of the new base's words go under a copy's gap.

import ../core/helpers { change }
import ../core/rebasing
import ../core/wording { has_gap }
import ./helpers/collations { is_lost, onto_b }
import ./helpers/samples { by_way_of, genesis, sample, shows }
import ./helpers/scribes { Act, Placement, numbered, phrases }

test "a copy doesn't omit what the new base adds in its gap, or at the edge of it" {
  at = each(1..=3)
  rebased = onto_b("abcd", [change(at, at, "x")], [change(1, 3, "?")])
  expect rebased.witnesses[2].changes == [change(1, 4, "?")]
}

test "what the new base adds at a gap's edge goes under the gap, however its note is worded" {
  (added, lost) = each(("bx", 2), ("ybx", 3))
  before = onto_b("abcd", [change(1, 2, added)], [change(2, 4, "#")])
  expect before.witnesses[2].changes.last() == change(lost, lost + 3, "#")

  after = onto_b("abcd", [change(2, 3, "xc")], [change(0, 2, "#")])
  expect after.witnesses[2].changes == [change(0, 3, "#")]
}

test "a copy doesn't omit the rest of a reading that it shares up to its gap" {
  before = onto_b("abc", [change(0, 1, "xy")], [change(0, 1, "x"), change(1, 3, "#")])
  expect before.witnesses[2].changes == [change(1, 4, "#")]

  after = onto_b("abc", [change(2, 3, "xy")], [change(0, 2, "#"), change(2, 3, "y")])
  expect after.witnesses[2].changes == [change(0, 3, "#")]
}

test "a copy doesn't omit a word that the new base has beside its lost leaf" {
  fresh = by_way_of("C B", sample(genesis, ["created … earth] B lac.", "God created] C: was"]))
  notes = ["God] C om.", "was] A: created", "was the … the earth] B lac."]
  expect shows(fresh, "In the beginning God was the heaven and the earth", notes)
}

test "what a copy adds at its gap's edge stays there, though it omits the next word" {
  own = [change(0, 1, "#"), change(1, 1, "y"), change(1, 2, "")]
  expect onto_b("ab", [change(1, 2, "x")], own).witnesses[2].changes == own
}

test "a copy's own addition doesn't hide the edge of its gap" {
  rebased = onto_b("ab", [change(0, 1, "ax")], [change(1, 1, "y"), change(1, 2, "#")])
  expect rebased.witnesses[2].changes == [change(1, 1, "y"), change(1, 3, "#")]
}

test "a change across a gap's edge leaves the gap a note of its own" {
  reading = each("xy", "cb")
  rebased = onto_b("abcd", [change(1, 3, reading)], [change(2, 4, "#")])
  expect rebased.witnesses[2].changes == [change(1, 1, "b"), change(1, 4, "#")]
}

test "a copy's words under a change across its gap's edge don't drift into an earlier note" {
  rebased = onto_b("abcde", [change(1, 4, "x")], [change(0, 2, "y"), change(3, 5, "#")])
  expect rebased.witnesses[2].changes == [change(0, 1, "y"), change(1, 1, "c"), change(1, 3, "#")]
}

test "a change that covers a gap keeps it apart only if it keeps a lost word" {
  lost = [change(2, 3, "#")]
  expect onto_b("abcde", [change(0, 5, "xbcdy")], lost).witnesses[2].changes
    == [change(0, 1, "a"), change(2, 3, "#"), change(4, 5, "e")]
  expect onto_b("abcde", [change(1, 4, "xy")], lost).witnesses[2].changes == [change(1, 3, "b#d")]
}

test "a legible word isn't taken for a lost one that's spelled alike" {
  rebased = onto_b("axay", [change(0, 2, "")], [change(1, 4, "#")])
  expect rebased.witnesses[2].changes == [change(0, 0, "a"), change(0, 2, "#")]
}

test "a repeated word doesn't move a gap" {
  rebased = onto_b("xayaz", [change(4, 5, "w")], [change(1, 3, "#")])
  expect rebased.witnesses[2].changes == [change(1, 3, "#"), change(4, 5, "z")]
}

test "what the new base has in a copy's gap, or adds at its edge, is noted with that gap" (
  acts: List<(Act, Act, Act)>,
) {
  source = numbered(acts)
  rebased = rebasing.rebase(source, 1)
  for lost in source.witnesses[2].changes.filter(each => has_gap(each.reading)) {
    for own in source.witnesses[1].changes {
      if own.span.end < lost.span.start or lost.span.end < own.span.start { continue }
      is_beside = own.span.end == lost.span.start or own.span.start == lost.span.end

      // It replaces words that aren't in the gap.
      if is_beside and own.span.size() > 0 { continue }
      for at, word in rebased.passage {
        if own.reading.has(word) { expect is_lost(rebased.witnesses[2], at) }
      }
    }
  }
}

test "going to another base and back leaves a gap on just its own words" (
  pairs: List<(Placement, Placement)>,
) {
  var source = phrases(pairs)
  source.witnesses[1].changes.retain(each => each.span.size() > 0)
  for edit lost in source.witnesses[1].changes { lost.reading = [:gap(:missing)] }

  back = rebasing.rebase(rebasing.rebase(source, 2), 0)
  expect back.witnesses[1] == source.witnesses[1]
  expect rebasing.rebase(back, 1).passage == rebasing.rebase(source, 1).passage
}
