// The old words that a fresh passage keeps where the new base has lost them.

import ../apparatus { locate }
import ../core/collation { Collation }
import ../core/helpers { change, tokens }
import ../core/rebasing
import ../core/wording { Change, Span, has_gap }
import ../notes/edition { Anchor }
import ./helpers/collations { onto_b }
import ./helpers/losses { expect_lost_words_are_supplied }
import ./helpers/samples { by_way_of, genesis, lost_leaf, sample, shows }
import ./helpers/scribes { Act, Base, Padding, numbered }

test "words that the new base has lost are supplied, and noted as lost" {
  rebased = onto_b("abcd", [change(1, 3, "#"), change(3, 4, "x")], [change(2, 3, "y")])
  expect rebased.passage == tokens("abcx")
  expect rebased.witnesses[1].changes == [change(1, 3, "#")]
  expect rebased.witnesses[2].changes == [change(2, 3, "y"), change(3, 4, "d")]
}

test "a lost leaf is supplied after a base that differs beside it" {
  source = sample(genesis, ["created … earth] B lac.", "God] C: Elohim"])
  passage = "In the beginning Elohim created the heaven and the earth"
  expect shows(by_way_of("C", source), passage, ["Elohim] A B: God", lost_leaf])
  expect shows(by_way_of(each("B", "C B", "C A B"), source), genesis, ["God] C: Elohim", lost_leaf])
}

test "a lost leaf is supplied again to a copy that differs beside it" {
  fresh = by_way_of("B A B", sample(genesis, ["created … earth] B lac.", "God] B: Elohim"]))
  passage = "In the beginning Elohim created the heaven and the earth"
  expect shows(fresh, passage, ["Elohim] A C: God", lost_leaf])
}

test "a lost leaf is supplied after a base that omits the words beside it" {
  source = sample(genesis, ["created … earth] B lac.", "beginning God] C om."])
  passage = "In the created the heaven and the earth"
  expect shows(by_way_of("C", source), passage, ["the (1)] A B add.: beginning God", lost_leaf])
  expect shows(by_way_of(each("C B", "C A B"), source), genesis, [
    "beginning God] C om.",
    lost_leaf,
  ])
}

test "a lost leaf is supplied after a base that has a longer reading beside it" {
  source = sample(genesis, ["created … earth] B lac.", "God] C: Lord Almighty"])
  passage = "In the beginning Lord Almighty created the heaven and the earth"
  expect shows(by_way_of("C", source), passage, ["Lord Almighty] A B: God", lost_leaf])
  expect shows(by_way_of("C B", source), genesis, ["God] C: Lord Almighty", lost_leaf])
}

test "words that a reading with a gap repeats are agreed, and the rest are supplied" {
  fresh = by_way_of(each("B", "C B"), sample(genesis, ["created … earth] B: created [dam.]"]))
  expect shows(fresh, genesis, ["the heaven and the earth] B dam."])
  expect locate(fresh) == [Anchor { line: 1, start: 29, end: 53, base_has_gap: true }]

  both_ends = sample(genesis, ["created … earth] B: created [lac.] earth"])
  expect shows(by_way_of(each("B", "C"), both_ends), genesis, ["the heaven and the] B lac."])
}

test "two notes get the rest of a partly legible stretch supplied" {
  fresh = by_way_of("C B", sample(genesis, ["created] B: made", "the heaven … earth] B lac."]))
  passage = "In the beginning God made the heaven and the earth"
  expect shows(fresh, passage, ["made] A C: created", "the heaven and the earth] B lac."])
}

test "lost words are supplied to their copy, if each passage on the way kept them" (
  acts: List<(Act, Act, Act)>,
  bases: List<Base>,
) {
  expect_lost_words_are_supplied(numbered(acts), bases)
}

// Stretches each note on lost words over the agreed words beside it, by up to this many each way.
fn padded(source: Collation, before: Size, after: Size) -> Collation {
  var wide = source
  for edit witness in wide.witnesses {
    for at in 0..witness.changes.size {
      Change { span, reading } = witness.changes[at]
      if span.size() == 0 or not has_gap(reading) { continue }
      start = max(span.start - before, witness.changes.get(at - 1)?.span.end else 0)
      end = min(span.end + after, witness.changes.get(at + 1)?.span.start else source.passage.size)
      witness.changes[at] = Change {
        span: Span { start, end },
        reading: source.passage[start..span.start] + reading + source.passage[span.end..end],
      }
    }
  }

  wide
}

test "it makes no difference how many agreed words a gap's note quotes" (
  acts: List<(Act, Act, Act)>,
  before: Padding,
  after: Padding,
  base: Base,
) {
  source = numbered(acts)
  expect rebasing.rebase(padded(source, before, after), base) == rebasing.rebase(source, base)
}
