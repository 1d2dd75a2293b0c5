// Words that the new base brings in, and that a copy has in its own variant beside them.

import ../core/helpers { change }
import ../core/rebasing
import ./helpers/collations { change_at, onto_b }
import ./helpers/samples { by_way_of, genesis, lost_leaf, sample, shows }
import ./helpers/scribes { Placement, phrases }

test "a copy doesn't omit an added word that its next reading begins with" {
  fresh = by_way_of("B", sample(genesis, ["God] B add.: alone", "created] C: alone made"]))
  passage = "In the beginning God alone created the heaven and the earth"
  expect shows(fresh, passage, ["alone] A om.", "created] C: made"])
}

test "omissions that overlap don't become a shared one" {
  notes = ["beginning God] B om.", "God created] C om."]
  expect shows(by_way_of(each("B A", "C A"), sample(genesis, notes)), genesis, notes)
}

test "a replacement that overlaps an omission doesn't come to share it" {
  source = sample(genesis, ["God created] B om.", "created the heaven] C: made heaven"])
  expect shows(by_way_of("B A", source), genesis, ["God created] B om.", "created the] C: made"])
}

test "brought-in words are agreed for as long as the copy's variant has the same ones" {
  before = onto_b("abc", [change(1, 1, "xyz")], [change(1, 2, "xyw")])
  expect before.witnesses[2].changes == [change(3, 5, "w")]

  after = onto_b("abc", [change(2, 2, "xyz")], [change(1, 2, "wyz")])
  expect after.witnesses[2].changes == [change(1, 3, "w")]
}

test "a word that isn't at an end of the stretch leaves the two places apart" {
  rebased = onto_b("abc", [change(1, 1, "xy")], [change(1, 2, "yw")])
  expect rebased.witnesses[2].changes == [change(1, 3, ""), change(3, 4, "yw")]
}

test "a copy's addition may agree with the replacement beside it" {
  rebased = onto_b("abc", [change(1, 2, "xy")], [change(1, 1, "x")])
  expect rebased.witnesses[2].changes == [change(2, 3, "b")]
}

test "a brought-in word is agreed however the new base's note is worded" {
  own = each(change(1, 1, "x"), change(0, 1, "ax"), change(1, 2, "xb"))
  expect onto_b("abc", [own], [change(1, 2, "xw")]).witnesses[2].changes == [change(2, 3, "w")]
  expect onto_b("abc", [own], [change(1, 1, "x")]).witnesses[2].changes.is_empty()
}

test "a variant may agree with brought-in words on both sides, but no word does twice" {
  sides = [change(1, 1, "x"), change(2, 2, "y")]
  expect onto_b("abc", sides, [change(1, 2, "xy")]).witnesses[2].changes == [change(2, 3, "")]

  alike = [change(1, 1, "x"), change(2, 2, "x")]
  expect onto_b("abc", alike, [change(1, 2, "x")]).witnesses[2].changes
    == [change(2, 3, ""), change(3, 4, "")]
}

test "brought-in words agree with the variant on one side, whatever is on the other" {
  rebased = onto_b("ab", [change(1, 1, "xy")], [change(0, 1, "v"), change(1, 2, "xw")])
  expect rebased.witnesses[2].changes == [change(0, 1, "v"), change(2, 4, "w")]
}

test "a variant that the new base shares isn't matched with the words beside it" {
  rebased = onto_b("ab", [change(1, 1, "xy"), change(1, 2, "xz")], [change(1, 2, "xz")])
  expect rebased.witnesses[2].changes == [change(1, 3, "")]
}

test "a word that a copy has beside its lost leaf isn't printed twice" {
  source = sample(genesis, ["created … earth] B lac.", "God created] C: was"])
  around_c = ["beginning] B add.: God", "was] A: God created", "was the … the earth] B lac."]
  expect shows(by_way_of("C", source), "In the beginning was the heaven and the earth", around_c)
  expect shows(by_way_of(each("C A", "C A B"), source), genesis, ["God created] C: was", lost_leaf])
}

test "several words beside a lost leaf are agreed again" {
  variant = "beginning God created] C: start"
  source = sample(genesis, ["created … earth] B lac.", variant])
  expect shows(by_way_of("C A B", source), genesis, [variant, lost_leaf])
}

test "a word that a copy has after its gap isn't printed twice" {
  fresh = by_way_of("C A B", sample(genesis, ["In … God] B dam.", "God created] C: was"]))
  expect shows(fresh, genesis, ["In the beginning God] B dam.", "God created] C: was"])
}

test "a word that's brought in beside a gap is agreed, and a lost one that's spelled alike isn't" {
  source = sample(genesis, ["heaven … earth] B lac.", "the heaven and] C om."])
  around_c = ["created] A add.: the heaven and; B add.: the", "the earth] B lac."]
  expect shows(by_way_of("C", source), "In the beginning God created the earth", around_c)
  around_a = ["the heaven and] C om.", "heaven and the earth] B lac."]
  expect shows(by_way_of("C A", source), genesis, around_a)
}

test "the rest of an addition at a gap's edge stays out of the gap's note" {
  own = [change(1, 2, "xy")]
  before = onto_b("abc", own, [change(1, 1, "xw"), change(1, 3, "#")])
  expect before.witnesses[2].changes == [change(2, 2, "w"), change(2, 4, "#")]

  after = onto_b("abc", own, [change(0, 2, "#"), change(2, 2, "wy")])
  expect after.witnesses[2].changes == [change(0, 2, "#"), change(2, 2, "w")]
}

test "a word that's added at a gap's edge may agree with the variant beyond it" {
  rebased = onto_b("abc", [change(1, 1, "x")], [change(0, 1, "#"), change(1, 2, "xw")])
  expect rebased.witnesses[2].changes == [change(0, 1, "#"), change(2, 3, "w")]
}

test "a word that fits both ends of the brought-in words goes to the one away from the gap" {
  own = [change(1, 1, "xyx")]
  before = onto_b("ab", own, [change(1, 1, "x"), change(1, 2, "#")])
  expect before.witnesses[2].changes == [change(2, 5, "#")]

  after = onto_b("ab", own, [change(0, 1, "#"), change(1, 1, "x")])
  expect after.witnesses[2].changes == [change(0, 3, "#")]
}

test "an addition at a gap's edge may agree with several of the new base's notes" {
  own = [change(0, 3, "#"), change(3, 3, "xy")]
  expect onto_b("abc", [change(1, 2, "x"), change(2, 3, "y")], own).witnesses[2].changes
    == [change(0, 1, "#")]
}

test "a lost word that a replacement keeps or moves isn't matched with a copy's addition" {
  (reading, added) = each(("bx", "b"), ("cb", "c"))
  rebased = onto_b("abc", [change(1, 3, reading)], [change(1, 1, added), change(1, 3, "#")])
  expect rebased.witnesses[2].changes == [change(1, 1, added), change(1, 3, "#")]
}

test "matching stops at the first word that the passage had under the gap" {
  rebased = onto_b("abc", [change(1, 3, "xby")], [change(1, 1, "xb"), change(1, 3, "#")])
  expect rebased.witnesses[2].changes == [change(2, 2, "b"), change(2, 4, "#")]
}

test "going to another base and back leaves a copy agreeing in just the words that it has" (
  pairs: List<(Placement, Placement)>,
) {
  source = phrases(pairs)
  back = rebasing.rebase(rebasing.rebase(source, 2), 0)
  for index, wording in source.wordings() {
    for at, word in back.passage {
      expect (change_at(back.witnesses[index], at) is none) == wording.tokens.has(word)
    }
  }
}
