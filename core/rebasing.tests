import ./helpers { change, tokens }

// Makes B the base, in a collation where A reads as the passage does.
fn onto_b(passage: Str, b: List<Change>, c: List<Change>) -> Collation {
  witnesses: List<Witness> = [
    Witness { siglum: "A", changes: [] },
    Witness { siglum: "B", changes: b },
    Witness { siglum: "C", changes: c },
  ]

  rebase(Collation { passage: tokens(passage), witnesses }, 1)
}

test "the new base's additions become omissions, and its omissions additions" {
  rebased = onto_b("abc", [change(0, 1, ""), change(3, 3, "x")], [change(1, 2, "y")])
  expect rebased.passage == tokens("bcx")
  expect rebased.witnesses[0].changes == [change(0, 0, "a"), change(2, 3, "")]
  expect rebased.witnesses[1].changes.is_empty()
  expect rebased.witnesses[2].changes == [change(0, 0, "a"), change(0, 1, "y"), change(2, 3, "")]
}

test "words that the new base has lost are supplied, and noted as lost" {
  rebased = onto_b("abcd", [change(1, 3, "#"), change(3, 4, "x")], [change(2, 3, "y")])
  expect rebased.passage == tokens("abcx")
  expect rebased.witnesses[1].changes == [change(1, 3, "#")]
  expect rebased.witnesses[2].changes == [change(2, 3, "y"), change(3, 4, "d")]
}

test "a copy doesn't omit what the new base adds in its gap, or at the edge of it" {
  at = each(1..=3)
  rebased = onto_b("abcd", [change(at, at, "x")], [change(1, 3, "?")])
  expect rebased.witnesses[2].changes == [change(1, 4, "?")]
}

test "a copy doesn't share the new base's omission of words that it has lost" {
  rebased = onto_b("abc", [change(1, 2, "")], [change(1, 2, "#")])
  expect rebased.witnesses[2].changes == [change(1, 1, "#")]
}

test "a repeated word doesn't move a gap" {
  rebased = onto_b("xayaz", [change(4, 5, "w")], [change(1, 3, "#")])
  expect rebased.witnesses[2].changes == [change(1, 3, "#"), change(4, 5, "z")]
}
