// The owner's cases for omissions beside a gap, through the library's exports.

import ./helpers/samples { by_way_of, genesis, of_four }

test "only what the new base has for the omitted word at a gap's edge goes under the gap" {
  source = of_four(genesis, ["beginning … heaven] B om.", "and] B dam.", "heaven] C: sky"])
  expect by_way_of("C", source).notes.lines()
    == ["beginning God created the] B om.", "sky] A D: heaven", "sky and] B dam."]
  expect by_way_of("C B", source).passage == "In the sky and the earth"
}

test "an omission stays one though a reading crosses from its end into a gap" {
  source = of_four(genesis, ["beginning … heaven] B om.", "and] B dam.", "heaven and] C: sky"])
  expect by_way_of("C", source).notes.lines()
    == ["beginning God created the] B om.", "sky] A D: heaven and; B dam."]
  expect by_way_of("C A", source).notes.lines().has("beginning God created the] B om.")
}

test "an omission after a gap stays one too" {
  source = of_four(genesis, ["beginning] B dam.", "God … heaven] B om.", "God] C: Lord"])
  expect by_way_of("C", source).notes.lines()
    == ["beginning Lord] B dam.", "Lord] A D: God", "created the heaven] B om."]
}

test "a gap whose words the new base omits doesn't move onto the copy's omission" {
  source = of_four(genesis, ["beginning] B lac.", "God … heaven] B om.", "beginning God] C om."])
  expect by_way_of("C", source).notes.lines()
    == ["the (1)] A D add.: beginning God; B add.: [lac.]", "created the heaven] B om."]
  expect by_way_of("C B", source).passage == "In the and the earth"
}

test "an omission isn't gathered into the note on a partly legible reading" {
  source = of_four(genesis, [
    "God] B C: Lord [dam.]",
    "created the heaven] B om.",
    "God created the heaven] D: He made the sky",
  ])

  expect by_way_of(each("C", "C C"), source).notes.lines().has("created the heaven] B om.")
  expect by_way_of(each("B", "C B", "C C B"), source).passage
    == "In the beginning Lord and the earth"
}

test "a copy that omits some words of the base's gap note has one reading for the rest" {
  source = of_four(genesis, [
    "God] C: Lord [dam.]",
    "God] B add.: alone [lac.]",
    "created the heaven] B om.",
    "God created] D: He made",
  ])

  expect by_way_of("C", source).notes.lines() == [
    "Lord] B: God alone [lac.]",
    "Lord created the heaven] A: God created the heaven; C: Lord [dam.] created the heaven; "
      + "D: He made the heaven",
    "created the heaven] B om.",
  ]
}

test "a word that a reading keeps at its end is left alone, and one in its middle isn't" {
  own = ["God] B dam.", "created the heaven] B om."].list()
  expect by_way_of("C", of_four(genesis, own + ["created the heaven] C: made the heaven"])).notes
      .lines()
    == ["God made] B dam.", "made] A D: created", "the heaven] B om."]
  expect by_way_of("C", of_four(genesis, own + ["God … heaven] C: Lord created the sky"])).notes
      .lines()
    == ["Lord created the sky] A D: God created the heaven; B dam."]
}

// README.md gives this as an accepted limit.
test "going to a copy and back puts its omission beside a gap under the gap" {
  source = of_four(genesis, ["God] B lac.", "created the heaven] B om."])
  expect by_way_of("B A", source).notes.lines() == ["God created the heaven] B lac."]
}

test "the gap on each side of an omitted word takes what the new base adds on that side" {
  notes = ["b] B lac.", "c] B om.; C: x c y", "d] B dam."].list()
  expect by_way_of("C", of_four("a b c d e", notes + ["b] C om."])).notes.lines()
    == ["a] A D add.: b", "x] B lac.", "x c y] A D: c", "c] B om.", "y d] B dam."]
  expect by_way_of("C", of_four("a b c d e", notes + ["d] C om."])).notes.lines()
    == ["b x] B lac.", "x c y] A D: c", "c] B om.", "y] B dam.", "y] A D add.: d"]
}
