// The owner's cases for notes that say a plain copy agrees with the passage.

import ./helpers/samples { by_way_of, genesis, hand, of_four, of_sigla }

test "saying that a copy agrees doesn't credit a corrector with the scribe's variant" {
  base = each("A", "D")
  agrees = each("{base} txt.", "{base}: God created the heaven")
  notes = ["God … heaven] C lac.; {agrees}", "God] B: Lord", "heaven] B2: sky"]
  source = of_sigla("A B B2 C D", genesis, notes, [hand("B2", "B")])
  expect by_way_of(base, source).notes.lines()
    == ["God] B: Lord", "God created the heaven] C lac.", "heaven] B2: sky"]
}

test "saying that a copy agrees doesn't change another's omission and gap" {
  others = ["created] B om.", "created] B add.: [dam.]"].list()
  expect by_way_of("A", of_four(genesis, ["God … heaven] C lac.; A txt."].list() + others)).notes
      .lines()
    == ["God created the heaven] C lac."].list() + others
}
