// The owner's cases for notes that say a plain copy agrees with the passage.

import ../notes/edition { Edition }
import ../notes/hands { Hand }
import ./samples { by_way_of, sample }

test "saying that a copy agrees doesn't credit a corrector with the scribe's variant" {
  base = each("A", "D")
  agrees = each("{base} txt.", "{base}: God created the heaven")
  source = Edition {
    ..sample(["God … heaven] C lac.; {agrees}", "God] B: Lord", "heaven] B2: sky"]),
    sigla: ["A", "B", "B2", "C", "D"],
    hands: [Hand { siglum: "B2", corrects: "B" }],
  }

  expect by_way_of(base, source).notes.lines()
    == ["God] B: Lord", "God created the heaven] C lac.", "heaven] B2: sky"]
}

test "saying that a copy agrees doesn't change another's omission and gap" {
  others = ["created] B om.", "created] B add.: [dam.]"].list()
  expect by_way_of("A", sample(["God … heaven] C lac.; A txt."].list() + others)).notes.lines()
    == ["God created the heaven] C lac."].list() + others
}
