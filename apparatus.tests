import ./core/wording { Change, Span }
import ./tests/helpers/samples { by_way_of, genesis, of_four, reads, refusal, sample, shows }

test "a note may say that copies agree" {
  expect reads(sample("a b", ["a] A B: a; C: x"]), ["ab", "ab", "xb"])
}

test "txt. says what repeating the quoted words would, and leaves no fresh note" {
  source = sample("a b, c", ["a b] A C {each("txt.", "כבפנים")}", "c] B: x"])
  expect source.collate() == sample("a b, c", ["a b] A C: a b,", "c] B: x"]).collate()
  expect rebase(source, "A", :latin).notes == "c] B: x\n"
  expect refusal(sample("a b", ["a b] C txt.", "b] C om."]))?.reason == :conflicting_notes
}

test "fresh notes read back only if they say just what was meant" {
  meant = sample("a b c", ["a] C: x", "b c] B lac."]).collate()
  expect reads_back(sample("a b c", ["b … c] B לקונה", "a] C: x"]), meant)

  wrong = each(
    sample("a b c", ["b c] B lac."]),
    sample("a b c", ["a] C: y", "b c] B lac."]),
    sample("a b c", ["a] C: x", "b c] B dam."]),
    sample("a b c", ["a] B: x", "b c] C lac."]),
    sample("a b c", ["a] C: x", "b] B om.", "c] B lac."]),
    sample("a b c", ["a] C: x", "b c] B lac"]),
    sample("a b c,", ["a] C: x", "b c] B lac."]),
  )

  expect not reads_back(wrong, meant)
}

const move = "God … heaven] B: created the heaven God"
const lost_move = of_four(genesis, [move, "God] C dam.", "earth] D: land"])

test "a move of a word that another copy has lost stays in one note" {
  notes = ["God] C dam.", "God created the heaven] B: created the heaven God", "earth] D: land"]
  expect shows(by_way_of("A", lost_move), genesis, notes)
}

test "a lost word that's moved isn't shown as omitted, whichever base came first" {
  fresh = by_way_of(each("B", "A B", "C B", "D B"), lost_move)
  expect fresh.passage == "In the beginning created the heaven God and the earth"
  expect fresh.collate().witnesses[2].changes == [
    Change { span: Span { start: 3, end: 7 }, reading: [:gap(:damaged)] },
    Change {
      span: Span { start: 7, end: 7 },
      reading: [:word("created"), :word("the"), :word("heaven")],
    },
  ]
}

test "a long move of a word that no copy has lost is an omission and an addition" {
  fresh = by_way_of("A", sample(genesis, [move]))
  expect shows(fresh, genesis, ["God] B om.", "heaven] B add.: God"])
}
