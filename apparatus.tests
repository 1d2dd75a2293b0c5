import ./tests/helpers/samples { reads, refusal, sample }

test "a note may say that copies agree" {
  expect reads(sample("a b", ["a] A B: a; C: x"]), ["ab", "ab", "xb"])
}

test "txt. says what repeating the quoted words would, and leaves no fresh note" {
  source = sample("a b, c", ["a b] A C {each("txt.", "כבפנים")}", "c] B: x"])
  expect source.collate() == sample("a b, c", ["a b] A C: a b,", "c] B: x"]).collate()
  expect rebase(source, "A", :latin).notes == "c] B: x\n"
  expect refusal(sample("a b", ["a b] C txt.", "b] C om."]))?.reason == :conflicting_notes
}

test "fresh notes read back only if they say just what was meant" {
  meant = sample("a b c", ["a] C: x", "b c] B lac."]).collate()
  expect reads_back(sample("a b c", ["b … c] B לקונה", "a] C: x"]), meant)

  wrong = each(
    sample("a b c", ["b c] B lac."]),
    sample("a b c", ["a] C: y", "b c] B lac."]),
    sample("a b c", ["a] C: x", "b c] B dam."]),
    sample("a b c", ["a] B: x", "b c] C lac."]),
    sample("a b c", ["a] C: x", "b] B om.", "c] B lac."]),
    sample("a b c", ["a] C: x", "b c] B lac"]),
    sample("a b c,", ["a] C: x", "b c] B lac."]),
  )

  expect not reads_back(wrong, meant)
}
