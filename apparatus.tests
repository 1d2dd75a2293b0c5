// The tests of the exports are in tests/, by subject. This one needs a private function.

import ./tests/helpers/samples { sample }

test "fresh notes read back only if they say just what was meant" {
  meant = sample("a b c", ["a] C: x", "b c] B lac."]).collate()
  expect reads_back(sample("a b c", ["b … c] B לקונה", "a] C: x"]), meant)

  wrong = each(
    sample("a b c", ["b c] B lac."]),
    sample("a b c", ["a] C: y", "b c] B lac."]),
    sample("a b c", ["a] C: x", "b c] B dam."]),
    sample("a b c", ["a] B: x", "b c] C lac."]),
    sample("a b c", ["a] C: x", "b] B om.", "c] B lac."]),
    sample("a b c", ["a] C: x", "b c] B lac"]),
    sample("a b c,", ["a] C: x", "b c] B lac."]),
  )

  expect not reads_back(wrong, meant)
}
