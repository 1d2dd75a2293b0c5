import ./helpers { change, tokens }

expect apply(tokens("abc"), []) == tokens("abc")
expect apply([], [change(0, 0, "x")]) == tokens("x")

test "a copy adds, omits and replaces words" {
  changes = [change(0, 0, "x"), change(0, 1, ""), change(2, 4, "y"), change(5, 5, "z")]
  expect apply(tokens("abcde"), changes) == tokens("xbyez")
}

test "a lost stretch leaves a gap, and an omission doesn't" {
  expect apply(tokens("abcd"), [change(1, 3, "#")]) == tokens("a#d")
  expect not has_gap(apply(tokens("abcd"), [change(1, 3, "")]))
}
