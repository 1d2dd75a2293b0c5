import ./helpers { tokens }

// Protects the words of "abcdefgh" that are in `lost`, given cuts that line it up word for word
// with a wording of the same length.
fn protected(wording: Str, lost: Str) -> List<(Int, Int)> {
  require wording.char_count() == 8 and (lost.is_empty() or has_gap(tokens(wording)))

  passage = tokens("abcdefgh")
  marks = passage.map(word => tokens(lost).has(word))
  cuts = List.filled_by(9, at => Cut { in_passage: at, in_wording: at })
  protect(passage, tokens(wording), Losses { certain: marks, likely: marks }, [], cuts)
    .map(cut => (Int(cut.in_passage), Int(cut.in_wording)))
}

test "cuts that have each lost word under a gap are left alone" {
  expect protected("a#cdef?h", "bg") == List.filled_by(9, at => (at, at))
}

test "the nearer gap grows to cover a lost word, and the copy's words there are added" {
  expect protected("a#cdef?h", "c")[1..4] == [(1, 1), (3, 2), (3, 3)]
  expect protected("a#cdef?h", "f")[5..8] == [(5, 5), (5, 6), (7, 7)]
}

test "a gap grows as far as the ends of the passage" {
  expect protected("abc#efgh", "ah") == [(0, 0), (0, 3), (8, 4), (8, 8)]
}
