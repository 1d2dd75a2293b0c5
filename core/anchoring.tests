fn concordance(text: Str) -> Concordance { Concordance(text.words().map(word => copy word)) }

fn phrase(text: Str, occurrence: Size? = none) -> Phrase {
  Phrase { words: text.words().map(word => spelling(word)), occurrence }
}

test "a quotation that occurs twice needs its number" {
  passage = concordance("let there be light, and there was light")
  expect passage.anchor(:whole(phrase("light"))) fails :ambiguous
  expect passage.anchor(:whole(phrase("light", 1))) == Span { start: 3, end: 4 }
  expect passage.anchor(:whole(phrase("light", each(0, 3)))) fails :not_found
  expect passage.anchor(:whole(phrase("was light"))) == Span { start: 6, end: 8 }
}

test "occurrences that overlap both count" {
  expect concordance("holy holy holy").anchor(:whole(phrase("holy holy"))) fails :ambiguous
}

test "a mark that stands alone may be left out of a quotation, but has to be there if it's quoted" {
  passage = concordance("a b ׀ a ׀ b")
  expect passage.anchor(:whole(phrase("a b", 2))) == Span { start: 3, end: 6 }
  expect passage.anchor(:whole(phrase("a ׀ b"))) == Span { start: 3, end: 6 }
  expect passage.anchor(:whole(phrase("׀", 1))) == Span { start: 2, end: 3 }
  expect passage.anchor(:whole(phrase("a — b"))) fails :not_found
}

test "a shortened quotation fits one stretch, though its last words could begin at either mark" {
  expect concordance("a ׀ ׀ b").anchor(:shortened(phrase("a"), phrase("׀ b")))
    == Span { start: 0, end: 4 }
}

test "a shortened quotation needs a number at each end that's in doubt" {
  passage = concordance("a x b a y b a")
  expect passage.anchor(:shortened(phrase("a"), phrase("b", 2))) fails :ambiguous
  expect passage.anchor(:shortened(phrase("a", 1), phrase("b"))) fails :ambiguous
  expect passage.anchor(:shortened(phrase("a", 2), phrase("b"))) == Span { start: 3, end: 6 }
  expect passage.anchor(:shortened(phrase("y"), phrase("x"))) fails :not_found
  expect passage.anchor(:shortened(phrase("x"), phrase("x"))) fails :not_found
}
