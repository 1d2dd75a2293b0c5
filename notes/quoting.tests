fn quoter(passage: Str) -> Quoter { Quoter(words.split(passage).map(word => word.text)) }

test "a quotation is numbered, shortened and escaped as it needs" {
  (passage, start, end, quotation) = each(
    ("וירא את־האור", 1, 3, "את־האור"),
    ("light, and light", 2, 3, "light (2)"),
    ("a ׀ b a b", 3, 5, "a b (2)"),
    ("a b c d e f a b", 0, 6, "a b … e f"),
    ("a b c d e f e f", 0, 6, "a b … e f (1)"),
    ("[a]; b... (2)", 0, 3, `[a\]; b\.\.\. \(2)`),
  )

  expect quoter(passage).quote(Span { start, end }) == quotation
}

expect reading([:word("חסר"), :gap(:damaged), :word("(a);")], :hebrew) == `\חסר [פגום] (a)\;`
expect reading([:word("את־"), :gap(:missing)], :latin) == "את־ [lac.]"
