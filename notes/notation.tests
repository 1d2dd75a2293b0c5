expect keyword("om.") == :omits and keyword("ליתא") == :omits
expect keyword("חסר") is none and is_reserved("חסר")
expect marked_loss("[lac.]") == :missing and marked_loss("[פגום]") == :damaged
expect looks_like_gap("[dam.],") and looks_like_gap("ב[...]") and not looks_like_gap("[word]")
expect not ["A[dam]", "[חסר־", "[ליתא]", "ליתא]"].any(word => looks_like_gap(word))
expect looks_like_gap("[") and looks_like_gap("חסר]")
expect is_siglum("א") and is_siglum("Vat.109") and is_siglum("כ\u{05f4}י")
expect not ["", "A B", "A,", "om.", "א\u{200f}"].any(text => is_siglum(text))

test "a backslash hides the character after it" {
  expect cut(`a\]b]c`, "]") == (`a\]b`, "c")
  expect cut(`\א\\]c`, "]") == (`\א\\`, "c")
  expect unescape(`a\]\\`) == `a]\`
  expect unescape(`a\`) is none
}
