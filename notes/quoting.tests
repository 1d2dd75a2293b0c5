fn quoter(passage: Str) -> Quoter { Quoter(words.split(passage).map(word => word.text)) }

test "a quotation is numbered, shortened and escaped as it needs" {
  (passage, start, end, quotation) = each(
    ("וירא את־האור", 1, 3, "את־האור"),
    ("light, and light", 2, 3, "light (2)"),
    ("a ׀ b a b", 3, 5, "a b (2)"),
    ("a b c d e f a b", 0, 6, "a b … e f"),
    ("a b c d e f e f", 0, 6, "a b … e f (1)"),
    ("[a]; b.. (2)", 0, 3, `[a\]; b.. \(2)`),
  )

  expect quoter(passage).quote(Span { start, end }) == quotation
}

expect reading([:word("חסר"), :gap(:damaged), :word("(a);")], :hebrew) == `\חסר [פגום] (a)\;`
expect reading([:word("את־"), :gap(:missing)], :latin) == "את־ [lac.]"

type Sign = plain | geresh | gershayim

// What may stand between a word's two letters.
table Inside  | text: Str  | sign: Sign {
  nothing     | ""         | :plain
  stop        | "."        | :plain
  geresh      | "׳"        | :geresh
  apostrophe  | "'"        | :geresh
  prime       | "′"        | :geresh
  gershayim   | "\u{05f4}" | :gershayim
  straight    | "\""       | :gershayim
  closing     | "”"        | :gershayim
  opening     | "“"        | :gershayim
  two_primes  | "\u{2033}" | :gershayim
  two_geresh  | "׳׳"       | :gershayim
  apostrophes | "''"       | :gershayim
  mixed       | "‘’"       | :gershayim
}

table Around | before: Str | after: Str {
  nothing    | ""          | ""
  straight   | "\""        | "\""
  curly      | "“"         | "”,"
  hebrew     | "(\u{05f4}" | "\u{05f4})"
  two_primes | "\u{2033}"  | "\u{2033}"
}

// One of the ways to write the same two letters.
data Written { inside: Inside, around: Around, is_pointed: Bool }

fn Written.text(self) -> Text {
  point = if @is_pointed { "\u{05b8}\u{0591}" } else { "" }
  "{@around.before}א{point}{@inside.text}{point}ל{point}{@around.after}"
}

test "a word occurs, and is numbered, just where the passage has its geresh or gershayim" (
  passage: List<Written>,
) {
  writer = Quoter(passage.map(word => word.text()))
  for at, word in passage {
    var places = List<Size>()
    for place, other in passage {
      if word.inside.sign is :plain or other.inside.sign == word.inside.sign { places.push(place) }
    }

    expect writer.concordance.occurrences([words.spelling(word.text())]) == places

    number = if places.size == 1 { "" } else { " ({places.count(place => place <= at)})" }
    expect writer.quote(Span { start: at, end: at + 1 }) == word.text().replace("(", `\(`) + number
  }
}
