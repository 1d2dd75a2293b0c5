fn texts(text: Str) -> List<Text> { split(text).map(word => word.text) }

fn quotes(quoted: Str, word: Str) -> Bool { spelling(quoted).quotes(spelling(word)) }

expect texts(" let there\r\nbe\u{a0}light, ") == ["let", "there", "be", "light,"]
expect texts("את־האור כי-טוב 3-4") == ["את־", "האור", "כי-", "טוב", "3-4"]
expect texts("\u{feff}את־\u{200f}האור \u{200e} ") == ["את־", "האור"]
expect texts("את־(האור) “so,”he said—no") == ["את־", "(האור)", "“so,”", "he", "said—", "no"]
expect texts(`רש"י i.e. "so," 1:2`) == [`רש"י`, "i.e.", `"so,"`, "1:2"]
expect join(texts("את־(האור) טוב׃ויהי a—b — c")) == "את־(האור) טוב׃ ויהי a—b — c"
expect split("יהי  אור")[1] == Word { text: "אור", start: 8, end: 14 }
expect join(texts("וירא  את־האור - כי")) == "וירא את־האור - כי"

test "a word ends after every dash and each mark that NOTES.md lists, and after no other mark" {
  for code in 0..0x11000 {
    mark = Char.of(u32(code)) else continue
    if not unicode.is_punctuation_or_symbol(mark) { continue }
    is_listed = "׃׀,;:!?".chars.has(mark) or unicode.category(mark) is :dash_punctuation
    for next in ["ב", "(“b"] {
      expect texts("א{mark}{next}").join(" ") == "א{mark}{if is_listed { " " } else { "" }}{next}"
    }
  }
}

test "a quotation needn't have the passage's points, punctuation or case" {
  expect quotes("הארץ", "הָאָֽרֶץ׃")
  expect quotes("light", "“Light,”")
  expect quotes("שם", "\u{fb2a}ם")
  expect quotes("ר'", "ר׳")
}

test "each ligature and wide letter is spelled as its plain letters are" {
  hebrew = "\u{fb4f}\u{fb20}\u{fb21}\u{fb22}\u{fb23}\u{fb24}\u{fb25}\u{fb26}\u{fb27}\u{fb28}"
  expect spelling(hebrew) == spelling("אלעאדהכלםרת")
  expect spelling("\u{fb00}\u{fb01}\u{fb02}\u{fb03}\u{fb04}\u{fb05}\u{fb06}\u{133}\u{ff21}")
    == spelling("fffiflffifflststija")

  // These are the ligatures and the wide forms of every script.
  for code in 0xfb00..0xfff0 {
    form = Char.of(u32(code)) else continue
    expect spelling("a{form}") == spelling("a{unicode.nfkc("{form}")}")
  }
}

test "a Yiddish ligature is spelled as its two letters, but æ and œ aren't" {
  (ligature, plain) =
    each(("\u{5f0}", "וו"), ("\u{5f1}", "וי"), ("\u{5f2}", "יי"), ("\u{fb1f}", "יי"))
  expect spelling("א{ligature}ן") == spelling("א{plain}ן")
  expect spelling("{ligature}\"{ligature}") == spelling("{plain}\"{plain}")
  expect not quotes("ae", "æ") and not quotes("oe", "œ")
}

test "other letters, other marks and a cut word don't match" {
  expect not quotes("אור", "אר")
  expect not quotes("׀", "—")
  expect not quotes("ברא׳", "ברא")
}

const ways_to_type_geresh = "׳'’‘ʼ′`"

test "every way of typing a geresh is the same mark" {
  (one, other) = (each(ways_to_type_geresh.char_list()), each(ways_to_type_geresh.char_list()))
  expect quotes("ה{one}", "ה{other}") and quotes("ה", "ה{other}")
  expect not quotes("ברא{one}", "ברא")
}

test "any two geresh marks between letters are gershayim, and not a geresh" {
  marks = "{each(ways_to_type_geresh.char_list())}{each(ways_to_type_geresh.char_list())}"
  expect quotes("א{marks}ל", `א"ל`) and quotes(`א"ל`, "א{marks}ל")
  expect not quotes("א{marks}ל", "א׳ל") and not quotes("א׳ל", "א{marks}ל")
}

test "marks that aren't between two letters aren't gershayim" {
  word = each(`1"2`, `1"א`, `א"1`, `א."ל`, `א".ל`)
  expect quotes(word, word.replace(`"`, ""))
  expect quotes("ה׳", "‘ה׳’") and not quotes("ברא''", "ברא")
}

table Piece | text: Str {
  letter    | "א"
  maqaf     | "־"
  hyphen    | "-"
  comma     | ","
  space     | " "
  mark      | "\u{200f}"
  opener    | "("
  closer    | ")"
  digit     | "1"
  joiner    | "\u{2060}"
}

test "joined words split into the same words" (pieces: List<Piece>) {
  words = texts(pieces.map(piece => piece.text).join(""))
  expect texts(join(words)) == words
}

test "words are alike when bare just if they have the same letters, geresh and gershayim" {
  kinds: List<List<Text>> = [
    ["אל", "אֵ֥ל", "אל׃", "(אל),", "\"אל\"", "אל־"],
    ["אל׳", "אֵל'", "אל’."],
    ["א\u{05f4}ל", "א\"ל׃", "א''ל"],
    ["א\"ל׳"],
    ["god", "God.", "GOD!"],
    ["׀"],
    ["—"],
    ["—,"],
  ]

  for index, kind in kinds {
    for at, others in kinds {
      expect kind.all(word => others.all(other => (bare(word) == bare(other)) == (index == at)))
    }
  }
}
