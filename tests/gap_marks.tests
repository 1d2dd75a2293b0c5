// Which marks in a passage or a reading are refused as gaps, and which are words.

import ../apparatus { reconstruct }
import ../core/problem { Problem }
import ../core/wording { Token }
import ./helpers/awkward { AwkwardText, awkward_texts, escape_all }
import ./helpers/samples { reads, refusal, sample, words_of_b }

test "a gap that's marked in the passage isn't taken for a word that every copy has" {
  mark = each("[....]", "[. . .]", "[חסר]", "[חסר דף]", "[Lac.]")
  expect refusal(sample("a {mark} b", []))?.reason == :misplaced_gap
}

test "an ellipsis, a bare bracket or a bracketed loss in the passage isn't taken for words" {
  mark = each("…", "...", "(...)", "אב…", "[ ... ]", "[אב...]", "[ חסר ]", "[דף חסר]", "[ ]", "[?]")
  expect refusal(sample("a {mark} b", []))?.reason == :misplaced_gap
}

test "an ellipsis or a bare bracket in a reading is a misplaced gap, escaped or not" {
  note = each("b] B: x …", `b] B: x \…`, `b] B: [ x \]`)
  expect reconstruct(sample("a b c", [note])) fails Problem { reason: :misplaced_gap, line: 1, .. }
}

test "other marks in the passage stay words" {
  word = each("[אב]", "(?)", "חסר")
  expect words_of_b(sample("a {word} b", [])) == "a {word} b"
}

test "a bracket that touches a letter is part of a word, which every copy has" {
  passage = each("a אב[ ]גד b", "a אב[?] b", "a [lacuna] b")
  expect reconstruct(sample(passage, [])).map(wording => wording.tokens)
    == List.filled(3, passage.words().map(word => Token.word(word)))
}

test "a gap's exact mark, a bracketed word and a shortened quotation are accepted" {
  expect reads(sample("a b c", ["b] B: x [dam.]"]), ["abc", "ax?c", "abc"])
  expect words_of_b(sample("a b c", [`b] B: [אב\]`])) == "a [אב] c"
  expect reads(sample("a b c", ["a … c] B om."]), ["abc", "", "abc"])
}

table Dots | text: Str {
  one      | "."
  ellipsis | "…"
  spaced   | ". "
}

table LossWord | text: Str {
  missing      | "lac."
  damaged      | "DAM."
  lacuna       | "לקונה"
  defective    | "פגום"
  lacking      | "חסר"
}

test "brackets that open with dots or a word for a loss never give a copy words" (
  before: AwkwardText,
  first: Dots,
  rest: List<Dots>,
  word: LossWord,
  after: AwkwardText,
) {
  dots = ([first] + rest).map(each => each.text).join("")
  for inside in [dots, copy word.text, "{word.text}, 3 lines"] {
    text = "{awkward_texts[before]}[{inside}]{awkward_texts[after]}"
    expect refusal(sample(text, []))?.reason == :misplaced_gap
    expect refusal(sample("a", ["a] B: {escape_all(text)}"]))?.reason == :misplaced_gap
  }
}

// Whether this text is refused as a gap in the passage, and in a reading with or without escapes.
fn is_refused_as_gap(text: Str) -> Bool {
  [
    sample("a {text} b", []),
    sample("a", ["a] B: x {text}"]),
    sample("a", ["a] B: x {escape_all(text)}"]),
  ].all(edition => refusal(edition)?.reason == :misplaced_gap)
}

table Sign | text: Str {
  stop     | "."
  round    | "("
  angle    | "⟩"
  quote    | "”"
  star     | "*"
  joiner   | "\u{2060}"
  opening  | "["
  closing  | "]"
}

fn signs(drawn: [Sign]) -> Text { drawn.map(sign => sign.text).join("") }

test "an ellipsis, a bracket with no letter or a loss that ends a bracket never gives a copy words" (
  before: List<Sign>,
  after: List<Sign>,
  word: LossWord,
) {
  for mark in ["…", "...", "אב…", "...b", "a…b", "1...2", "[", "]", "[?]"] {
    expect is_refused_as_gap("{signs(before)}{mark}{signs(after)}")
  }

  for start in ["", "*{signs(before)}", "[דף ", "[דף־"] {
    expect is_refused_as_gap("{start}{word.text}]{signs(after)}")
    expect is_refused_as_gap("{start}{word.text}]{signs(after)}b")
  }
}

test "a word with other marks around it is kept, in the passage and in a reading" (
  before: List<Sign>,
  after: List<Sign>,
) {
  for letters in ["אב", "7", "dam", "Adam", "מחסר", "חָסֵר"] {
    word = "{signs(before.filter(sign => sign is not :stop))}{letters}"
      + signs(after.filter(sign => sign is not :stop))
    for text in [copy word, ".{word}", "{word}x.."] {
      expect words_of_b(sample("{text} z", ["z] B: {escape_all(text)}"])) == "{text} {text}"
    }
  }
}
