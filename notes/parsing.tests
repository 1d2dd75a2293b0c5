import ../core/helpers { tokens }
import ../core/problem { Reason }

fn phrase(text: Str, occurrence: Size? = none) -> Phrase {
  Phrase { words: text.words().map(word => words.spelling(word)), occurrence }
}

fn quotation(text: Str) -> Quotation? { parse_note("{text}] A om.").quotation }

test "each kind of variant is read, in either language" {
  line = each(
    "a] A B: x [dam.] y; C om.; D add.: x; E praem.: y; F lac.; G dam.",
    "a ]A,B :x [פגום] y;C ליתא; D נוסף: x; E הוקדם: y; F לקונה; G פגום;",
  )

  expect parse_note(line).variants == [
    Variant { sigla: ["A", "B"], place: :instead, reading: tokens("x?y") },
    Variant { sigla: ["C"], place: :instead, reading: [] },
    Variant { sigla: ["D"], place: :after, reading: tokens("x") },
    Variant { sigla: ["E"], place: :before, reading: tokens("y") },
    Variant { sigla: ["F"], place: :instead, reading: tokens("#") },
    Variant { sigla: ["G"], place: :instead, reading: tokens("?") },
  ]
}

test "a quotation may be numbered or shortened" {
  expect quotation(each("a b (2)", "a b(2) ")) == :whole(phrase("a b", 2))
  expect quotation(each("a (2) … b c", "a(2)...b c")) == :shortened(phrase("a", 2), phrase("b c"))
  expect quotation(`a \(2)`) == :whole(phrase("a (2)"))
  expect quotation("a; (b)") == :whole(phrase("a b"))
}

test "a note that isn't complete is refused" {
  line = each("a", "a]", "a] A", "a] A:", "a] om.", "a] : x", "a] A add.", "a] A om.: x")
  expect parse_note(line) fails Problem { reason: :malformed_note, .. }
}

test "a quotation needs words at both ends, and has one ellipsis" {
  expect quotation(each("a …", "… b", "(2)", "a … b ... c")) fails Problem {
    reason: :malformed_note,
    ..,
  }
}

test "notation is never taken for a copy's words" {
  reading = each("lac.", "om.", "חסר", "x B: y", "x b] B", `x\`)
  expect parse_note("a] A: {reading}") fails Problem { reason: :unclear_word, .. }
}

test "a keyword is never taken for a copy's words because it has punctuation" {
  reading = each("פגום.", "x C לקונה.", "x C,lac.", "(lac.)", "Lac.", "חסר.")
  expect parse_note("a] A: {reading}") fails Problem { reason: :unclear_word, .. }
}

test "a gap is never taken for a word" {
  reading = each("[...]", "x … y", "x[lac.]", `[lac.\]`)
  expect parse_note("a] A: {reading}") fails Problem { reason: :misplaced_gap, .. }
}

test "a word that only resembles a keyword needs no backslash" {
  reading = each("lac", "dam,", "Adam.", "חָסֵר", "חסר־לב", "לא־חסר")
  expect parse_note("a] A: {reading}").variants.size == 1
}

test "a backslash makes notation into words" {
  reading = parse_note(`a] A: \חסר x\; y\:`).variants[0].reading
  expect reading == [:word("חסר"), :word("x;"), :word("y:")]
}

table Form    | written: Str   | place: Place | letters: Str {
  omission    | " om."         | :instead     | ""
  loss        | " לקונה"       | :instead     | "#"
  replacement | ": x [dam.] y" | :instead     | "x?y"
  addition    | " add.: x y"   | :after       | "xy"
  prefix      | " הוקדם: z"    | :before      | "z"
}

type Copies = Int where 1 <= it <= 30

fn sigla(count: Copies) -> List<Text> { List.filled_by(count, at => "M{at}") }

fn written(variants: [(Copies, Form)]) -> List<Text> {
  variants.map(((count, form)) => "{sigla(count).join(" ")}{form.written}")
}

test "every variant of a note is read, with all of its copies" (
  first: (Copies, Form),
  rest: List<(Copies, Form)>,
) {
  variants = [first] + rest
  expect parse_note("a] {written(variants).join("; ")}").variants
    == variants.map(((count, form)) => Variant {
      sigla: sigla(count),
      place: form.place,
      reading: tokens(form.letters),
    })
}

test "a variant that can't be read is refused wherever it stands in its note" (
  before: List<(Copies, Form)>,
  after: List<(Copies, Form)>,
) {
  for bad in ["B", "B lac", "om.", "B:", "B add.", "B dam.: x"] {
    line = "a] {(written(before) + [copy bad] + written(after)).join("; ")}"
    expect parse_note(line) fails Problem { reason: :malformed_note, .. }
  }
}

table Mark  | text: Str {
  stop      | "."
  comma     | ","
  opening   | "("
  closing   | ")"
  quote     | "\""
  sof_pasuq | "׃"
  invisible | "\u{200b}"
}

fn marks(drawn: [Mark]) -> Text { drawn.map(mark => mark.text).join("") }

test "a variant that runs on from a reading is refused, however its keyword is punctuated" (
  before: List<Mark>,
  keyword: notation.Keyword,
  language: notation.Language,
  is_upper: Bool,
  after: List<Mark>,
) {
  text = "{marks(before)}{keyword.text(language)}{marks(after)}"
  word = if is_upper { unicode.upper(text) } else { text }
  reason: Reason = if word.contains("...") { :misplaced_gap } else { :unclear_word }
  for reading in [copy word, "x B {word}", "x B,{word}"] {
    expect parse_note("a] A: {reading}") fails problem and problem.reason == reason
  }
}

// The marks that end a word, apart from the maqaf, and from those that are notation themselves.
const dividers = "-‐‑‒–—―⸺׃׀,!?"

type Divider = Int where 0 <= it < dividers.char_count()

test "a keyword is refused on either side of any mark that ends a word, unless it's escaped" (
  before: List<Mark>,
  keyword: notation.Keyword?,
  language: notation.Language,
  after: List<Mark>,
  divider: Divider,
) {
  word = "{marks(before)}{keyword?.text(language) else "חסר"}{marks(after)}"
  mark = dividers.char_list()[divider]
  for (head, tail) in [("x{mark}", Text()), (Text(), "{mark}x"), ("א{mark}", "{mark}ב")] {
    if word.contains("...") {
      expect parse_note("a] A: {head}{word}{tail}") fails Problem { reason: :misplaced_gap, .. }
    } else {
      expect parse_note("a] A: {head}{word}{tail}") fails Problem { reason: :unclear_word, .. }
      expect parse_note("a] A: {head}\\{word}{tail}").variants.size == 1
    }
  }
}
