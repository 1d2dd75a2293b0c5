// Reads one line of notes, without looking at the passage.

import unicode
import ../core/anchoring { Phrase, Quotation }
import ../core/problem { Problem }
import ../core/wording { Token }
import ../core/words
import ./notation { Place, cut, ellipses, has_mark, unescape }

// `quoted` is the quotation as it was written. Only a note on an empty passage quotes nothing.
pub data Note { quoted: Text, quotation: Quotation?, variants: List<Variant> }

// If `is_as_quoted`, the copies have the quoted words, and the note gives no reading.
pub data Variant {
  sigla: List<Text>,
  place: Place,
  reading: List<Token>,
  is_as_quoted: Bool = false,
}

pub fn parse_note(line: Str) -> Note fails Problem {
  (quoted, some(rest)) = cut(line, "]") else fail malformed(line)
  quotation = parse_quotation(quoted)
  variants = parse_variants(rest)
  if variants.is_empty() { fail malformed(line) }
  Note { quoted: unicode.trim(quoted), quotation, variants }
}

fn parse_quotation(text: Str) -> Quotation? {
  if unicode.trim(text).is_empty() { return none }
  for ellipsis in ellipses {
    if cut(text, ellipsis) is (head, some(tail)) {
      return :shortened(
        parse_phrase(head) else fail malformed(text),
        parse_phrase(tail) else fail malformed(text),
      )
    }
  }

  :whole(parse_phrase(text) else fail malformed(text))
}

fn parse_phrase(text: Str) -> Phrase? {
  if ellipses.any(ellipsis => has_mark(text, ellipsis)) { return none }
  (quoted, occurrence) = cut_occurrence(unicode.trim(text))
  spellings = words.split(try unescape(quoted)).map(word => words.spelling(word.text))
  if spellings.is_empty() { return none }
  Phrase { words: spellings, occurrence }
}

// Takes a number such as "(2)" off the end of a phrase.
fn cut_occurrence(text: Str) -> (Str, Size?) {
  (quoted, some(rest)) = text.cut_last('(') else return (text, none)
  number = parse_occurrence(rest) else return (text, none)
  is_escaped = unescape(quoted) is none
  if is_escaped { (text, none) } else { (quoted, number) }
}

fn parse_occurrence(text: Str) -> Size? {
  digits = try text.strip_suffix(")")
  Size.of(try digits.to_u64())
}

fn parse_variants(text: Str) -> List<Variant> {
  var variants = List<Variant>(), rest = text
  loop {
    (first, others) = cut(rest, ";")
    if not unicode.trim(first).is_empty() { variants.push(parse_variant(first)) }
    rest = others else return variants
  }
}

// Reads sigla, and then a keyword, a colon and a reading, or both.
fn parse_variant(text: Str) -> Variant {
  (names, written) = cut(text, ":")
  var sigla = unicode.words(names.replace(",", " ")).map(name => copy name)
  keyword = notation.keyword(sigla.last() else fail malformed(text))
  if keyword is not none { _ = sigla.pop() }
  if sigla.is_empty() { fail malformed(text) }

  match (keyword, written) {
    (none, some(reading)) => Variant { sigla, place: :instead, reading: parse_reading(reading) }
    (some(:adds_after), some(reading)) => Variant {
      sigla,
      place: :after,
      reading: parse_reading(reading),
    }
    (some(:adds_before), some(reading)) => Variant {
      sigla,
      place: :before,
      reading: parse_reading(reading),
    }
    (some(:omits), none) => Variant { sigla, place: :instead, reading: [] }
    (some(:missing), none) => Variant { sigla, place: :instead, reading: [:gap(:missing)] }
    (some(:damaged), none) => Variant { sigla, place: :instead, reading: [:gap(:damaged)] }
    (some(:as_quoted), none) => Variant { sigla, place: :instead, reading: [], is_as_quoted: true }
    else => fail malformed(text)
  }
}

fn parse_reading(text: Str) -> List<Token> {
  var tokens = List<Token>()
  for written in unicode.words(text) {
    if notation.marked_loss(written) is some(loss) {
      tokens.push(:gap(loss))
      continue
    }

    plain = unescape(written) else fail Problem(:unclear_word, written)
    found = words.split(plain).map(word => word.text)
    if found.any(word => notation.looks_like_gap(word)) { fail Problem(:misplaced_gap, written) }
    if could_be_notation(written) { fail Problem(:unclear_word, written) }
    for word in found { tokens.push(:word(word)) }
  }

  // A reading that was left blank may have been illegible, so it isn't taken as an omission.
  if tokens.is_empty() { fail malformed(":") }
  tokens
}

// Without this, a slip such as `A: lac.` or `A: dark B: dim` would put notation into A's words.
fn could_be_notation(word: Str) -> Bool {
  notation.looks_like_keyword(word) or has_mark(word, ":") or has_mark(word, "]")
}

fn malformed(text: Str) -> Problem { Problem(:malformed_note, unicode.trim(text)) }
