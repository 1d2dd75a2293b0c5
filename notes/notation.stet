// The notes' keywords and marks, and the backslash that makes one of them plain text.

import unicode
import ../core/wording { Loss }
import ../core/words

// The language of the keywords. Notes may be read in a mixture of both.
pub type Language = latin | hebrew

pub table Keyword | latin: Str | hebrew: Str {
  omits           | "om."      | "ליתא"
  adds_after      | "add."     | "נוסף"
  adds_before     | "praem."   | "הוקדם"
  missing         | "lac."     | "לקונה"
  damaged         | "dam."     | "פגום"
  as_quoted       | "txt."     | "כבפנים"
}

// Where a reading stands, with respect to the quoted words.
pub type Place = instead | before | after

pub const ellipses: List<Text> = ["…", "..."]

pub fn Keyword.text(self, language: Language) -> Str {
  match language {
    :latin => @latin
    :hebrew => @hebrew
  }
}

pub fn keyword(word: Str) -> Keyword? {
  Keyword.all.first_where(each => word == each.latin or word == each.hebrew)
}

pub table loss_keyword(loss: Loss) -> Keyword {
  :missing => :missing
  :damaged => :damaged
}

// Editors write חסר both for an omission and for a lost leaf, so it's taken as neither.
const lacking = "חסר"

fn is_reserved(word: Str) -> Bool { keyword(word) is not none or word == lacking }

// A maqaf shows that a word belongs with the next, so neither is a keyword.
const maqaf: Char = '־'

// Whether a reading's word, as it's written, could be a keyword, or has one joined to it by a mark
// that ends a word.
pub fn looks_like_keyword(written: Str) -> Bool {
  parts = unicode.split_where(written, char => words.is_divider(char) and char != maqaf)
  not written.has('\\') and parts.any(part => is_reserved(unpunctuated(part)))
}

// Returns a word in lowercase, without the marks around it. A Latin keyword keeps its full stop,
// and a maqaf stays.
fn unpunctuated(word: Str) -> Text {
  text = unicode.lower(word)
  bare = unicode.trim_where(text, char => not words.is_letter_or_digit(char) and char != maqaf)
  stopped = "{bare}."
  if is_reserved(stopped) and text.contains(stopped) { stopped } else { copy bare }
}

// How a gap is written among words.
pub fn gap_mark(loss: Loss, language: Language) -> Text { "[{loss_keyword(loss).text(language)}]" }

pub fn marked_loss(word: Str) -> Loss? {
  Loss.all.first_where(loss => Language.all.any(language => word == gap_mark(loss, language)))
}

// Such text is never accepted as a word, or other copies would be taken to agree with the gap.
pub fn looks_like_gap(word: Str) -> Bool {
  if ellipses.any(ellipsis => word.contains(ellipsis)) { return true }
  if not word.has('[') and not word.has(']') { return false }
  from_first_letter = unicode.split_prefix_where(word, char => not words.is_letter_or_digit(char)).1
  from_first_letter.is_empty() or opens_gap(word) or closes_gap(from_first_letter)
}

// Whether an opening bracket has a dot or a word for a loss right after it.
fn opens_gap(word: Str) -> Bool {
  opened = word.cut('[').1 else return false
  opened.split('[').any(rest => rest.starts_with(".") or is_word_for_loss(rest.cut(']').0))
}

// Whether this is a word for a loss and then a closing bracket, like the end of [דף חסר].
fn closes_gap(word: Str) -> Bool {
  word.cut(']') is (before, some(_)) and is_word_for_loss(before)
}

fn is_word_for_loss(written: Str) -> Bool {
  word = unpunctuated(written)
  word == lacking or keyword(word) is some(:missing | :damaged)
}

pub fn is_siglum(text: Str) -> Bool {
  not text.is_empty()
    and not is_reserved(text)
    and not text.chars.any(char => char.is_space() or char is ',' | ':' | ';' | ']' | '\\')
    and text == words.without_direction_marks(text)
}

// Cuts at the first `mark` that isn't escaped.
pub fn cut(text: Str, mark: Str) -> (Str, Str?) {
  var at = 0
  while at < text.size {
    if text.bytes[at..].starts_with(mark) { return (text[..at], text[at + mark.size..]) }
    at += if text[at] == '\\' { 2 } else { 1 }
  }

  (text, none)
}

pub fn has_mark(text: Str, mark: Str) -> Bool { cut(text, mark).1 is not none }

// Returns none if the text ends with a backslash that escapes nothing.
pub fn unescape(text: Str) -> Text? {
  var plain = "", is_escaped = false
  for char in text.chars {
    is_escaped = char == '\\' and not is_escaped
    if not is_escaped { plain.push_char(char) }
  }

  if is_escaped { none } else { plain }
}
