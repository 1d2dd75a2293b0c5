// Where a word begins and ends, and when a quoted word stands for one in the passage.

import unicode

// `start` and `end` count the bytes of the text that the word was found in.
pub data Word { text: Text, start: Size, end: Size }

// Splits at white space, and where a word starts after a divider, such as a maqaf.
pub fn split(text: Str) -> List<Word> {
  var words = List<Word>(), is_in_word = false, is_after_divider = false
  for (at, char) in unicode.char_indices(text) {
    if is_direction_mark(char) { continue }
    if char.is_space() {
      is_in_word = false
      continue
    }

    if not is_in_word or (is_after_divider and starts_word(text[at..])) {
      words.push(Word { text: "", start: at, end: at })
      is_after_divider = false
    }

    edit word = words[words.size - 1]
    word.text.push_char(char)
    word.end = at + char.utf8_size()
    is_in_word = true
    is_after_divider = if is_after_divider {
      not is_opener(char) and not is_letter_or_digit(char)
    } else {
      is_divider(char)
    }
  }

  words
}

// Writes words so that `split` finds the same ones again.
pub fn join(words: [Text]) -> Text {
  var text = ""
  for at, word in words {
    if at > 0 and needs_space(words[at - 1], word) { text.push(' ') }
    text.add(word)
  }

  text
}

// No space follows a maqaf, a hyphen or a dash that's attached to a word.
fn needs_space(before: Str, after: Str) -> Bool {
  is_joined = before.chars.last() is some(last) and is_dash(last) and starts_word(after)
  not (is_joined and before.chars.any(is_letter_or_digit))
}

// Whether a mark parts two words even with no space after it. A full stop or a quotation mark
// doesn't, since abbreviations have them between their letters.
pub fn is_divider(char: Char) -> Bool {
  char is '׃' | '׀' | ',' | ';' | ':' | '!' | '?' or is_dash(char)
}

// The maqaf and the hyphens count as dashes.
fn is_dash(char: Char) -> Bool { unicode.category(char) is :dash_punctuation }

// Whether a letter is next, apart from the marks that go with the word after them.
fn starts_word(text: Str) -> Bool {
  unicode.split_prefix_where(text, is_opener).1.chars.first() is some(next)
    and unicode.is_letter(next)
}

fn is_opener(char: Char) -> Bool {
  char is '"' | '\''
    or unicode.category(char) is :open_punctuation | :initial_punctuation
    or unicode.is_default_ignorable(char)
}

pub fn is_letter_or_digit(char: Char) -> Bool { unicode.is_letter(char) or unicode.is_digit(char) }

// Editing right-to-left text leaves these invisible marks all over it, and nobody means them as
// part of a word. The last is a byte order mark.
fn is_direction_mark(char: Char) -> Bool {
  char is '\u{61c}' | '\u{200e}' | '\u{200f}' | '\u{202a}'..='\u{202e}' | '\u{2066}'..='\u{2069}'
    | '\u{feff}'
}

pub fn without_direction_marks(text: Str) -> Text {
  var kept = ""
  for char in text.chars {
    if not is_direction_mark(char) { kept.push_char(char) }
  }

  kept
}

// A word without its vowel points, accents, punctuation and case. Editors quote that loosely, and
// an exact comparison would miss that "light" occurs twice in "light, and there was light".
// A mark that stands alone, such as a paseq, keeps its own text as its `letters`.
pub data Spelling { letters: Text, has_geresh: Bool, has_gershayim: Bool, is_mark: Bool }

pub fn spelling(word: Str) -> Spelling {
  var letters = "", has_geresh = false, has_gershayim = false
  var marks = "", is_after_letter = false  // The marks are those since the last letter or digit.

  // Decomposing would make a double prime into two geresh marks, even around a word.
  for char in unicode.nfkd(word.replace("\u{2033}", "\"")).chars {
    if is_geresh(char) or not is_letter_or_digit(char) {
      if not is_point_or_invisible(char) { marks.push_char(char) }
      continue
    }

    if is_after_letter and are_gershayim(marks) and unicode.is_letter(char) {
      has_gershayim = true
    } else if marks.chars.any(is_geresh) {
      has_geresh = true
    }

    // Unicode doesn't decompose the Yiddish ligatures, but an editor can't tell them from two
    // letters.
    match char {
      '\u{5f0}' => letters.add("וו")
      '\u{5f1}' => letters.add("וי")
      '\u{5f2}' => letters.add("יי")
      else => letters.push_char(unicode.fold_char(char))
    }

    marks.clear()
    is_after_letter = unicode.is_letter(char)
  }

  is_mark = letters.is_empty()
  Spelling {
    letters: if is_mark { copy word } else { letters },
    has_geresh: has_geresh or marks.chars.any(is_geresh),
    has_gershayim,
    is_mark,
  }
}

// Writes a word's spelling, so that two words come out the same just if they differ only in points,
// accents, punctuation and case. A geresh or gershayim still tells them apart.
pub fn bare(word: Str) -> Text {
  var found = spelling(word)
  if found.has_geresh { found.letters.push('\'') }
  if found.has_gershayim { found.letters.push('"') }
  found.letters
}

fn is_geresh(char: Char) -> Bool { char is '׳' | '\'' | '’' | '‘' | 'ʼ' | '′' | '`' }

// Whether these marks are gershayim, if they stand between two letters.
fn are_gershayim(marks: Str) -> Bool {
  marks is "\u{05f4}" | "\"" | "”" | "“" or (marks.char_count() == 2 and marks.chars.all(is_geresh))
}

// Accents count as points.
fn is_point_or_invisible(char: Char) -> Bool {
  unicode.category(char) is :nonspacing_mark or unicode.is_default_ignorable(char)
}

// A geresh that's quoted has to be there, or ברא׳, meant for בראשית, would be anchored at ברא. So
// do gershayim, or the abbreviation א"ל would be anchored at אל.
pub fn Spelling.quotes(self, word: Spelling) -> Bool {
  @letters == word.letters
    and (word.has_geresh or not @has_geresh)
    and (word.has_gershayim or not @has_gershayim)
}

// Whether this quotes every word that has its letters.
pub fn Spelling.is_plain(self) -> Bool { not @has_geresh and not @has_gershayim }
