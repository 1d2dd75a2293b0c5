// Where a word begins and ends, and when a quoted word stands for one in the passage.

import unicode

// `start` and `end` count the bytes of the text that the word was found in.
pub data Word { text: Text, start: Size, end: Size }

// Splits at white space, and after a maqaf or a hyphen that has a letter next.
pub fn split(text: Str) -> List<Word> {
  var words = List<Word>(), is_in_word = false
  for (at, char) in unicode.char_indices(text) {
    if is_direction_mark(char) { continue }
    if char.is_space() {
      is_in_word = false
      continue
    }

    if not is_in_word or is_joined(words[words.size - 1].text, char) {
      words.push(Word { text: "", start: at, end: at })
    }

    edit word = words[words.size - 1]
    word.text.push_char(char)
    word.end = at + char.utf8_size()
    is_in_word = true
  }

  words
}

// Writes words so that `split` finds the same ones again.
pub fn join(words: [Text]) -> Text {
  var text = ""
  for at, word in words {
    if at > 0 and needs_space(words[at - 1], word) { text.push(' ') }
    text.add(word)
  }

  text
}

fn needs_space(before: Str, after: Str) -> Bool {
  before == "-" or not (after.chars.first() is some(next) and is_joined(before, next))
}

fn is_joined(before: Str, next: Char) -> Bool {
  (before.ends_with("־") or before.ends_with("-")) and unicode.is_letter(next)
}

// Editing right-to-left text leaves these invisible marks all over it, and nobody means them as
// part of a word. The last is a byte order mark.
fn is_direction_mark(char: Char) -> Bool {
  char is '\u{61c}' | '\u{200e}' | '\u{200f}' | '\u{202a}'..='\u{202e}' | '\u{2066}'..='\u{2069}'
    | '\u{feff}'
}

pub fn without_direction_marks(text: Str) -> Text {
  var kept = ""
  for char in text.chars {
    if not is_direction_mark(char) { kept.push_char(char) }
  }

  kept
}

// A word without its vowel points, accents, punctuation and case. Editors quote that loosely, and
// an exact comparison would miss that "light" occurs twice in "light, and there was light".
// A mark that stands alone, such as a paseq, keeps its own text as its `letters`.
pub data Spelling { letters: Text, has_geresh: Bool, is_mark: Bool }

pub fn spelling(word: Str) -> Spelling {
  var letters = "", has_geresh = false
  for char in unicode.nfkd(word).chars {
    if unicode.is_letter(char) or unicode.is_digit(char) {
      letters.push_char(unicode.fold_char(char))
    }

    if char is '׳' | '\'' | '’' { has_geresh = true }
  }

  is_mark = letters.is_empty()
  Spelling { letters: if is_mark { copy word } else { letters }, has_geresh, is_mark }
}

// A geresh that's quoted has to be there, or ברא׳, meant for בראשית, would be anchored at ברא.
pub fn Spelling.quotes(self, word: Spelling) -> Bool {
  @letters == word.letters and (word.has_geresh or not @has_geresh)
}
