import ./wording { Change, Span, Token }

// Each character is a word, except that `?` is a damaged place and `#` is a missing leaf.
pub fn tokens(letters: Str) -> List<Token> { letters.char_list().map(token) }

fn token(letter: Char) -> Token {
  match letter {
    '?' => :gap(:damaged)
    '#' => :gap(:missing)
    else => :word("{letter}")
  }
}

pub fn change(start: Size, end: Size, letters: Str) -> Change {
  Change { span: Span { start, end }, reading: tokens(letters) }
}
