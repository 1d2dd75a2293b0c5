import ./collation { Collation, Witness }
import ./wording { Change, Span, Token }

// Each character is a word, except that `?` is a damaged place and `#` is a missing leaf.
pub fn tokens(letters: Str) -> List<Token> { letters.char_list().map(token) }

fn token(letter: Char) -> Token {
  match letter {
    '?' => :gap(:damaged)
    '#' => :gap(:missing)
    else => :word("{letter}")
  }
}

pub fn change(start: Size, end: Size, letters: Str) -> Change {
  Change { span: Span { start, end }, reading: tokens(letters) }
}

// What a scribe, or time, does at one word. `go_on` stretches the last change over this word too.
pub type Act = keep | omit | alter | expand | add | lose | half_lose | lose_between | go_on

// Makes a collation of four copies, of which A is the passage. `spell` gives the word for a number,
// and no number is used twice.
pub fn scribes(acts: [(Act, Act, Act)], spell: fn(Int) -> Text) -> Collation {
  var witnesses: List<Witness> = [Witness { siglum: "A", changes: [] }]
  for scribe, siglum in ["B", "C", "D"] {
    var changes = List<Change>()
    for at, (b, c, d) in acts {
      number = 7 * at + 2 * scribe
      act(edit changes, [b, c, d][scribe], at, :word(spell(number + 1)), :word(spell(number + 2)))
    }

    witnesses.push(Witness { siglum, changes })
  }

  Collation { passage: List.filled_by(acts.size, at => Token.word(spell(7 * at))), witnesses }
}

fn act(edit changes: List<Change>, what: Act, at: Size, first: Token, second: Token) {
  word = Span { start: at, end: at + 1 }
  match what {
    :keep => {}
    :omit => changes.push(Change { span: word, reading: [] })
    :alter => changes.push(Change { span: word, reading: [first] })
    :expand => changes.push(Change { span: word, reading: [first, second] })
    :add => changes.push(Change { span: Span { start: at + 1, end: at + 1 }, reading: [first] })
    :lose => changes.push(Change { span: word, reading: [:gap(:missing)] })
    :half_lose => changes.push(Change { span: word, reading: [first, :gap(:damaged)] })
    :lose_between =>
      changes.push(Change { span: Span { start: at, end: at }, reading: [:gap(:damaged)] })
    :go_on => if changes.pop() is some(last) {
      changes.push(Change { ..last, span: Span { start: last.span.start, end: at + 1 } })
    }
  }
}
