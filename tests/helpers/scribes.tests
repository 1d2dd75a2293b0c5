// Makes collations from what a test draws.

import ../../core/collation { Collation, Witness }
import ../../core/wording { Change, Span, Token }

// What a scribe, or time, does at one word. `go_on` stretches the last change over this word too.
pub type Act = keep | omit | alter | expand | add | lose | half_lose | lose_between | go_on

// Makes a collation of four copies, of which A is the passage. `spell` gives the word for a number,
// and no number is used twice.
pub fn scribes(acts: [(Act, Act, Act)], spell: fn(Int) -> Text) -> Collation {
  var witnesses: List<Witness> = [Witness { siglum: "A", changes: [] }]
  for scribe, siglum in ["B", "C", "D"] {
    var changes = List<Change>()
    for at, (b, c, d) in acts {
      number = 7 * at + 2 * scribe
      act(edit changes, [b, c, d][scribe], at, :word(spell(number + 1)), :word(spell(number + 2)))
    }

    witnesses.push(Witness { siglum, changes })
  }

  Collation { passage: List.filled_by(acts.size, at => Token.word(spell(7 * at))), witnesses }
}

// The same, where each word is its number, so that it can be followed.
pub fn numbered(acts: [(Act, Act, Act)]) -> Collation { scribes(acts, number => "{number}") }

fn act(edit changes: List<Change>, what: Act, at: Size, first: Token, second: Token) {
  word = Span { start: at, end: at + 1 }
  match what {
    :keep => {}
    :omit => changes.push(Change { span: word, reading: [] })
    :alter => changes.push(Change { span: word, reading: [first] })
    :expand => changes.push(Change { span: word, reading: [first, second] })
    :add => changes.push(Change { span: Span { start: at + 1, end: at + 1 }, reading: [first] })
    :lose => changes.push(Change { span: word, reading: [:gap(:missing)] })
    :half_lose => changes.push(Change { span: word, reading: [first, :gap(:damaged)] })
    :lose_between =>
      changes.push(Change { span: Span { start: at, end: at }, reading: [:gap(:damaged)] })
    :go_on => if changes.pop() is some(last) {
      changes.push(Change { ..last, span: Span { start: last.span.start, end: at + 1 } })
    }
  }
}

pub type Base = Int where 0 <= it < 4
pub type Place = Int where 0 <= it <= 6
pub type Length = Int where 0 <= it <= 2

// Where a copy's change is in six words, and how many words it has there.
pub data Placement { from: Place, to: Place, length: Length }

pub fn Placement.change(self, offset: Size, siglum: Str) -> Change {
  Change {
    span: Span { start: offset + min(@from, @to), end: offset + max(@from, @to) },
    reading: List.filled_by(@length, at => Token.word("{siglum}{offset + at}")),
  }
}

// Makes a passage with a phrase for each pair of variants, which are B's and C's. They may overlap
// in any way, and no word is used twice.
pub fn phrases(pairs: [(Placement, Placement)]) -> Collation {
  var b = List<Change>(), c = List<Change>()
  for at, (of_b, of_c) in pairs {
    b.push(of_b.change(7 * at, "b"))
    c.push(of_c.change(7 * at, "c"))
  }

  Collation {
    passage: List.filled_by(7 * pairs.size, at => Token.word("{at}")),
    witnesses: [
      Witness { siglum: "A", changes: [] },
      Witness { siglum: "B", changes: b },
      Witness { siglum: "C", changes: c },
    ],
  }
}

pub type Padding = Int where 0 <= it <= 3
pub type Index = Int where 0 <= it < 12
pub type Half = Int where 1 <= it <= 4

// The `first` words from `start` change places with the next `second`.
pub data Transposition { start: Padding, first: Half, second: Half }

pub fn Transposition.change(self, passage: [Token]) -> Change {
  (middle, end) = (@start + @first, @start + @first + @second)
  Change {
    span: Span { start: @start, end },
    reading: passage[middle..end] + passage[@start..middle],
  }
}

// Gives a copy this change, in place of those that it would contradict.
pub fn overrule(edit witness: Witness, take change: Change) {
  edit changes = witness.changes
  changes.retain(each => each.span.end <= change.span.start or change.span.end <= each.span.start)
  changes.insert(changes.partition_point(each => each.span.end <= change.span.start), change)
}

// Makes C a hand that corrects B, with those of its changes that start at these words.
pub fn with_hand(take source: Collation, corrects_at: fn(Int) -> Bool) -> Collation {
  var hand = Witness { ..source.witnesses[1], siglum: "C", corrects: 1 }
  for own in source.witnesses[2].changes.filter(each => corrects_at(each.span.start)) {
    hand.changes.retain(each => each.span != own.span)
    overrule(edit hand, own)
  }

  source.witnesses[2] = hand
  source
}
