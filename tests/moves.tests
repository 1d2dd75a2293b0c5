// A reading that moves a word which another copy has lost.

import ../core/helpers { change }
import ../core/rebasing
import ../core/wording { Change, Span }
import ./helpers/collations { collation_of, onto_b }
import ./helpers/samples { by_way_of, genesis, of_four, sample, shows }

const moves_god = "God … heaven] B: created the heaven God"
const lost_move = of_four(genesis, [moves_god, "God] C dam.", "earth] D: land"])

test "a move of a word that another copy has lost stays in one note" {
  notes = ["God] C dam.", "God created the heaven] B: created the heaven God", "earth] D: land"]
  expect shows(by_way_of("A", lost_move), genesis, notes)
}

test "a lost word that's moved isn't shown as omitted, whichever base came first" {
  fresh = by_way_of(each("B", "A B", "C B", "D B"), lost_move)
  expect fresh.passage == "In the beginning created the heaven God and the earth"
  expect fresh.collate().witnesses[2].changes == [
    Change { span: Span { start: 3, end: 7 }, reading: [:gap(:damaged)] },
    Change {
      span: Span { start: 7, end: 7 },
      reading: [:word("created"), :word("the"), :word("heaven")],
    },
  ]
}

test "a long move of a word that no copy has lost is an omission and an addition" {
  fresh = by_way_of("A", sample(genesis, [moves_god]))
  expect shows(fresh, genesis, ["God] B om.", "heaven] B add.: God"])
}

test "a transposition stays in one note" {
  rebased = onto_b("ab", [change(0, 2, "ba")], [])
  expect rebased.witnesses[0].changes == [change(0, 2, "ab")]
}

test "a lost word that's moved into another gap doesn't agree with what can be read there" {
  rebased = onto_b("abc", [change(1, 3, "cb")], [change(1, 2, "c?"), change(2, 3, "#")])
  expect rebased.witnesses[2].changes == [change(1, 1, "c"), change(1, 3, "?"), change(3, 3, "#")]
}

test "a lost word that one reading moves past another gap isn't shown as omitted" {
  rebased = onto_b("abc", [change(0, 3, "cab")], [change(1, 2, "#"), change(2, 3, "?")])
  expect rebased.witnesses[2].changes == [change(0, 0, "a"), change(0, 3, "#"), change(3, 3, "?")]
}

test "a lost word that one reading moves past another gap doesn't agree with an addition" {
  own = [change(1, 1, "c"), change(1, 2, "#"), change(2, 3, "?")]
  expect onto_b("abc", [change(0, 3, "cb")], own).witnesses[2].changes
    == [change(0, 0, "ac"), change(0, 2, "#"), change(2, 2, "?")]
}

// Returns each copy's changes, once each of `bases` has been the base. A reads as the passage does.
fn after(
  bases: Str,
  passage: Str,
  b: List<Change>,
  c: List<Change>,
  d: List<Change> = [],
) -> List<List<Change>> {
  require bases.bytes.all(base => base is 'A'..='D')
  require (b + c + d).all(each => each.span.end <= passage.char_count())

  var current = collation_of(passage, [b, c, d])
  for base in bases.bytes { current = rebasing.rebase(current, Int(base - 'A')) }
  current.witnesses.map(witness => witness.changes)
}

test "a move stays in one note whichever of its words is lost, and whichever way it goes" {
  (move, lost) = (change(0, 6, each("bcdefa", "fabcde", "defabc")), each(0..6))
  expect after(each("A", "C", "CDA"), "abcdef", [move], [change(lost, lost + 1, "?")])[1] == [move]
}

test "around the copy that moves a lost word, the others have the move in one note" {
  copies = after("B", "abcd", [change(0, 4, "bcda")], [change(0, 1, "?")])
  expect copies[0] == [change(0, 4, "abcd")]
  expect copies[2] == [change(0, 4, "?"), change(4, 4, "bcd")]
}

test "a move's note takes in the new base's differences" {
  copies = after("D", "abcde", [change(0, 5, "bcdea")], [change(0, 1, "?")], [change(4, 5, "xy")])
  expect copies[1] == [change(0, 6, "bcdea")]
}

test "a move is split if the new base has dropped the lost word" {
  copies = after("D", "abcd", [change(0, 4, "bcda")], [change(0, 1, "?")], [change(0, 1, "x")])
  expect copies[1] == [change(0, 1, ""), change(4, 4, "a")]
}

test "an omission and an addition that were written apart stay apart" {
  apart = [change(0, 1, ""), change(5, 5, "a")]
  expect after("A", "abcde", apart, [change(0, 1, "?")])[1] == apart
  expect after("D", "abcde", apart, [change(0, 1, "?")], [change(0, 5, "abcdx")])[1]
    == [change(0, 1, ""), change(4, 5, "e"), change(5, 5, "a")]
}

test "a lost word that stays in its place joins no notes" {
  lost = [change(4, 5, "?")]
  expect after("A", "abcdefg", [change(0, 7, "xbcdefy")], lost)[1]
    == [change(0, 1, "x"), change(6, 7, "y")]
  expect after("A", "abcde", [change(0, 5, "bcdae")], lost)[1]
    == [change(0, 1, ""), change(4, 4, "a")]
}

test "a word isn't moved if the reading has it twice, or the quotation has it where it's legible" {
  lost = [change(0, 1, "?")]
  expect after("A", "abcd", [change(0, 4, "bcdaa")], lost)[1]
    == [change(0, 1, ""), change(4, 4, "aa")]
  expect after("A", "aabcd", [change(0, 5, "bcda")], lost)[1]
    == [change(0, 2, ""), change(5, 5, "a")]
}

test "a word that's lost in several places is moved from the nearest" {
  lost = [change(0, 1, "?"), change(8, 9, "?")]
  expect after("A", "abcdefgha", [change(0, 9, "bcdaefgh")], lost)[1]
    == [change(0, 4, "bcda"), change(8, 9, "")]
  expect after("A", "abcda", [change(0, 5, "bcda")], [change(0, 5, "?")])[1] == [change(0, 1, "")]
}

test "a move stays whole though one of the copy's gaps grows elsewhere" {
  b = [change(0, 4, "bcda"), change(6, 7, "#"), change(7, 8, "?")]
  copies = after("D", "abcdefgh", b, [change(0, 1, "?")], [change(5, 8, "hfg")])
  expect copies[1][0] == b[0]
}

test "a move beside the copy's own gap stays out of the gap's note" {
  (b, c) = ([change(0, 5, "eabcd"), change(5, 6, "#")], [change(4, 5, "?")])
  expect after("D", "abcdef", b, c, [change(0, 1, "x")])[1] == b

  (b_after, c_after) = ([change(0, 1, "#"), change(1, 6, "cdefb")], [change(1, 2, "?")])
  expect after("D", "abcdef", b_after, c_after, [change(5, 6, "x")])[1] == b_after
}

test "a move shares the note on the copy's own gap if the new base moves a word across both" {
  b = [change(0, 1, "#"), change(1, 3, "cb")]
  expect after("D", "abc", b, [change(1, 2, "?")], [change(0, 3, "bca")])[1]
    == [change(0, 3, "#cb")]
}

test "a move's note ends short of a word that's only spelled like the lost one" {
  (b, c) = ([change(0, 4, "bcda")], [change(0, 1, "?")])
  expect after("D", "abcd", b, c, [change(4, 4, "a")])[1] == [b[0], change(4, 5, "")]
  expect after("D", "abcd", b, c, [change(3, 3, "a")])[1]
    == [change(0, 3, "bcda"), change(3, 5, "")]
}

test "a lookalike is kept out of a note that two lost words' moves make together" {
  among = after("DB", "abcdef", [change(0, 6, "defabc")], [change(2, 4, "#")], [change(5, 5, "d")])
  expect among[2].has(change(0, 6, "#"))

  before = after("DB", "abcdef", [change(0, 6, "efabcd")], [change(3, 5, "#")], [change(0, 1, "d")])
  expect before[2].has(change(0, 6, "#"))
}

test "the words that a copy's passage repeats after a move are omitted in one note" {
  copies = after("BC", "abcd", [change(0, 4, "bcda")], [change(0, 1, "?")])
  expect copies[0] == [change(0, 4, "abcd"), change(4, 7, "")]
}

test "a move that shares the note on the copy's gap doesn't bring an omission with it" {
  b = [change(0, 1, "#"), change(1, 4, "dbc"), change(4, 6, "")]
  d = [change(0, 3, "bca"), change(3, 5, "")]
  expect after("D", "abcdef", b, [change(1, 2, "?")], d)[1]
    == [change(0, 3, "#dbc"), change(3, 4, "")]
}
