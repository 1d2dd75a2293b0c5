// The words that a copy omits beside a gap stay out of the gap.

import ../core/collation { Collation }
import ../core/fresh_passage
import ../core/helpers { change }
import ../core/rebasing
import ../core/wording { Change }
import ./helpers/collations { is_lost, onto_b }
import ./helpers/samples { by_way_of, genesis, of_four }
import ./helpers/scribes {
  Act, Base, Half, Index, Placement, Transposition, numbered, overrule, with_hand,
}

test "only what the new base has for the omitted word at a gap's edge goes under the gap" {
  source = of_four(genesis, ["beginning … heaven] B om.", "and] B dam.", "heaven] C: sky"])
  expect by_way_of("C", source).notes.lines()
    == ["beginning God created the] B om.", "sky] A D: heaven", "sky and] B dam."]
  expect by_way_of("C B", source).passage == "In the sky and the earth"
}

test "an omission stays one though a reading crosses from its end into a gap" {
  source = of_four(genesis, ["beginning … heaven] B om.", "and] B dam.", "heaven and] C: sky"])
  expect by_way_of("C", source).notes.lines()
    == ["beginning God created the] B om.", "sky] A D: heaven and; B dam."]
  expect by_way_of("C A", source).notes.lines().has("beginning God created the] B om.")
}

test "an omission after a gap stays one too" {
  source = of_four(genesis, ["beginning] B dam.", "God … heaven] B om.", "God] C: Lord"])
  expect by_way_of("C", source).notes.lines()
    == ["beginning Lord] B dam.", "Lord] A D: God", "created the heaven] B om."]
}

test "a gap whose words the new base omits doesn't move onto the copy's omission" {
  source = of_four(genesis, ["beginning] B lac.", "God … heaven] B om.", "beginning God] C om."])
  expect by_way_of("C", source).notes.lines()
    == ["the (1)] A D add.: beginning God; B add.: [lac.]", "created the heaven] B om."]
  expect by_way_of("C B", source).passage == "In the and the earth"
}

test "an omission isn't gathered into the note on a partly legible reading" {
  source = of_four(genesis, [
    "God] B C: Lord [dam.]",
    "created the heaven] B om.",
    "God created the heaven] D: He made the sky",
  ])

  expect by_way_of(each("C", "C C"), source).notes.lines().has("created the heaven] B om.")
  expect by_way_of(each("B", "C B", "C C B"), source).passage
    == "In the beginning Lord and the earth"
}

test "a copy that omits some words of the base's gap note has one reading for the rest" {
  source = of_four(genesis, [
    "God] C: Lord [dam.]",
    "God] B add.: alone [lac.]",
    "created the heaven] B om.",
    "God created] D: He made",
  ])

  expect by_way_of("C", source).notes.lines() == [
    "Lord] B: God alone [lac.]",
    "Lord created the heaven] A: God created the heaven; C: Lord [dam.] created the heaven; "
      + "D: He made the heaven",
    "created the heaven] B om.",
  ]
}

test "a word that a reading keeps at its end is left alone, and one in its middle isn't" {
  own = ["God] B dam.", "created the heaven] B om."].list()
  expect by_way_of("C", of_four(genesis, own + ["created the heaven] C: made the heaven"])).notes
      .lines()
    == ["God made] B dam.", "made] A D: created", "the heaven] B om."]
  expect by_way_of("C", of_four(genesis, own + ["God … heaven] C: Lord created the sky"])).notes
      .lines()
    == ["Lord created the sky] A D: God created the heaven; B dam."]
}

// README.md gives this as a limit.
test "going to a copy and back puts its omission beside a gap under the gap" {
  source = of_four(genesis, ["God] B lac.", "created the heaven] B om."])
  expect by_way_of("B A", source).notes.lines() == ["God created the heaven] B lac."]
}

test "the gap on each side of an omitted word takes what the new base adds on that side" {
  notes = ["b] B lac.", "c] B om.; C: x c y", "d] B dam."].list()
  expect by_way_of("C", of_four("a b c d e", notes + ["b] C om."])).notes.lines()
    == ["a] A D add.: b", "x] B lac.", "x c y] A D: c", "c] B om.", "y d] B dam."]
  expect by_way_of("C", of_four("a b c d e", notes + ["d] C om."])).notes.lines()
    == ["b x] B lac.", "x c y] A D: c", "c] B om.", "y] B dam.", "y] A D add.: d"]
}

test "an omission beside a gap stays one, unless the new base has another word there" {
  own = [change(0, 1, ""), change(1, 3, "#")]
  expect onto_b("abcd", [change(3, 4, "x")], own).witnesses[2].changes[..2] == own
  expect onto_b("abc", [change(0, 1, "x")], own).witnesses[2].changes == [change(0, 3, "#")]
}

test "the gap that grows over a moved word is one that needn't pass an omission" {
  own = [change(0, 1, "?"), change(1, 2, ""), change(4, 5, "#"), change(5, 6, "?")]
  expect onto_b("abcdef", [change(2, 6, "fcde")], own).witnesses[2].changes
    == own[..2] + [change(2, 2, "cd"), change(2, 6, "#"), change(6, 6, "?")]
}

// Where the fresh passage has an old word, unless one of the base's `edits` covers it.
fn left_alone_at(edits: [Change], at: Int) -> Int? {
  if edits.any(each => each.span.start <= at < each.span.end) { return none }
  at + edits.filter(each => each.span.end <= at).sum(each => each.reading.size - each.span.size())
}

// Goes to each of these bases in turn, and holds each change to the notes that it's given.
fn expect_omissions_stay_out_of_gaps(source: Collation, bases: [Base]) {
  var given = source
  for base in bases {
    fresh = rebasing.rebase(given, base)
    edits = fresh_passage.edits(given.passage, given.witnesses[base].changes)
    for index, witness in given.witnesses {
      for omission in witness.changes.filter(each => each.reading.is_empty()) {
        for at in omission.span.start..omission.span.end {
          place = left_alone_at(edits, at) else continue
          expect fresh.passage[place] == given.passage[at]
          expect not is_lost(fresh.witnesses[index], place)
        }
      }
    }

    given = fresh
  }
}

test "an omitted word that the new base leaves alone never goes under the copy's gap" (
  acts: List<(Act, Act, Act)>,
  move: Transposition?,
  corrected: List<Index>?,
  bases: [Base; 3],
) {
  var source = numbered(acts)
  if move is some(of_d) and of_d.start + of_d.first + of_d.second <= acts.size {
    overrule(edit source.witnesses[3], of_d.change(source.passage))
  }

  if corrected is some(places) { source = with_hand(source, at => places.has(at % 12)) }
  expect_omissions_stay_out_of_gaps(source, bases)
}

type Kind = Act where it is :omit | :alter | :lose | :half_lose | :lose_between

test "an omitted word stays out of the gap wherever a reading of the new base lies across the two" (
  kinds: [Kind; 2],
  omitted: Half,
  of_b: Placement,
  of_d: Placement,
) {
  acts = [kinds[0], Act.omit].list() + List.filled(omitted - 1, Act.go_on) + [kinds[1]]
  var source = numbered(List.filled_by(6, at => (Act.keep, acts.get(at) else Act.keep, Act.keep)))
  overrule(edit source.witnesses[1], of_b.change(0, "b"))
  overrule(edit source.witnesses[3], of_d.change(0, "d"))
  for first in 0..4 { expect_omissions_stay_out_of_gaps(source, [first, 1]) }
}
