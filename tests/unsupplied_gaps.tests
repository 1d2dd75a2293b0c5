// The note on a gap of the base's that has no words supplied for it.

import ../apparatus { locate, rebase }
import ../core/collation { Collation }
import ../core/helpers { change }
import ../core/rebasing
import ../core/wording { Change, Span, Token, has_gap }
import ../notes/parsing { parse_note }
import ../notes/writing { write_edition }
import ./helpers/collations { onto_b }
import ./helpers/samples { by_way_of, genesis, sample, shows }
import ./helpers/scribes { Act, Base, scribes }

test "other legible words beside a gap are all that the passage gets" {
  source = sample(genesis, ["created … earth] B: made [lac.]"])
  note = "made] A C: created the heaven and the earth; B: made [lac.]"
  expect shows(by_way_of(each("B", "C B", "B B"), source), "In the beginning God made", [note])
  expect shows(by_way_of("B A", source), genesis, ["created the … the earth] B: made [lac.]"])
}

test "words for a gap that has nothing supplied stand in the gap's note" {
  fresh = by_way_of("B C", sample(genesis, ["God … earth] B om.", "heaven] C lac."]))
  notes = ["God created … the earth] B om.", "the (2)] A add.: heaven; C add.: [lac.]"]
  expect shows(fresh, "In the beginning God created the and the earth", notes)
  expect locate(fresh).map(anchor => anchor.base_has_gap) == [false, true]
}

test "a gap's note grows to take in a longer reading for its place" {
  source = sample(genesis, ["created … earth] B: made [lac.]", "God created] C: Elohim formed"])
  note = "God made] A: God created the heaven and the earth; B: God made [lac.]; "
    + "C: Elohim formed the heaven and the earth"
  expect shows(by_way_of("B", source), "In the beginning God made", [note])
}

test "a copy's words in a gap's note leave its own lost leaf to be supplied" {
  source = sample(genesis, ["heaven … earth] B: sky [lac.]", "In … heaven] C lac."])
  note = "sky] A: heaven and the earth; B: sky [lac.]; C add.: and the earth"
  passage = "In the beginning God created the sky"
  expect shows(by_way_of("B", source), passage, ["In the … the sky] C lac.", note])
  expect by_way_of("B C", source).passage == "{passage} and the earth"
}

test "a copy's addition doesn't come to agree with a lost word in the note on the base's gap" {
  before = onto_b("ab", [change(1, 1, "#")], [change(1, 1, "b"), change(1, 2, "x?")])
  expect before.witnesses[2].changes == [change(1, 1, "b"), change(1, 2, "x?")]

  after = onto_b("ab", [change(1, 1, "#")], [change(0, 1, "?x"), change(1, 1, "a")])
  expect after.witnesses[2].changes == [change(0, 1, "?x"), change(1, 1, "a")]
}

// Whether a change runs across an end of a gap, so that nothing says which of its words are lost.
fn crosses_gap(change: Change, own: [Change]) -> Bool {
  own.any(
    gap => has_gap(gap.reading)
      and [gap.span.start, gap.span.end].any(edge => change.span.start < edge < change.span.end)
  )
}

// The part of a reading that's between the words which the other has before and after its gaps.
fn facing_gap(reading: [Token], other: [Token]) -> List<Token> {
  first = other.find_where(token => token is :gap(_)) else panic("it has a gap")
  last = other.find_last_where(token => token is :gap(_)) else panic("it has a gap")
  start = (reading.find_last_where(word => other[..first].has(word)) else -1) + 1
  rest = reading[start..]
  rest[..rest.find_where(word => other[last + 1..].has(word)) else rest.size]
}

// The words that a copy's gaps are noted at, and those that other copies have only in place of a
// gap.
fn words_for_gaps(source: Collation, index: Size) -> List<Token> {
  changes = source.witnesses.flat_map(witness => witness.changes)
  var words = List<Token>()
  for gap in source.witnesses[index].changes.filter(each => has_gap(each.reading)) {
    words.extend(gap.span.of(source.passage))
    if gap.span.size() > 0 { continue }
    here = changes
      .filter(each => each.span == gap.span)
      .flat_map(each => facing_gap(each.reading, gap.reading))
    elsewhere = changes.filter(each => each.span != gap.span).flat_map(each => each.reading)
    words.extend(here.filter(word => word is :word(_) and not elsewhere.has(word)))
  }

  words
}

// The words that a copy adds at one of the base's gaps, but beyond a word that the base legibly has
// in the note next to it. Those aren't for the gap in this copy, though they may be in another.
fn words_past_gaps(own: [Change], changes: [Change]) -> List<Token> {
  var words = List<Token>()
  for at, gap in own {
    if gap.span.size() > 0 or not has_gap(gap.reading) { continue }
    around = words_beside(own[..at], gap.span) + gap.reading + words_beside(own[at + 1..], gap.span)
    for added in changes.filter(each => each.span == gap.span) {
      facing = facing_gap(added.reading, around)
      words.extend(facing_gap(added.reading, gap.reading).filter(word => not facing.has(word)))
    }
  }

  words
}

fn words_beside(changes: [Change], span: Span) -> List<Token> {
  wording.touching(changes, span).flat_map(each => each.reading.filter(token => token is :word(_)))
}

// Whether a copy's change is inside a note on a gap of the base's, which the copy can't share since
// it has a gap there too, and one reading would have to cover words that are `omitted`.
fn is_kept_apart(
  change: Change,
  changes: [Change],
  note: Span,
  omitted: [Token],
  passage: [Token],
) -> Bool {
  own = wording.touching(changes, note)
  change.span.within(note) == change.span
    and own.any(each => has_gap(each.reading))
    and own.any(
      each => each.span.meets(note) and each.span.of(passage).any(word => omitted.has(word))
    )
}

fn expect_lost_words_are_given(acts: [(Act, Act, Act)], first: Base, second: Base) {
  var current = write_edition(rebasing.rebase(scribes(acts, number => "w{number}"), 0), "A", :latin)
  for base in [first, second] {
    source = current.collate()
    current = rebase(current, current.sigla[base], :latin)
    fresh = current.collate()
    lost = words_for_gaps(source, base).filter(word => not fresh.passage.has(word))
    gaps = fresh.witnesses[base].changes.filter(each => has_gap(each.reading))
    notes = locate(current)
      .filter(anchor => anchor.base_has_gap)
      .map(anchor => parse_note(current.notes.lines()[anchor.line - 1]))
    for index, witness in fresh.witnesses {
      crosses = source.witnesses[index].changes.any(
        each => crosses_gap(each, source.witnesses[base].changes)
      )
      past = words_past_gaps(source.witnesses[base].changes, source.witnesses[index].changes)
      owed = lost.filter(word => not past.has(word))
      omitted = source.witnesses[index].changes
        .filter(each => each.reading.is_empty())
        .flat_map(each => each.span.of(source.passage).list())
      for change in witness.changes.filter(each => each.reading.any(word => owed.has(word))) {
        is_with_gap = notes.any(note => note.variants.any(each => each.reading == change.reading))

        // It may stand by words that are supplied instead. NOTES.md explains the other two
        // exceptions.
        expect is_with_gap
          or wording.touching(gaps, change.span).any(
            gap => gap.is_supplied()
              or crosses
              or is_kept_apart(change, witness.changes, gap.span, omitted, fresh.passage)
          )
      }
    }
  }
}

test "a word that the base has lost is supplied, or is given in a note that shows the gap" (
  acts: List<(Act, Act, Act)>,
  first: Base,
  second: Base,
) {
  expect_lost_words_are_given(acts, first, second)
}

// Around D, A adds "w0 w7" where B has a gap, and B's next note begins with "w0".
test "a word isn't for the base's gap if it follows one that the base has after the gap" {
  acts: List<(Act, Act, Act)> = [
    (:lose_between, :expand, :omit),
    (:alter, :lose_between, :go_on),
    (:go_on, :lose_between, :add),
  ]

  expect_lost_words_are_given(acts, 3, 1)
}
