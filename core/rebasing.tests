import unicode
import ../tests/helpers/collations { change_at, is_lost, onto_b }
import ../tests/helpers/losses { expect_lost_words_are_supplied, lapses_in }
import ../tests/helpers/scribes {
  Act, Base, Half, Index, Length, Placement, Transposition, numbered, overrule, with_hand,
}
import ./helpers { change }
import ./wording { Span, Token }

test "an omission beside a gap stays one, unless the new base has another word there" {
  own = [change(0, 1, ""), change(1, 3, "#")]
  expect onto_b("abcd", [change(3, 4, "x")], own).witnesses[2].changes[..2] == own
  expect onto_b("abc", [change(0, 1, "x")], own).witnesses[2].changes == [change(0, 3, "#")]
}

test "a transposition stays in one note" {
  rebased = onto_b("ab", [change(0, 2, "ba")], [])
  expect rebased.witnesses[0].changes == [change(0, 2, "ab")]
}

test "a lost word that's moved into another gap doesn't agree with what can be read there" {
  rebased = onto_b("abc", [change(1, 3, "cb")], [change(1, 2, "c?"), change(2, 3, "#")])
  expect rebased.witnesses[2].changes == [change(1, 1, "c"), change(1, 3, "?"), change(3, 3, "#")]
}

test "a lost word that one reading moves past another gap isn't shown as omitted" {
  rebased = onto_b("abc", [change(0, 3, "cab")], [change(1, 2, "#"), change(2, 3, "?")])
  expect rebased.witnesses[2].changes == [change(0, 0, "a"), change(0, 3, "#"), change(3, 3, "?")]
}

test "a lost word that one reading moves past another gap doesn't agree with an addition" {
  own = [change(1, 1, "c"), change(1, 2, "#"), change(2, 3, "?")]
  expect onto_b("abc", [change(0, 3, "cb")], own).witnesses[2].changes
    == [change(0, 0, "ac"), change(0, 2, "#"), change(2, 2, "?")]
}

test "the gap that grows over a moved word is one that needn't pass an omission" {
  own = [change(0, 1, "?"), change(1, 2, ""), change(4, 5, "#"), change(5, 6, "?")]
  expect onto_b("abcdef", [change(2, 6, "fcde")], own).witnesses[2].changes
    == own[..2] + [change(2, 2, "cd"), change(2, 6, "#"), change(6, 6, "?")]
}

type Scribe = Int where 0 <= it < 3

// Twelve words, where the scribes keep all but these.
fn sparse(slips: [(Index, Scribe, Act)]) -> Collation {
  var acts = List.filled(12, [Act.keep; 3])
  for (at, scribe, act) in slips { acts[at][scribe] = act }
  numbered(acts.map(each => (each[0], each[1], each[2])))
}

// Whether the passage has this word, and the copy has a gap for it wherever it stands.
fn is_lost_throughout(collation: Collation, index: Size, word: Token) -> Bool {
  witness = collation.witnesses[index]
  collation.passage.has(word)
    and List
      .filled_by(collation.passage.size, at => at)
      .all(at => collation.passage[at] != word or is_lost(witness, at))
}

// The ways to write the word that has a number between these.
table Style | before: Str        | after: Str {
  plain     | "wא"               | ""
  capital   | "Wא"               | ""
  pointed   | "wא\u{5b8}\u{591}" | ""
  stopped   | "wא"               | "."
  verse_end | "wא"               | "׃"
  quoted    | "“wא"              | ",”"
}

// Rewrites each word of the passage and of the readings, given how many came before it.
fn rewritten(take source: Collation, write: fn(Str, Int) -> Text) -> Collation {
  var count = 0
  rewrite(edit source.passage, edit count, write)
  for edit witness in source.witnesses {
    for edit each in witness.changes { rewrite(edit each.reading, edit count, write) }
  }

  source
}

fn rewrite(edit words: List<Token>, edit count: Int, write: fn(Str, Int) -> Text) {
  for edit token in words {
    if token is :word(text) { token = :word(write(text, count)) }
    count += 1
  }
}

fn as_numbers(source: Collation) -> Collation {
  rewritten(source, (word, _) => unicode.trim_where(word, char => not char.is_digit()))
}

// Writes the words in each of these styles in turn.
fn in_styles(source: Collation, styles: [Style]) -> Collation {
  rewritten(source, (number, count) => {
    style = styles[count % styles.size]
    "{style.before}{number}{style.after}"
  })
}

fn expect_moved_word_stays_lost(
  slips: [(Index, Scribe, Act)],
  of_b: Transposition,
  of_d: Transposition?,
  lost: Index,
  styles: [Style],
) {
  var source = sparse(slips)
  move = of_b.change(source.passage)
  overrule(edit source.witnesses[1], move)
  if of_d is some(other) {
    overrule(edit source.witnesses[3], other.change(source.passage))
  }

  at = move.span.start + lost % move.span.size()
  word = source.passage[at]
  if not is_lost(source.witnesses[2], at) {
    overrule(edit source.witnesses[2], change(at, at + 1, "?"))
  }

  written = in_styles(source, styles)
  for first, own in source.witnesses {
    halfway = rebase(written, first)
    between = as_numbers(halfway)
    if not between.passage.has(word) { continue }
    for note in between.witnesses[1].changes.filter(each => each.reading.has(word)) {
      expect note.span.of(between.passage).has(word)
    }

    for last, witness in source.witnesses {
      // The copy's gap may have grown over the word, so that its passage repeats it.
      may_repeat = last != 1
        and own.changes.any(each => each.reading.has(word))
        and witness.changes.any(each => has_gap(each.reading))
      fresh = as_numbers(rebase(halfway, last))
      if fresh.passage.has(word) and not may_repeat { expect is_lost_throughout(fresh, 2, word) }
    }
  }
}

test "trying another base first never makes a copy omit a lost word that one reading moves" (
  slips: List<(Index, Scribe, Act)>,
  of_b: Transposition,
  of_d: Transposition?,
  lost: Index,
) {
  expect_moved_word_stays_lost(slips, of_b, of_d, lost, [Style.plain])
}

test "a lost word that one reading moves stays lost, whatever its points, punctuation or case" (
  slips: List<(Index, Scribe, Act)>,
  of_b: Transposition,
  of_d: Transposition?,
  lost: Index,
  styles: [Style; 17],
) {
  expect_moved_word_stays_lost(slips, of_b, of_d, lost, styles)
}

test "a moved word stays lost though the base that's tried first has another that's spelled alike" (
  of_b: Transposition,
  lost: Index,
  before: Length,
  after: Length,
  place: Index,
  replaces: Bool,
  styles: [Style; 17],
) {
  var source = sparse([])
  move = of_b.change(source.passage)
  at = move.span.start + lost % move.span.size()
  word = source.passage[at]
  overrule(edit source.witnesses[1], move)
  overrule(edit source.witnesses[2], change(max(at - before, 0), min(at + 1 + after, 12), "#"))

  span = Span { start: place, end: if replaces { place + 1 } else { place } }
  overrule(edit source.witnesses[3], Change { span, reading: [word] })
  for written in [source, in_styles(source, styles)] {
    expect is_lost_throughout(as_numbers(rebase(rebase(written, 3), 1)), 2, word)
  }
}

test "a hand's lost words stay lost and are supplied, whether its gaps are its own or taken over" (
  acts: List<(Act, Act, Act)>,
  places: List<Index>,
  bases: [Base; 2],
) {
  source = with_hand(numbered(acts), at => places.has(at % 12))
  expect lapses_in(source, bases) == []
  expect_lost_words_are_supplied(source, bases)
}

test "a hand gets the notes of what it corrects in a part of the passage that it didn't touch" (
  touched: List<(Act, Act, Act)>,
  untouched: List<(Act, Act, Act)>,
  is_touched_first: Bool,
  bases: [Base; 2],
) {
  (before, after) = if is_touched_first { (touched, untouched) } else { (untouched, touched) }

  // Every scribe has the middle one of these words, unless a change goes on over all three.
  acts = before + List.filled(3, (Act.keep, Act.keep, Act.keep)) + after
  var current = with_hand(numbered(acts), at => (at <= before.size) == is_touched_first)
  middle = current.passage[before.size + 1]
  if current.witnesses.any(each => change_at(each, before.size + 1) is not none) { return }
  for base in bases {
    current = rebase(current, base)
    border = current.passage.find(middle) else panic("every scribe has it")
    parts = current.witnesses[1..3].map(
      witness => witness.changes.filter(each => (each.span.start <= border) != is_touched_first)
    )

    expect parts[0] == parts[1]
  }
}

// Where the fresh passage has an old word, unless one of the base's `edits` covers it.
fn left_alone_at(edits: [Change], at: Int) -> Int? {
  if edits.any(each => each.span.start <= at < each.span.end) { return none }
  at + edits.filter(each => each.span.end <= at).sum(each => each.reading.size - each.span.size())
}

// Goes to each of these bases in turn, and holds each change to the notes that it's given.
fn expect_omissions_stay_out_of_gaps(source: Collation, bases: [Base]) {
  var given = source
  for base in bases {
    fresh = rebase(given, base)
    edits = fresh_passage.edits(given.passage, given.witnesses[base].changes)
    for index, witness in given.witnesses {
      for omission in witness.changes.filter(each => each.reading.is_empty()) {
        for at in omission.span.start..omission.span.end {
          place = left_alone_at(edits, at) else continue
          expect fresh.passage[place] == given.passage[at]
          expect not is_lost(fresh.witnesses[index], place)
        }
      }
    }

    given = fresh
  }
}

test "an omitted word that the new base leaves alone never goes under the copy's gap" (
  acts: List<(Act, Act, Act)>,
  move: Transposition?,
  corrected: List<Index>?,
  bases: [Base; 3],
) {
  var source = numbered(acts)
  if move is some(of_d) and of_d.start + of_d.first + of_d.second <= acts.size {
    overrule(edit source.witnesses[3], of_d.change(source.passage))
  }

  if corrected is some(places) { source = with_hand(source, at => places.has(at % 12)) }
  expect_omissions_stay_out_of_gaps(source, bases)
}

type Kind = Act where it is :omit | :alter | :lose | :half_lose | :lose_between

test "an omitted word stays out of the gap wherever a reading of the new base lies across the two" (
  kinds: [Kind; 2],
  omitted: Half,
  of_b: Placement,
  of_d: Placement,
) {
  acts = [kinds[0], Act.omit].list() + List.filled(omitted - 1, Act.go_on) + [kinds[1]]
  var source = numbered(List.filled_by(6, at => (Act.keep, acts.get(at) else Act.keep, Act.keep)))

  overrule(edit source.witnesses[1], of_b.change(0, "b"))
  overrule(edit source.witnesses[3], of_d.change(0, "d"))
  for first in 0..4 { expect_omissions_stay_out_of_gaps(source, [first, 1]) }
}
