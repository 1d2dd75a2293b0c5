import ../tests/helpers/collations { change_at }
import ../tests/helpers/losses { expect_lost_words_are_supplied, lapses_in }
import ../tests/helpers/scribes { Act, Base, Index, numbered, with_hand }

test "a hand's lost words stay lost and are supplied, whether its gaps are its own or taken over" (
  acts: List<(Act, Act, Act)>,
  places: List<Index>,
  bases: [Base; 2],
) {
  source = with_hand(numbered(acts), at => places.has(at % 12))
  expect lapses_in(source, bases) == []
  expect_lost_words_are_supplied(source, bases)
}

test "a hand gets the notes of what it corrects in a part of the passage that it didn't touch" (
  touched: List<(Act, Act, Act)>,
  untouched: List<(Act, Act, Act)>,
  is_touched_first: Bool,
  bases: [Base; 2],
) {
  (before, after) = if is_touched_first { (touched, untouched) } else { (untouched, touched) }

  // Every scribe has the middle one of these words, unless a change goes on over all three.
  acts = before + List.filled(3, (Act.keep, Act.keep, Act.keep)) + after
  var current = with_hand(numbered(acts), at => (at <= before.size) == is_touched_first)
  middle = current.passage[before.size + 1]
  if current.witnesses.any(each => change_at(each, before.size + 1) is not none) { return }
  for base in bases {
    current = rebase(current, base)
    border = current.passage.find(middle) else panic("every scribe has it")
    parts = current.witnesses[1..3].map(
      witness => witness.changes.filter(each => (each.span.start <= border) != is_touched_first)
    )

    expect parts[0] == parts[1]
  }
}
