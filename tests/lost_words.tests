// A lost word is never shown as omitted or agreed, through one change of base or several.

import ../core/collation { Witness }
import ../core/helpers { change, tokens }
import ../core/rebasing
import ../core/wording { Span, Token, has_gap }
import ./helpers/collations { change_at, onto_b }
import ./helpers/losses { Lapse, dropped_at_edges, lapses_in }
import ./helpers/scribes { Act, Base, numbered, scribes }

test "a copy doesn't share the new base's omission of words that it has lost" {
  rebased = onto_b("abc", [change(1, 2, "")], [change(1, 2, "#")])
  expect rebased.witnesses[2].changes == [change(1, 1, "#")]
}

test "a lost word that comes back beside a copy's own word isn't shown as omitted" {
  source = onto_b("abcd", [change(0, 3, "")], [change(0, 2, "x"), change(2, 4, "#")])
  expect rebasing.rebase(source, 0).witnesses[2].changes == [change(0, 0, "x"), change(0, 4, "#")]
  expect rebasing.rebase(rebasing.rebase(source, 2), 0).witnesses[2].changes
    == [change(0, 3, "x"), change(3, 4, "#")]
}

// Whether a note on a gap covers this word of the passage, and doesn't give it as legible.
fn calls_lost(witness: Witness, at: Int, word: Token) -> Bool {
  change_at(witness, at) is some(note) and has_gap(note.reading) and not note.reading.has(word)
}

// Whether a note on a gap covers this word, and not among the agreed ones at its ends.
fn shows_lost(passage: [Token], witness: Witness, word: Token) -> Bool {
  witness.changes.filter(note => has_gap(note.reading)).any(note => {
    quoted = note.span.of(passage)
    rest = quoted[quoted.common_prefix(note.reading).size..]
    rest[..rest.size - rest.common_suffix(note.reading).size].has(word)
  })
}

type Distance = Int where -1 <= it <= 1

test "no change of base shows as agreed or omitted a word that its notes call lost" (
  acts: List<(Act, Act, Act)>,
  distances: [Distance; 6],
) {
  // The passage's words all differ, and each word of a reading repeats one that's near it.
  offsets = [0] + distances.list()
  source = scribes(acts, number => "{number / 7 + offsets[number % 7]}")
  for base, own in source.witnesses {
    fresh = rebasing.rebase(source, base)
    for at, word in source.passage {
      is_dropped =
        change_at(own, at) is some(note) and not note.is_supplied() and not note.reading.has(word)
      for index, witness in source.witnesses {
        if calls_lost(witness, at, word) and not is_dropped {
          expect shows_lost(fresh.passage, fresh.witnesses[index], word)
        }
      }
    }
  }
}

type Fault = Act where it is :keep | :omit | :alter | :add
type Faults = List<(Fault, Fault)>

test "three changes of base never show a lost leaf's words as omitted or agreed" (
  before: Faults,
  first: (Fault, Fault),
  rest: Faults,
  after: Faults,
  bases: [Base; 3],
) {
  leaf = Span { start: before.size, end: before.size + 1 + rest.size }
  var acts = List<(Act, Act, Act)>()
  for at, (c, d) in before + [first] + rest + after {
    b: Act = if at == leaf.start {
      :lose
    } else if leaf.start < at < leaf.end {
      :go_on
    } else {
      :keep
    }

    acts.push((b, c, d))
  }

  source = numbered(acts)
  var current = source
  for base in bases {
    current = rebasing.rebase(current, base)
    for word in leaf.of(source.passage) {
      at = current.passage.find(word) else continue
      expect change_at(current.witnesses[1], at) is some(note) and not note.reading.is_empty()
    }
  }
}

fn lapses(acts: [(Act, Act, Act)], bases: [Base]) -> List<Lapse> {
  lapses_in(numbered(acts), bases)
}

test "a lost word stays lost, however often the base changes" (
  acts: List<(Act, Act, Act)>,
  bases: List<Base>,
) {
  expect lapses(acts, bases) == []
}

test "only the words that were dropped at a gap's edges are excused from staying lost" {
  witness = Witness { siglum: "B", changes: [change(0, 2, "#")] }
  expect dropped_at_edges(tokens("abcdef"), tokens("ce"), witness) == tokens("abf")
}

test "a lost word is at its gap's edge once those before it have gone under another gap" {
  acts: List<(Act, Act, Act)> = [
    (:go_on, :add, :lose_between),
    (:alter, :keep, :go_on),
    (:omit, :go_on, :keep),
    (:keep, :go_on, :lose_between),
    (:omit, :add, :go_on),
    (:add, :add, :keep),
    (:go_on, :expand, :go_on),
  ]

  expect lapses(acts, [2, 1, 3, 0]) == []
}

// This follows from NOTES.md's rule that the middle of a stretch isn't matched. No scribe moves a
// word, but B's fresh notes come to add one of C's lost words after B's gap.
test "a lost word that fresh notes have moved lapses only then, and is never agreed" {
  acts: List<(Act, Act, Act)> = [
    (:lose, :keep, :keep),
    (:omit, :lose_between, :lose_between),
    (:keep, :go_on, :go_on),
    (:half_lose, :go_on, :go_on),
    (:keep, :go_on, :go_on),
    (:expand, :go_on, :lose_between),
    (:omit, :lose, :lose_between),
    (:go_on, :expand, :go_on),
    (:keep, :lose_between, :lose_between),
    (:go_on, :keep, :lose_between),
  ]

  expect lapses(acts, [1, 3, 0, 1, 0, 1])
    == ["C", "D"].map(siglum => Lapse { step: 6, siglum, word: :word("28") })
}

test "no lost word lapses where an omission keeps two gaps' notes apart" {
  acts: List<(Act, Act, Act)> = [
    (:keep, :keep, :omit),
    (:lose_between, :keep, :expand),
    (:go_on, :add, :add),
    (:expand, :omit, :lose_between),
    (:keep, :go_on, :expand),
    (:keep, :lose, :lose_between),
    (:keep, :keep, :go_on),
  ]

  expect lapses(acts, [3, 0, 3]) == []
}
