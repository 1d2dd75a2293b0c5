// What any change of base keeps, and how it words the notes where no gap is near.

import ../apparatus { rebase, reconstruct }
import ../core/helpers { change, tokens }
import ../core/problem { Problem }
import ../core/rebasing
import ../core/wording { Change, Span }
import ../notes/notation { Language }
import ../notes/writing { write_edition }
import ./helpers/awkward { Awkward, AwkwardText, awkward_texts, awkward_words, escape_all }
import ./helpers/collations { change_at, is_in_shared_note, onto_b }
import ./helpers/samples { sample }
import ./helpers/scribes { Act, Base, numbered, scribes }

test "fresh notes are written around another copy, and back again" {
  source = sample("a b c d e", ["a] B om.", "b] C: y", "c] B: b", "e] C lac.", ""])
  fresh = rebase(source, "B", :latin)
  expect fresh.base == "B" and fresh.passage == "b b d e"
  expect fresh.notes == "b (1)] A C praem.: a\nb (1)] C: y\nb (2)] A C: c\ne] C lac.\n"
  expect rebase(fresh, "A", :latin) == source
}

test "the new base may have omitted or lost the whole passage" {
  source = sample("a b", ["a b] B om.; C lac."])
  expect rebase(source, "B", :latin).notes == "] A: a b; C lac.\n"
  expect rebase(source, "C", :latin).notes == "a b] B om.; C lac.\n"
}

test "the new base has to be one of the copies" {
  expect rebase(sample("a", []), "D", :latin) fails Problem { reason: :unknown_siglum, .. }
}

test "a fresh passage has no space after a hyphen, and has one after a comma between letters" {
  (given, fresh) = each(
    ("the first- and second-born sons", "the first-and second-born sons"),
    ("ברכות ב,א", "ברכות ב, א"),
    ("see 1:3", "see 1:3"),
  )

  expect rebase(sample(given, []), "A", :latin).passage == fresh
}

test "the new base's additions become omissions, and its omissions additions" {
  rebased = onto_b("abc", [change(0, 1, ""), change(3, 3, "x")], [change(1, 2, "y")])
  expect rebased.passage == tokens("bcx")
  expect rebased.witnesses[0].changes == [change(0, 0, "a"), change(2, 3, "")]
  expect rebased.witnesses[1].changes.is_empty()
  expect rebased.witnesses[2].changes == [change(0, 0, "a"), change(0, 1, "y"), change(2, 3, "")]
}

test "a small difference inside a long one gets a small note again" {
  rebased = onto_b("abcdefg", [change(0, 7, "")], [change(1, 2, "x"), change(5, 6, "")])
  expect rebased.witnesses[2].changes == [change(0, 0, "axcdeg")]
  expect rebasing.rebase(rebased, 0).witnesses[2].changes == [change(1, 2, "x"), change(5, 6, "")]
}

test "changing the base never changes a copy's wording" (
  acts: List<(Act, Act, Act)>,
  vocabulary: [Awkward; 5],
  bases: [Base; 3],
  language: Language,
) {
  source = scribes(acts, number => awkward_words[vocabulary[number % 5]])
  var current = write_edition(rebasing.rebase(source, 0), "A", language)
  for base in bases {
    current = rebase(current, current.sigla[base], language)
    expect reconstruct(current) == source.wordings()

    own = source.wordings()[base].tokens
    if own.all(token => token is :word(_)) { expect current.collate().passage == own }
  }
}

type Pieces = List<(AwkwardText, Bool)>

// Runs awkward words together, with or without a space after each.
fn run_together(pieces: Pieces) -> Text {
  pieces
    .map(((word, is_spaced)) => "{awkward_texts[word]}{if is_spaced { " " } else { "" }}")
    .join("")
}

test "whatever text is accepted as a passage and a reading can be rewritten around either copy" (
  passage: Pieces,
  reading: Pieces,
) {
  source = sample("x {run_together(passage)}", ["x] B: {escape_all(run_together(reading))}"])
  wordings = reconstruct(source) catch problem {
    expect problem.reason == :misplaced_gap or reading.is_empty()
    return
  }

  expect reconstruct(rebase(rebase(source, "B", :latin), "A", :hebrew)) == wordings
}

test "a word that both a copy and the new base keep gets no note" (acts: List<(Act, Act, Act)>) {
  source = numbered(acts)
  rebased = rebasing.rebase(source, 1)
  for origin, word in source.passage {
    if source.witnesses[1..3].all(witness => change_at(witness, origin) is none) {
      expect rebased.passage.find(word) is some(at)
        and (change_at(rebased.witnesses[2], at) is none
          or is_in_shared_note(rebased.witnesses[1], at))
    }
  }
}

table Slip | act: Act {
  keep     | :keep
  alter    | :alter
  lose     | :lose
}

test "where copies differ word for word, each difference and each gap keeps its own note" (
  slips: List<(Slip, Slip, Slip)>,
  bases: List<Base>,
) {
  source = numbered(slips.map(((b, c, d)) => (b.act, c.act, d.act)))
  var current = source
  for base in bases {
    current = rebasing.rebase(current, base)
    expect current.passage.size == slips.size
    for index, wording in source.wordings() {
      var expected = List<Change>()
      for at, token in wording.tokens {
        span = Span { start: at, end: at + 1 }
        if token != current.passage[at] { expected.push(Change { span, reading: [token] }) }
      }

      expect current.witnesses[index].changes == expected
    }
  }
}
