// Notes that can't be right, or that contradict each other.

import ../apparatus { reconstruct }
import ../core/problem { Problem }
import ../notes/edition { Edition }
import ./helpers/samples { refusal, sample }

test "the sigla and the passage are checked" {
  good = sample("a", [])
  expect refusal(Edition { ..good, base: "D" })?.reason == :unknown_siglum
  expect refusal(Edition { ..good, sigla: ["A", "A"] })?.reason == :duplicate_siglum
  expect refusal(Edition { ..good, sigla: ["A", "om."] })?.reason == :invalid_siglum
  expect refusal(sample("a [lac.] b", []))?.reason == :misplaced_gap
}

test "a bad note is refused with its line" {
  (note, problem) = each(
    ("a] B om.", Problem(:ambiguous_quotation, "a")),
    ("a (3)] B om.", Problem(:quotation_not_found, "a (3)")),
    ("b] D om.", Problem(:unknown_siglum, "D")),
    ("b] B חסר", Problem(:malformed_note, "B חסר")),
    ("b] A om.", Problem(:base_differs, "A")),
  )

  expect refusal(sample("a b a", ["b] C: x", " ", note])) == Problem { ..problem, line: 3 }
}

test "a note can't give the base other words, however like the passage's they are" {
  reading = each("a x", "x b", "b a", "a B", "a b,", "a", "a b c")
  expect refusal(sample("a b c", ["a b] A: {reading}"]))
    == Problem { reason: :base_differs, subject: "A", line: 1 }
}

test "a copy has no reading where it's lost" {
  note = each("b] B om.", "b] B: b", "a] B add.: x", "c d] B: x", "a … c] B dam.")
  expect reconstruct(sample("a b c d", [note, "a … c] B lac."])) fails Problem {
    reason: :conflicting_notes,
    line: 2,
    ..,
  }
}

test "a conflict is found wherever it is among a copy's notes" {
  notes = ["a] B om.", "b] B: x", "c] B lac.", "d] B dam."]
  edition = sample("a b c d", notes.list() + ["{each("a", "b", "c", "d")}] B: y"])
  expect refusal(edition) == Problem { reason: :conflicting_notes, subject: "B", line: 5 }
}

test "two additions in one place conflict" {
  edition = sample("a b", ["b] B add.: x", "a b] B add.: y"])
  expect refusal(edition)?.reason == :conflicting_notes
}

test "an empty passage has one place, so a copy has one reading for it" {
  notes = each(
    ["] B add.: x", "] B: y", "] B add.: z"].list(),
    ["] B add.: x", "] B praem.: y"].list(),
    ["] B lac.", "] B add.: x"].list(),
  )

  expect refusal(sample("", notes)) == Problem { reason: :conflicting_notes, subject: "B", line: 2 }
}
