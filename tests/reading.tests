// What each copy reads, and where each note is located.

import ../apparatus { locate, rebase, reconstruct }
import ../core/helpers { tokens }
import ../core/problem { Problem }
import ../notes/edition { Anchor, Edition }
import ./helpers/samples { genesis, reads, refusal, sample, words_of_b }

test "a copy reads as the passage does, except where a note names it" {
  notes = ["e] C add.: y z", "", "a … c] B om.", "b] C: x", "e] B praem.: w"]
  expect reads(sample("a b c d e", notes), ["abcde", "dwe", "axcdeyz"])
}

test "a lost stretch is neither omitted nor filled in, even in the base" {
  expect reads(sample("a b c d", ["b c] B lac.; C om.", "d] A dam."]), ["abc?", "a#d", "ad"])
}

test "additions between two words keep to their own word" {
  expect reads(sample("a b", ["b] B praem.: y", "a] B add.: x; B: z"]), ["ab", "zxyb", "ab"])
}

test "a note may give the base a partly legible word along with its gap" {
  expect reconstruct(sample("בראשית ברא", ["בראשית] A: ברא [פגום]"]))[0].tokens
    == [:word("ברא"), :gap(:damaged), :word("ברא")]
}

test "only a note on an empty passage may quote nothing" {
  expect reads(sample("", ["] B add.: x"]), ["", "x", ""])
  expect refusal(sample("a", ["] B add.: x"]))?.reason == :malformed_note
}

const direction_marks = "\u{61c}\u{200e}\u{200f}\u{202a}\u{202b}\u{202c}\u{202d}\u{202e}"
  + "\u{2066}\u{2067}\u{2068}\u{2069}\u{feff}"

test "no direction mark is part of a word, in a reading or in the passage" {
  mark = each(direction_marks.char_list())
  expect reads(sample("a b c", ["b] B: x{mark}"]), ["abc", "axc", "abc"])
  expect reads(sample("{mark}a {mark} b{mark} c", ["{mark}b] B{mark}: x"]), ["abc", "axc", "abc"])
  expect words_of_b(sample("a{mark}b c", ["c] B: x{mark}y"])) == "ab xy"
}

test "a reading of only a zero-width space is a word" {
  expect reconstruct(sample("a b c", ["b] B: \u{200b}"]))[1].tokens == tokens("a\u{200b}c")
}

test "each note is located in the passage's bytes" {
  expect locate(sample(" אב  c\nd", ["c d] A lac.", "", "אב] B dam."])) == [
    Anchor { line: 1, start: 7, end: 10, base_has_gap: true },
    Anchor { line: 3, start: 1, end: 5, base_has_gap: false },
  ]

  expect locate(sample("a", ["a] B om.; B lac."])) fails Problem { reason: :conflicting_notes, .. }
}

test "lines may end in a carriage return and a line feed, which a fresh edition doesn't keep" {
  source = sample("let there\r\nbe light", ["there be] B om.\r", "\r", "light] C: day\r", ""])
  expect locate(source) == [
    Anchor { line: 1, start: 4, end: 13, base_has_gap: false },
    Anchor { line: 3, start: 14, end: 19, base_has_gap: false },
  ]

  fresh = rebase(source, "A", :latin)
  expect fresh.passage == "let there be light"
  expect fresh.notes == "there be] B om.\nlight] C: day\n"
}

test "a note that adds a gap to the base marks its whole quotation, though that's legible" {
  expect locate(Edition { ..sample(genesis, ["God] B add.: [lac.]"]), base: "B" })
    == [Anchor { line: 1, start: 17, end: 20, base_has_gap: true }]
}
