// Keywords among a reading's words. notes/parsing.tests also draws their punctuation.

import ../apparatus { rebase, reconstruct }
import ../core/problem { Problem }
import ../notes/edition { Edition }
import ./helpers/samples { refusal, sample, shows, words_of_b }

test "txt. takes no reading, and is reserved like the other keywords" {
  keyword = each("txt.", "כבפנים")
  expect refusal(sample("a", ["a] B {keyword}: x"]))?.reason == :malformed_note
  expect refusal(sample("a", ["a] B: {keyword}"]))?.reason == :unclear_word
  expect refusal(Edition { ..sample("a", []), sigla: ["A", keyword] })?.reason == :invalid_siglum

  escaped = sample("a", ["a] B: \\{keyword}"])
  expect words_of_b(escaped) == keyword
  expect rebase(escaped, "A", :latin).notes == "{escaped.notes}\n"
}

test "a keyword that's joined to a word is refused as an unclear word" {
  reading = each("made—lac.", "lac.—made", "made-om.", "made!lac.", "ברא–פגום", "ברא׃פגום")
  expect refusal(sample("a b c", ["b] B: {reading}"]))
    == Problem { reason: :unclear_word, subject: reading, line: 1 }
}

test "a backslash or a maqaf makes a joined keyword text" {
  expect words_of_b(sample("a b c", [`b] B: made—\lac.`])) == "a made— lac. c"
  expect words_of_b(sample("a b c", ["b] B: ברא־פגום"])) == "a ברא־ פגום c"
}

test "a keyword before a hyphen needs a backslash in a reading, and none in a quotation" {
  expect refusal(sample("a b c", ["b] B: חסר-לב"]))
    == Problem { reason: :unclear_word, subject: "חסר-לב", line: 1 }

  source = sample("a b c", [`b] B: \חסר-לב`])
  expect shows(rebase(source, "A", :latin), "a b c", [`b] B: \חסר-לב`])
  expect shows(rebase(source, "B", :latin), "a חסר-לב c", ["חסר-לב] A C: b"])
}

test "a passage may have a joined keyword, and be rewritten around any copy" {
  source = sample("a made—lac. c", ["made lac] B: x"])
  around_b = rebase(source, "B", :latin)
  expect reconstruct(around_b) == reconstruct(source)
  expect reconstruct(rebase(around_b, "A", :latin)) == reconstruct(source)
}
