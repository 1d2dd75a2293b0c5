fn rewritten(notes: [Str], language: Language) -> Text {
  source = Edition { sigla: ["A", "B", "C"], base: "A", passage: "a b c", notes: notes.join("\n") }
  write_edition(source.collate(), "A", language).notes
}

test "notes are put in order, and copies that agree are named together" {
  notes = ["c] C add.: x", "b] C om.", "b] B om.", "a] B praem.: y"]
  expect rewritten(notes, :latin) == "a] B praem.: y\nb] B C om.\nc] C add.: x\n"
}

test "the keywords may be Hebrew" {
  notes = ["b] A dam.; B lac.; C: x [dam.]"]
  expect rewritten(notes, :hebrew) == "b] A פגום; B לקונה; C: x [פגום]\n"
}
