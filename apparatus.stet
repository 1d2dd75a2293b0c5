// Reads an edition's notes on how its manuscripts differ. README.md has the notation.

import ./core/collation { Wording }
import ./core/problem { Problem }
import ./core/rebasing
import ./notes/edition { Anchor, Edition }
import ./notes/notation { Language }
import ./notes/writing { write_edition }

// Returns each copy's words and gaps, in the order of the edition's sigla.
export fn reconstruct(edition: Edition) -> List<Wording> fails Problem {
  edition.collate().wordings()
}

// Returns where each note belongs in the passage, in the order of the notes.
export fn locate(edition: Edition) -> List<Anchor> fails Problem { edition.anchors() }

// Returns a passage and fresh notes that have the copy `base` as their base.
export fn rebase(edition: Edition, base: Str, language: Language) -> Edition fails Problem {
  source = edition.collate()
  index = edition.sigla.find(base) else fail Problem(:unknown_siglum, base)
  fresh = write_edition(rebasing.rebase(source, index), base, language)

  // Writing and parsing aren't proved, so the notes are read back before anyone can publish them.
  wordings = reconstruct(fresh) catch _ { panic("the fresh notes can't be read back") }
  if wordings != source.wordings() { panic("the fresh notes would change a copy's wording") }
  fresh
}

// Returns a message for the editor.
export fn explain(problem: Problem) -> Text { problem.text() }
