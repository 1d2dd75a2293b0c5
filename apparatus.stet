// Reads an edition's notes on how its manuscripts differ. README.md has the notation.

import ./core/collation { Collation, Wording }
import ./core/problem { Problem }
import ./core/rebasing
import ./notes/edition { Anchor, Edition }
import ./notes/notation { Language }
import ./notes/writing { write_edition }

// Returns each copy's words and gaps, in the order of the edition's sigla.
export fn reconstruct(edition: Edition) -> List<Wording> fails Problem {
  claim if succeeds { edition.collate().reads(result) }
  claim if fails Problem(given) { edition.collate() fails problem and problem == given }

  edition.collate().wordings()
}

// Returns where each note belongs in the passage, in the order of the notes.
export fn locate(edition: Edition) -> List<Anchor> fails Problem {
  claim succeeds == (edition.collate() returns _)

  edition.anchors()
}

// Returns a passage and fresh notes that have the copy `base` as their base.
export fn rebase(edition: Edition, base: Str, language: Language) -> Edition fails Problem {
  // The notes that are published mean just what `rebasing.rebase` returned, so its claims hold of
  // them too.
  claim if succeeds {
    result.base == base
      and edition.sigla.find(base) is some(index)
      and result.collate() == rebasing.rebase(edition.collate(), index)
  }

  // Every copy keeps its words and its gaps.
  claim if succeeds and reconstruct(edition) returns before and reconstruct(result) returns after {
    after == before
  }

  // Any copy of a sound edition can be the base.
  claim succeeds == (edition.collate() returns _ and edition.sigla.has(base))

  source = edition.collate()
  index = edition.sigla.find(base) else fail Problem(:unknown_siglum, base)
  restated = rebasing.rebase(source, index)
  fresh = write_edition(restated, base, language)

  // Writing and parsing aren't proved, so the notes are read back before anyone can publish them.
  if not reads_back(fresh, restated) { panic("the fresh notes don't read back as they were meant") }
  fresh
}

// It isn't enough that the wordings agree, since a gap could then be noted over the wrong words.
fn reads_back(fresh: Edition, meant: Collation) -> Bool {
  read = fresh.collate() catch _ { return false }
  read == meant
}

// Returns a message for the editor.
export fn explain(problem: Problem) -> Text { problem.text() }
