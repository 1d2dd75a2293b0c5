// Reads an edition's notes on how its manuscripts differ. README.md has the notation.

import ./core/collation { Wording }
import ./core/problem { Problem }
import ./notes/edition { Edition }

// Returns each copy's words and gaps, in the order of the edition's sigla.
export fn reconstruct(edition: Edition) -> List<Wording> fails Problem {
  edition.collate().wordings()
}

// Returns a message for the editor.
export fn explain(problem: Problem) -> Text { problem.text() }
