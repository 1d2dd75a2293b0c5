// Reads an edition's notes on how its manuscripts differ. README.md has the notation.

import ./core/collation { Collation, Wording, sigla_of }
import ./core/problem { Problem }
import ./core/rebasing
import ./notes/edition { Anchor, Edition }
import ./notes/notation { Language }
import ./notes/writing { write_edition }

// Returns each copy's words and gaps, in the order of the edition's sigla.
export fn reconstruct(edition: Edition) -> List<Wording> fails Problem {
  claim if succeeds { edition.collate().reads(result) }
  claim if fails Problem(given) { edition.collate() fails problem and problem == given }

  edition.collate().wordings()
}

// Returns where each note belongs in the passage, in the order of the notes.
export fn locate(edition: Edition) -> List<Anchor> fails Problem {
  claim succeeds == (edition.collate() returns _)

  edition.anchors()
}

// Returns a passage and fresh notes that have the copy `base` as their base, and leave out the
// sigla in `without`.
export fn rebase(edition: Edition, base: Str, language: Language, without: [Text] = []) -> Edition
    fails Problem {
  // The notes that are published mean just what `rebasing.rebase` returned for the copies that
  // stay, so its claims hold of them too.
  claim if succeeds {
    result.base == base
      and edition.sigla.find(base) is some(index)
      and result.collate() == rebasing.rebase(edition.collate(), index).without(without)
  }

  // The fresh edition is accepted as it stands, and has the other sigla in their old order. An
  // edition that's accepted can't declare or name a siglum that it doesn't list.
  claim if succeeds {
    result.collate() returns _
      and result.sigla == edition.sigla.filter(siglum => not without.has(siglum))
  }

  // Every copy that stays keeps its words and its gaps.
  claim if succeeds and reconstruct(edition) returns before and reconstruct(result) returns after {
    after == before.filter(wording => not without.has(wording.siglum))
  }

  // Any copy of a sound edition can be the base, and any of the others can be left out.
  claim succeeds
    == (edition.collate() returns _
      and edition.sigla.has(base)
      and every siglum in without { edition.sigla.has(siglum) and siglum != base })

  // A mistake in the edition is reported whatever is left out.
  claim if edition.collate() fails problem { fails Problem(given) and given == problem }

  source = edition.collate()
  index = edition.sigla.find(base) else fail Problem(:unknown_siglum, base)

  // The least is reported, so that the order of the list doesn't matter.
  unknown = without.filter(siglum => not edition.sigla.has(siglum))
  if unknown.min() is some(siglum) { fail Problem(:unknown_siglum, siglum) }
  if without.has(base) {
    fail Problem { reason: :invalid_siglum, subject: base, misuse: :base_left_out }
  }

  // Sigla go last, so that the others' variants are just those of the full edition.
  full = rebasing.rebase(source, index)
  prove sigla_of(full.witnesses) == edition.sigla
  spec everyone = full.witnesses
  restated = full.without(without)
  fresh = write_edition(restated, base, language)

  // Writing and parsing aren't proved, so the notes are read back before anyone can publish them.
  if not reads_back(fresh, restated) { panic("the fresh notes don't read back as they were meant") }
  prove if reconstruct(edition) returns before and reconstruct(fresh) returns after {
    after == before.filter(wording => not without.has(wording.siglum))
  } by {
    collation.others_read_alike(
      restated.passage,
      everyone,
      restated.witnesses,
      without,
      reconstruct(edition),
      reconstruct(fresh),
    )
  }

  prove fresh.sigla == sigla_of(restated.witnesses)
  fresh
}

// It isn't enough that the wordings agree, since a gap could then be noted over the wrong words.
fn reads_back(fresh: Edition, meant: Collation) -> Bool {
  read = fresh.collate() catch _ { return false }
  read == meant
}

// Returns a message for the editor.
export fn explain(problem: Problem) -> Text { problem.text() }
