// Follows the words that each copy has lost through a series of bases.

import ../../core/collation { Collation, Witness }
import ../../core/rebasing
import ../../core/wording { Token, has_gap }
import ./collations { change_at, is_in_shared_note, is_lost }
import ./scribes { Base }

// Of the words that a copy lost in one gap, those that the passage has dropped at an edge of it. A
// word isn't at an edge while one note on the gap still covers words from both sides of it.
pub fn dropped_at_edges(words: [Token], passage: [Token], witness: Witness) -> List<Token> {
  var dropped = words.filter(word => not passage.has(word))
  for note in witness.changes.filter(each => has_gap(each.reading)) {
    covered = note.span.of(passage)
    first = words.find_where(word => covered.has(word)) else continue
    last = words.find_last_where(word => covered.has(word)) else first
    dropped.retain(word => not words[first..last].has(word))
  }

  dropped
}

// A word that a copy lost in the first notes, and that isn't under its gap after `step` changes.
pub data Lapse { step: Int, siglum: Text, word: Token }

pub fn lapses_in(source: Collation, bases: [Base]) -> List<Lapse> {
  var current = source, unplaced = List.filled(4, Set<Token>()), found = List<Lapse>()
  for done, base in bases {
    current = rebasing.rebase(current, base)
    expect not has_gap(current.passage)
    for index, witness in current.witnesses {
      for gap in source.witnesses[index].changes.filter(each => has_gap(each.reading)) {
        words = gap.span.of(source.passage)
        for at, word in current.passage {
          if not words.has(word) { continue }
          expect change_at(witness, at) is not none
          if not is_lost(witness, at) and not unplaced[index].has(word) {
            found.push(Lapse { step: done + 1, siglum: witness.siglum, word })
          }
        }

        // The notes no longer say on which side of the edge these stood.
        unplaced[index].extend(dropped_at_edges(words, current.passage, witness))
      }
    }
  }

  found
}

fn is_only_gaps(reading: [Token]) -> Bool {
  has_gap(reading) and reading.all(token => token is :gap(_))
}

// The passage's words that a copy has lost, with nothing legible in their place.
fn lost_words(source: Collation, index: Size) -> List<Token> {
  source.witnesses[index].changes
    .filter(each => is_only_gaps(each.reading))
    .flat_map(each => source.passage[each.span.start..each.span.end].list())
}

pub fn expect_lost_words_are_supplied(source: Collation, bases: [Base]) {
  var current = source, owed = List.filled_by(4, index => lost_words(source, index))
  for base in bases {
    current = rebasing.rebase(current, base)
    own = current.witnesses[base]
    expect owed[base].all(word => current.passage.find(word) is some(at) and is_lost(own, at))
    for edit words in owed {
      words.retain(
        word => current.passage.find(word) is some(at) and not is_in_shared_note(own, at)
      )
    }
  }
}
