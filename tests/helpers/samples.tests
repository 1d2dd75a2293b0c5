// Small editions, and ways to ask about them through the exports.

import ../../apparatus { locate, rebase, reconstruct }
import ../../core/helpers { tokens }
import ../../core/problem { Problem }
import ../../notes/edition { Edition }
import ../../notes/hands { Hand }
import ../../notes/quoting

pub const genesis = "In the beginning God created the heaven and the earth"

// How fresh notes say that B has lost all of `genesis` after "God".
pub const lost_leaf = "created the … the earth] B lac."

// Notes on `genesis`, where B2 corrects B, and B3 corrects B2.
pub const corrections: List<Text> = [
  "beginning] B: start",
  "created] B: made; B2: formed",
  "heaven] B om.; B3 txt.",
  "and … earth] B lac.",
]

pub fn listed(sigla: Str) -> List<Text> { sigla.words().map(siglum => copy siglum) }

pub fn hand(siglum: Str, corrects: Str) -> Hand { Hand { siglum, corrects } }

// The first of the sigla is the base.
pub fn of_sigla(sigla: Str, passage: Str, notes: [Str], hands: [Hand] = []) -> Edition {
  Edition { sigla: listed(sigla), base: listed(sigla)[0], passage, notes: notes.join("\n"), hands }
}

pub fn sample(passage: Str, notes: [Str]) -> Edition { of_sigla("A B C", passage, notes) }

pub fn of_four(passage: Str, notes: [Str]) -> Edition { of_sigla("A B C D", passage, notes) }

// An edition of `genesis` that has the hands B2 and B3. `notes` may have several lines.
pub fn corrected(notes: Str, base: Str = "A") -> Edition {
  hands = [hand("B2", "B"), hand("B3", "B2")]
  Edition { ..of_sigla("A B B2 B3 C", genesis, [notes], hands), base }
}

// Makes each of these copies the base in turn.
pub fn by_way_of(bases: Str, take source: Edition) -> Edition {
  for base in bases.words() { source = rebase(source, base, :latin) }
  source
}

pub fn refusal(source: Edition) -> Problem? {
  _ = reconstruct(source) catch problem { return problem }
  none
}

// Whether the copies have these wordings, which are written as for `tokens`.
pub fn reads(source: Edition, wordings: [Str]) -> Bool {
  reconstruct(source).map(wording => wording.tokens) == wordings.map(letters => tokens(letters))
}

// B's words, with a space between each two. It mustn't have a gap.
pub fn words_of_b(source: Edition) -> Text {
  reconstruct(source)[1].tokens
    .map(token => {
      :word(word) = token else panic("B has no gap")
      copy word
    })
    .join(" ")
}

pub fn shows(source: Edition, passage: Str, notes: [Str]) -> Bool {
  source.passage == passage and source.notes.lines() == notes
}

// Each copy's wording, as a reading would be written.
pub fn wordings(source: Edition) -> List<Text> {
  reconstruct(source).map(wording => quoting.reading(wording.tokens, :latin))
}

// Says of each note whether it's marked as a gap of the base's.
pub fn marks(source: Edition) -> List<Bool> { locate(source).map(anchor => anchor.base_has_gap) }

// `genesis`, with these words in place of "created".
pub fn for_created(words: Str) -> Text { genesis.replace("created", words) }
