// Compares the reading of drawn notes with a plain model, from their text to each copy's wording.

import ../core/helpers { tokens }
import ../core/problem { Reason }

const letters = "abcdefgh"
const copies: List<Text> = ["A", "B", "C"]

// The copies that a variant names. A is the base, and there's no copy D.
table Names | sigla: Str {
  b         | "B"
  c         | "C"
  both      | "C B"
  base      | "A"
  unknown   | "D"
}

table Kind | written: Str | reading: Str {
  omit     | " om."       | ""
  alter    | ": x"        | "x"
  opening  | ": a b"      | "ab"
  add      | " add.: y"   | "y"
  prefix   | " praem.: z" | "z"
  lose     | " lac."      | "#"
  damage   | ": w [dam.]" | "w?"
}

type First = Int where 0 <= it <= 5
type Extra = Int where 0 <= it <= 2

// A note that quotes the word at `first`, and `extra` more.
data Drawn { first: First, extra: Extra, names: Names, kind: Kind }

fn Drawn.quoted(self) -> Str { letters[@first..@first + @extra + 1] }

fn Drawn.text(self) -> Text {
  "{@quoted().char_list().map(letter => "{letter}").join(" ")}] {@names.sigla}{@kind.written}"
}

// Each word has three slots: one before it, its own and one after it. This is the first and the
// last that a note fills.
fn Drawn.slots(self) -> (Int, Int) {
  (first, last) = (3 * @first + 1, 3 * (@first + @extra) + 1)
  match @kind {
    :prefix => (first - 1, first - 1)
    :add => (last + 1, last + 1)
    else => (first, last)
  }
}

// What's wrong with a note that comes after these others.
fn faults(note: Drawn, earlier: [Drawn]) -> List<Reason> {
  var found = List<Reason>()
  if note.names is :unknown { found.push(:unknown_siglum) }
  repeats = note.kind is :opening and note.quoted() == "ab"
  if note.names is :base and note.kind is not :lose | :damage and not repeats {
    found.push(:base_differs)
  }

  for other in earlier {
    shares_copy = note.names.sigla.words().any(siglum => other.names.sigla.contains(siglum))
    if shares_copy and note.slots().0 <= other.slots().1 and other.slots().0 <= note.slots().1 {
      found.push(:conflicting_notes)
    }
  }

  found
}

fn plain_wording(notes: [Drawn], siglum: Str) -> List<Token> {
  var slots = letters.char_list().flat_map(letter => [Text(), "{letter}", Text()].list())
  for note in notes.filter(each => each.names.sigla.contains(siglum)) {
    (first, last) = note.slots()
    for at in first..=last { slots[at].clear() }
    slots[first].add(note.kind.reading)
  }

  tokens(slots.join(""))
}

fn edition(notes: [Drawn]) -> Edition {
  text = notes.map(note => note.text()).join("\n")
  Edition { sigla: copies, base: "A", passage: "a b c d e f g h", notes: text }
}

// Only the sound notes are kept, so that a fault also comes to be tried after many of those.
test "each note is refused with its line, or else changes just the copies that it names" (
  drawn: List<Drawn>,
) {
  var notes = List<Drawn>()
  for note in drawn {
    reasons = faults(note, notes)
    notes.push(note)
    if reasons.is_empty() {
      expect edition(notes).collate().wordings().map(wording => wording.tokens)
        == copies.map(siglum => plain_wording(notes, siglum))
      continue
    }

    expect edition(notes).collate() fails problem
      and problem.line == notes.size
      and reasons.has(problem.reason)
    _ = notes.pop()
  }
}

test "each note is located at its quotation, and marked just if it gives the base a gap" (
  drawn: List<Drawn>,
) {
  var notes = List<Drawn>()
  for note in drawn {
    if faults(note, notes).is_empty() { notes.push(note) }
  }

  expect edition(notes).anchors() == List.filled_by(notes.size, at => {
    Drawn { first, extra, names, kind } = notes[at]
    base_has_gap = names is :base and kind is :lose | :damage
    Anchor { line: at + 1, start: 2 * first, end: 2 * (first + extra) + 1, base_has_gap }
  })
}

// What may stand between two words of a passage.
table Break  | text: Str {
  space      | " "
  comma      | ", "
  maqaf      | "־"
  paseq      | " ׀ "
  loose_dash | " — "
  two_marks  | " ; “ "
  hyphen     | "\u{2010}"
  dash       | "—"
  sof_pasuq  | "׃"
  no_space   | ","
  bracket    | "־["
  bracketed  | "־)"
  quotes     | ";” “"
  speech     | ":\""
  invisible  | "־\u{200b}"
}

// The passage's words from the start of a quotation up to its end, or else why it has no place.
type Placing = words(Int, Int) | refused(Reason)

// Each word of the passage has one letter.
fn placing(passage: Str, quotation: Str) -> Placing {
  source = Edition { sigla: copies, base: "A", passage, notes: "{quotation}] B om." }
  anchor = (source.anchors() catch problem { return :refused(problem.reason) })[0]
  :words(letter_count(passage[..anchor.start]), letter_count(passage[..anchor.end]))
}

fn letter_count(text: Str) -> Int { text.bytes.count(byte => byte.is_letter()) }

fn only(places: [(Int, Int)]) -> Placing {
  match places {
    [] => :refused(:quotation_not_found)
    [(start, end)] => :words(start, end)
    else => :refused(:ambiguous_quotation)
  }
}

test "a quotation occurs wherever its words do, however the passage is punctuated" (
  drawn: List<(Bool, Break)>,
) {
  var plain = "y", passage = "y "
  for (is_a, gap) in drawn {
    letter = if is_a { "a" } else { "b" }
    plain.add(letter)
    passage.add("{letter}{gap.text}")
  }

  plain.add("z")
  passage.add("z")
  for quotation in ["a", "a b", "a a", "b a b"] {
    quoted = quotation.replace(" ", "")
    var places = List<(Int, Int)>()
    for at in 0..plain.size {
      if plain[at..].starts_with(quoted) { places.push((at, at + quoted.size)) }
    }

    expect placing(passage, quotation) == only(places)
    expect placing(passage, "{quotation} (2)") == only(places.slice(1, 2) else [])
    expect placing(passage, "{quotation} … z") == only(places.map(place => (place.0, plain.size)))
    expect placing(passage, "y … {quotation}") == only(places.map(place => (0, place.1)))
  }
}
