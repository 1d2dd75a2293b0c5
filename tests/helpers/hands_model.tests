// Draws editions that have hands, and reads them by a plain model of the owner's rules.

import ../../core/helpers { tokens }
import ../../core/problem { Reason }
import ../../core/wording { Token }
import ../../notes/edition { Edition }
import ../../notes/hands { Hand }
import ../../notes/parsing { parse_note }

pub const passage_letters = "abcdef"

pub table Scribe | siglum: Str | corrects: Str {
  a              | "A"         | ""
  b              | "B"         | ""
  b2             | "B2"        | "B"
  b3             | "B3"        | "B2"
  c              | "C"         | ""
  other          | "Bx"        | "B"
}

fn Scribe.earlier(self) -> Scribe? { Scribe.all.first_where(each => each.siglum == @corrects) }

pub table Kind | written: Str    | reading: Str {
  omit         | " om."          | ""
  alter        | ": x"           | "x"
  expand       | ": x y"         | "xy"
  transpose    | ": d b c"       | "dbc"
  add          | " add.: y"      | "y"
  double       | " add.: c"      | "c"
  prefix       | " praem.: z"    | "z"
  lose         | " lac."         | "#"
  damage       | ": w [dam.]"    | "w?"
  tear         | " add.: [dam.]" | "?"
  as_quoted    | " txt."         | ""
}

pub type First = Int where 0 <= it <= 5
pub type Extra = Int where 0 <= it <= 2

// A note that quotes the word at `first`, and up to `extra` more.
pub data Drawn { first: First, extra: Extra, scribe: Scribe, kind: Kind }

fn Drawn.last(self) -> Int { min(@first + @extra, passage_letters.size - 1) }

fn Drawn.quoted(self) -> Str { passage_letters[@first..@last() + 1] }

fn Drawn.reading(self) -> Str {
  if @kind is :as_quoted { @quoted() } else { @kind.reading }
}

fn Drawn.adds(self) -> Bool { @kind is :add | :double | :tear | :prefix }

pub fn Drawn.has_gap(self) -> Bool { @kind is :lose | :damage | :tear }

pub fn spaced(words: Str) -> Text { words.char_list().map(letter => "{letter}").join(" ") }

// Each word has three slots: one before it, its own and one after it. These are the ones that a
// note fills.
fn Drawn.slots(self) -> List<Int> {
  if @kind is :prefix { return [3 * @first] }
  if @adds() { return [3 * @last() + 2] }
  List.filled_by(3 * (@last() - @first) + 1, at => 3 * @first + 1 + at)
}

fn Drawn.overlaps(self, other: Drawn) -> Bool { @slots().any(slot => other.slots().has(slot)) }

pub fn drawn_edition(notes: [Drawn], base: Scribe) -> Edition {
  Edition {
    sigla: Scribe.all.map(each => copy each.siglum),
    base: base.siglum,
    passage: spaced(passage_letters),
    notes: notes
      .map(note => "{spaced(note.quoted())}] {note.scribe.siglum}{note.kind.written}")
      .join("\n"),
    hands: Scribe.all
      .filter(each => each.corrects != "")
      .map(each => Hand { siglum: each.siglum, corrects: each.corrects }),
  }
}

// The indexes of the notes that hold for a scribe, and the lines that it may be refused at.
pub data Held { notes: List<Int>, faults: List<(Reason, Int)> }

pub fn held(notes: [Drawn], scribe: Scribe) -> Held {
  var own = List<Int>(), faults = List<(Reason, Int)>()
  for at, note in notes {
    if note.scribe != scribe { continue }
    if own.any(other => notes[other].overlaps(note)) { faults.push((:conflicting_notes, at + 1)) }
    own.push(at)
  }

  var taken = List<Int>()
  covered =
    own.filter(at => not notes[at].adds()).flat_map(at => notes[at].slots().map(slot => slot / 3))
  for at in scribe.earlier().map(earlier => held(notes, earlier).notes) else [] {
    earlier = notes[at]
    if earlier.slots().all(slot => covered.has(slot / 3)) { continue }
    clashes = own.filter(other => notes[other].overlaps(earlier))
    if earlier.adds() and not clashes.is_empty() { continue }
    for other in clashes { faults.push((:conflicting_notes, other + 1)) }
    taken.push(at)
  }

  Held { notes: taken + own, faults }
}

pub fn faults(notes: [Drawn], base: Scribe) -> List<(Reason, Int)> {
  var found = Scribe.all.flat_map(scribe => held(notes, scribe).faults)
  for at in held(notes, base).notes {
    note = notes[at]
    repeats = not note.adds() and note.reading() == note.quoted()
    if not repeats and not note.has_gap() { found.push((:base_differs, at + 1)) }
  }

  found
}

pub fn plain_wording(notes: [Drawn], scribe: Scribe) -> List<Token> {
  var slots = passage_letters.char_list().flat_map(letter => [Text(), "{letter}", Text()].list())
  for note in held(notes, scribe).notes.map(at => notes[at]) {
    for slot in note.slots() { slots[slot].clear() }
    slots[note.slots()[0]].add(note.reading())
  }

  tokens(slots.join(""))
}

pub fn sound(drawn: [Drawn]) -> List<Drawn> {
  var notes = List<Drawn>()
  for note in drawn {
    if faults(notes + [note], :a).is_empty() { notes.push(note) }
  }

  notes
}

// Each way to leave one hand out of one variant. The drawn notes have nothing escaped.
pub fn with_one_name_less(source: Edition) -> List<Edition> {
  var found = List<Edition>()
  lines = source.notes.lines()
  for at, line in lines {
    (quoted, some(rest)) = line.cut_text("] ") else panic("a note has a bracket")
    variants = rest.split_text("; ").list()
    for index, variant in variants {
      sigla = parse_note("] {variant}").variants[0].sigla
      said = variant[sigla.join(" ").size..]
      for hand in source.hands.filter(each => sigla.has(each.siglum)) {
        var fewer = variants.map(each => copy each), notes = lines.map(each => copy each)
        others = sigla.filter(siglum => siglum != hand.siglum)
        if others.is_empty() {
          _ = fewer.remove(index)
        } else {
          fewer[index] = "{others.join(" ")}{said}"
        }

        notes[at] = if fewer.is_empty() { "" } else { "{quoted}] {fewer.join("; ")}" }
        found.push(Edition { ..source, notes: notes.join("\n") })
      }
    }
  }

  found
}

pub fn names(source: Edition, scribe: Scribe) -> Bool {
  source.notes.lines()
    .any(line => parse_note(line).variants.any(each => each.sigla.has(scribe.siglum)))
}
