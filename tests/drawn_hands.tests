// Compares drawn editions that have hands with a plain model of the owner's rules.

import ../apparatus { locate, rebase, reconstruct }
import ../core/helpers { tokens }
import ../core/problem { Reason }
import ../core/wording { Token }
import ../notes/edition { Edition }
import ../notes/hands { Hand }
import ../notes/notation { Language }
import ../notes/parsing { Variant, parse_note }

const letters = "abcdef"

table Scribe | siglum: Str | corrects: Str {
  a          | "A"         | ""
  b          | "B"         | ""
  b2         | "B2"        | "B"
  b3         | "B3"        | "B2"
  c          | "C"         | ""
  other      | "Bx"        | "B"
}

fn Scribe.earlier(self) -> Scribe? { Scribe.all.first_where(each => each.siglum == @corrects) }

table Kind  | written: Str    | reading: Str {
  omit      | " om."          | ""
  alter     | ": x"           | "x"
  expand    | ": x y"         | "xy"
  transpose | ": d b c"       | "dbc"
  add       | " add.: y"      | "y"
  double    | " add.: c"      | "c"
  prefix    | " praem.: z"    | "z"
  lose      | " lac."         | "#"
  damage    | ": w [dam.]"    | "w?"
  tear      | " add.: [dam.]" | "?"
  as_quoted | " txt."         | ""
}

type First = Int where 0 <= it <= 5
type Extra = Int where 0 <= it <= 2

// A note that quotes the word at `first`, and up to `extra` more.
data Drawn { first: First, extra: Extra, scribe: Scribe, kind: Kind }

fn Drawn.last(self) -> Int { min(@first + @extra, letters.size - 1) }

fn Drawn.quoted(self) -> Str { letters[@first..@last() + 1] }

fn Drawn.reading(self) -> Str {
  if @kind is :as_quoted { @quoted() } else { @kind.reading }
}

fn Drawn.adds(self) -> Bool { @kind is :add | :double | :tear | :prefix }

fn Drawn.has_gap(self) -> Bool { @kind is :lose | :damage | :tear }

fn spaced(words: Str) -> Text { words.char_list().map(letter => "{letter}").join(" ") }

// Each word has three slots: one before it, its own and one after it. These are the ones that a
// note fills.
fn Drawn.slots(self) -> List<Int> {
  if @kind is :prefix { return [3 * @first] }
  if @adds() { return [3 * @last() + 2] }
  List.filled_by(3 * (@last() - @first) + 1, at => 3 * @first + 1 + at)
}

fn Drawn.overlaps(self, other: Drawn) -> Bool { @slots().any(slot => other.slots().has(slot)) }

fn edition(notes: [Drawn], base: Scribe) -> Edition {
  Edition {
    sigla: Scribe.all.map(each => copy each.siglum),
    base: base.siglum,
    passage: spaced(letters),
    notes: notes
      .map(note => "{spaced(note.quoted())}] {note.scribe.siglum}{note.kind.written}")
      .join("\n"),
    hands: Scribe.all
      .filter(each => each.corrects != "")
      .map(each => Hand { siglum: each.siglum, corrects: each.corrects }),
  }
}

// The indexes of the notes that hold for a scribe, and the lines that it may be refused at.
data Held { notes: List<Int>, faults: List<(Reason, Int)> }

fn held(notes: [Drawn], scribe: Scribe) -> Held {
  var own = List<Int>(), faults = List<(Reason, Int)>()
  for at, note in notes {
    if note.scribe != scribe { continue }
    if own.any(other => notes[other].overlaps(note)) { faults.push((:conflicting_notes, at + 1)) }
    own.push(at)
  }

  var taken = List<Int>()
  covered =
    own.filter(at => not notes[at].adds()).flat_map(at => notes[at].slots().map(slot => slot / 3))
  for at in scribe.earlier().map(earlier => held(notes, earlier).notes) else [] {
    earlier = notes[at]
    if earlier.slots().all(slot => covered.has(slot / 3)) { continue }
    clashes = own.filter(other => notes[other].overlaps(earlier))
    if earlier.adds() and not clashes.is_empty() { continue }
    for other in clashes { faults.push((:conflicting_notes, other + 1)) }
    taken.push(at)
  }

  Held { notes: taken + own, faults }
}

fn faults(notes: [Drawn], base: Scribe) -> List<(Reason, Int)> {
  var found = Scribe.all.flat_map(scribe => held(notes, scribe).faults)
  for at in held(notes, base).notes {
    note = notes[at]
    repeats = not note.adds() and note.reading() == note.quoted()
    if not repeats and not note.has_gap() { found.push((:base_differs, at + 1)) }
  }

  found
}

fn plain_wording(notes: [Drawn], scribe: Scribe) -> List<Token> {
  var slots = letters.char_list().flat_map(letter => [Text(), "{letter}", Text()].list())
  for note in held(notes, scribe).notes.map(at => notes[at]) {
    for slot in note.slots() { slots[slot].clear() }
    slots[note.slots()[0]].add(note.reading())
  }

  tokens(slots.join(""))
}

// Only the sound notes are kept, so that a fault also comes to be tried after many of those.
test "an edition with hands is refused at a line with a fault, or reads as the model does" (
  drawn: List<(Drawn, Bool)>,
  base: Scribe,
) {
  var notes = List<Drawn>()
  for (note, goes_first) in drawn {
    tried = if goes_first { [note].list() + notes } else { notes + [note] }
    source = edition(tried, base)
    found = faults(tried, base)
    if not found.is_empty() {
      expect reconstruct(source) fails problem and found.has((problem.reason, problem.line))
      continue
    }

    notes = tried
    expect reconstruct(source).map(wording => wording.tokens)
      == Scribe.all.map(scribe => plain_wording(notes, scribe))
    expect locate(source).map(anchor => anchor.base_has_gap)
      == List.filled_by(notes.size, at => notes[at].has_gap() and held(notes, base).notes.has(at))
  }
}

fn sound(drawn: [Drawn]) -> List<Drawn> {
  var notes = List<Drawn>()
  for note in drawn {
    if faults(notes + [note], :a).is_empty() { notes.push(note) }
  }

  notes
}

// Each way to leave one hand out of one variant. The drawn notes have nothing escaped.
fn with_one_name_less(source: Edition) -> List<Edition> {
  var found = List<Edition>()
  lines = source.notes.lines()
  for at, line in lines {
    (quoted, some(rest)) = line.cut_text("] ") else panic("a note has a bracket")
    variants = rest.split_text("; ").list()
    for index, variant in variants {
      sigla = parse_note("] {variant}").variants[0].sigla
      said = variant[sigla.join(" ").size..]
      for hand in source.hands.filter(each => sigla.has(each.siglum)) {
        var fewer = variants.map(each => copy each), notes = lines.map(each => copy each)
        others = sigla.filter(siglum => siglum != hand.siglum)
        if others.is_empty() {
          _ = fewer.remove(index)
        } else {
          fewer[index] = "{others.join(" ")}{said}"
        }

        notes[at] = if fewer.is_empty() { "" } else { "{quoted}] {fewer.join("; ")}" }
        found.push(Edition { ..source, notes: notes.join("\n") })
      }
    }
  }

  found
}

type Bases = List<Scribe> where it.size <= 3

test "an edition can be rewritten around any copy or hand, and names a hand only where it has to" (
  drawn: List<Drawn>,
  first: Scribe,
  rest: Bases,
  language: Language,
) {
  notes = sound(drawn)
  var current = edition(notes, :a)
  for base in [first].list() + rest {
    current = rebase(current, base.siglum, language)
    expect reconstruct(current).map(wording => wording.tokens)
      == Scribe.all.map(scribe => plain_wording(notes, scribe))

    for variant in current.notes.lines().flat_map(line => parse_note(line).variants) {
      expect not variant.is_as_quoted or not variant.sigla.any(siglum => siglum is "A" | "B" | "C")
    }

    for shorter in with_one_name_less(current) {
      expect (shorter.collate() catch _ { continue }) != current.collate()
    }
  }
}

fn names(source: Edition, scribe: Scribe) -> Bool {
  source.notes.lines()
    .any(line => parse_note(line).variants.any(each => each.sigla.has(scribe.siglum)))
}

test "a hand that no note names is never named by fresh notes" (
  drawn: List<Drawn>,
  is_named: [Bool; 6],
  bases: Bases,
) {
  silent = Scribe.all.filter(each => each.corrects != "" and not is_named[Int(each)])
  var current = edition(sound(drawn.filter(note => not silent.has(note.scribe))), :a)
  for base in bases { current = rebase(current, base.siglum, :latin) }
  for base in Scribe.all {
    fresh = rebase(current, base.siglum, :latin)
    expect not silent.any(hand => names(fresh, hand))
  }
}

fn expect_hands_change_nothing(drawn: [Drawn], base: Scribe) {
  source = edition(sound(drawn.filter(note => note.scribe.corrects == "")), :a)
  plain = rebase(Edition { ..source, sigla: ["A", "B", "C"], hands: [] }, base.siglum[..1], :latin)
  fresh = rebase(source, base.siglum, :latin)
  expect (fresh.passage, fresh.notes) == (plain.passage, plain.notes)
}

test "declaring hands that no note names changes no fresh note" (drawn: List<Drawn>, base: Scribe) {
  expect_hands_change_nothing(drawn, base)
}

// Each of these has notes that were once divided differently for the base and for its hand.
test "a hand beside the base's gap changes no fresh note" {
  expect_hands_change_nothing(
    each(
      [
        Drawn { first: 0, extra: 0, scribe: :c, kind: :transpose },
        Drawn { first: 0, extra: 0, scribe: :b, kind: :tear },
      ].list(),
      [
        Drawn { first: 0, extra: 1, scribe: :b, kind: :transpose },
        Drawn { first: 1, extra: 0, scribe: :b, kind: :tear },
      ].list(),
      [
        Drawn { first: 1, extra: 0, scribe: :b, kind: :transpose },
        Drawn { first: 0, extra: 1, scribe: :b, kind: :tear },
        Drawn { first: 0, extra: 0, scribe: :b, kind: :tear },
        Drawn { first: 1, extra: 0, scribe: :b, kind: :prefix },
      ].list(),
    ),
    each(Scribe.all),
  )
}

test "saying that a plain copy agrees with the passage never changes a fresh edition" (
  drawn: List<Drawn>,
  agreeing: List<(First, First, Scribe)>,
  is_spelled_out: Bool,
) {
  notes = sound(drawn.filter(note => note.kind is not :as_quoted or note.scribe.corrects != ""))
  source = edition(notes, :a)
  var longer = source
  for (first, last, scribe) in agreeing.filter(each => each.2.corrects == "") {
    quoted = spaced(letters[min(first, last)..max(first, last) + 1])
    variant = if is_spelled_out { ": {quoted}" } else { " txt." }
    tried = Edition { ..longer, notes: "{quoted}] {scribe.siglum}{variant}\n{longer.notes}" }
    _ = reconstruct(tried) catch problem {
      expect problem.reason == :conflicting_notes
      continue
    }

    longer = tried
  }

  for base in Scribe.all {
    expect rebase(longer, base.siglum, :latin) == rebase(source, base.siglum, :latin)
  }
}

// The sigla of the scribes that are marked, apart from the base.
fn left_out(goes: [Bool; 6], base: Scribe) -> List<Text> {
  Scribe.all.filter(each => goes[Int(each)] and each != base).map(each => copy each.siglum)
}

test "whichever sigla are left out, the rest read as the model does, and the others leave no trace" (
  drawn: List<Drawn>,
  goes: [Bool; 6],
  base: Scribe,
  language: Language,
) {
  notes = sound(drawn)
  source = edition(notes, :a)
  without = left_out(goes, base)
  staying = Scribe.all.filter(each => not without.has(each.siglum))
  fresh = rebase(source, base.siglum, language, without)

  expect fresh.passage == rebase(source, base.siglum, language).passage
  expect fresh.sigla == staying.map(each => copy each.siglum)
  expect fresh.hands
    == source.hands.filter(hand => not without.has(hand.siglum) and not without.has(hand.corrects))
  expect Scribe.all.all(each => staying.has(each) or not names(fresh, each))

  wordings = staying.map(scribe => plain_wording(notes, scribe))
  expect reconstruct(fresh).map(wording => wording.tokens) == wordings
  for next in staying {
    expect reconstruct(rebase(fresh, next.siglum, language)).map(wording => wording.tokens)
      == wordings
  }
}

test "whichever sigla are left out, a declared hand is named only where it has to be" (
  drawn: List<Drawn>,
  is_named: [Bool; 6],
  goes: [Bool; 6],
  base: Scribe,
) {
  silent = Scribe.all.filter(each => each.corrects != "" and not is_named[Int(each)])
  source = edition(sound(drawn.filter(note => not silent.has(note.scribe))), :a)
  fresh = rebase(source, base.siglum, :latin, left_out(goes, base))
  declared = fresh.hands.map(hand => hand.siglum)

  expect not silent.any(hand => declared.has(hand.siglum) and names(fresh, hand))
  for variant in fresh.notes.lines().flat_map(line => parse_note(line).variants) {
    expect not variant.is_as_quoted or variant.sigla.all(siglum => declared.has(siglum))
  }

  for shorter in with_one_name_less(fresh) {
    expect (shorter.collate() catch _ { continue }) != fresh.collate()
  }
}

// Each note's quotation and variants, as an editor would have them after deleting these sigla. The
// variants are sorted, since fresh notes order them by the sigla that stay.
fn struck_out(source: Edition, without: [Text]) -> List<(Text, List<Variant>)> {
  var notes = List<(Text, List<Variant>)>()
  for line in source.notes.lines() {
    note = parse_note(line)
    variants = note.variants
      .map(each => Variant { ..each, sigla: each.sigla.filter(siglum => not without.has(siglum)) })
      .filter(each => not each.sigla.is_empty())
    if not variants.is_empty() {
      notes.push((note.quoted, variants.sorted_by(each => (each.sigla[0][..], each.place.name))))
    }
  }

  notes
}

test "among plain copies, leaving sigla out is deleting them from the full edition's notes" (
  drawn: List<Drawn>,
  goes: [Bool; 6],
  base: Scribe,
) {
  source = Edition { ..edition(sound(drawn), :a), hands: [] }
  without = left_out(goes, base)
  expect struck_out(rebase(source, base.siglum, :latin, without), [])
    == struck_out(rebase(source, base.siglum, :latin), without)
}
