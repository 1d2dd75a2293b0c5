// Leaving sigla out of a fresh edition.

import ../apparatus { explain, locate, rebase, reconstruct }
import ../core/problem { Problem }
import ../notes/edition { Edition }
import ../notes/hands { Hand }
import ../notes/notation { Language }
import ../notes/parsing { Variant, parse_note }
import ./helpers/hands_model {
  Drawn, Scribe, drawn_edition, names, plain_wording, sound, with_one_name_less,
}
import ./helpers/samples { corrections, genesis, hand, listed, of_four, of_sigla, sample }

const varied = of_four(genesis, [
  "beginning] B C: start",
  "created] C: made; D: formed",
  "heaven] C om.",
  "and … earth] D lac.",
])

// An edition as a change of base writes it, with a line feed after every note.
fn written(sigla: Str, passage: Str, notes: [Str], hands: [Hand] = []) -> Edition {
  Edition { ..of_sigla(sigla, passage, [], hands), notes: notes.map(note => "{note}\n").join("") }
}

fn with_two_hands(notes: [Str]) -> Edition {
  of_sigla("A B B2 B3", genesis, notes, [hand("B2", "B"), hand("B3", "B2")])
}

fn around(source: Edition, base: Str, without: Str) -> Edition {
  rebase(source, base, :latin, listed(without))
}

test "a variant that only left-out sigla had goes, and so does a note with none left" {
  expect around(varied, "A", "C") == written("A B D", genesis, [
    "beginning] B: start",
    "created] D: formed",
    "and the earth] D lac.",
  ])
}

test "the old base may be left out" {
  notes = [
    "start] D: beginning",
    "created] C: made; D: formed",
    "heaven] C om.",
    "and the earth] D lac.",
  ]
  expect around(varied, "B", "A") == written("B C D", genesis.replace("beginning", "start"), notes)
}

test "the order of the list doesn't matter, and a siglum that's given twice counts once" {
  expect around(varied, "B", each("A D", "D A D"))
    == written("B C", genesis.replace("beginning", "start"), ["created] C: made", "heaven] C om."])
}

test "a base that's left alone has only the notes on its own gaps" {
  fresh = around(varied, "D", "A B C")
  expect fresh == written("D", genesis.replace("created", "formed"), ["and the earth] D lac."])
  expect locate(fresh)[0].base_has_gap
  expect around(varied, "A", "B C D") == written("A", genesis, [])
}

test "the new base can't be left out" {
  expect around(varied, "B", each("B", "A B")) fails problem
    and problem.reason == :invalid_siglum
    and explain(problem) == "\"B\": the new base can't be left out"
}

test "an unknown siglum is refused in the same words, whatever the list's order" {
  expect around(varied, "B", each("E", "A E", "E F", "F E", "B E", "E B")) fails problem
    and problem == Problem(:unknown_siglum, "E")
  expect around(varied, "F", "E F") fails problem and problem == Problem(:unknown_siglum, "F")
}

test "a mistake is refused though it's in a note that would go" {
  source = Edition { ..varied, notes: "{varied.notes}\nmoon] C om." }
  expect around(source, "A", each("C", "A", "E")) fails problem
    and problem == Problem { reason: :quotation_not_found, subject: "moon", line: 5 }
}

test "a hand may be left out, and its declaration goes with it" {
  source = of_sigla("A B B2", genesis, ["created] B: made; B2: formed"], [hand("B2", "B")])
  expect around(source, "A", "B2") == written("A B", genesis, ["created] B: made"])
}

test "a hand whose copy is left out becomes a plain copy, with all that it took over" {
  notes = [
    "beginning] B2: start",
    "created] B2: formed",
    "heaven] B2 om.; B3 txt.",
    "and the earth] B2 lac.",
  ]
  expect around(with_two_hands(corrections), "A", "B")
    == written("A B2 B3", genesis, notes, [hand("B3", "B2")])
}

test "a hand isn't credited with the corrections of one that's left out" {
  expect around(with_two_hands(["beginning] B: start", "created] B2: formed"]), "A", "B2")
    == written("A B B3", genesis, ["beginning] B B3: start", "created] B3: formed"])
}

test "a gap that the new base took over from a left-out copy is still marked as its own" {
  fresh = around(with_two_hands(corrections), "B3", "A B B2")
  passage = "In the start God formed the heaven and the earth"
  expect fresh == written("B3", passage, ["and the earth] B3 lac."])
  expect locate(fresh)[0].base_has_gap
}

test "sigla may be left out of Hebrew notes" {
  source = of_sigla("א ב ג", "ויאמר אלהים יהי אור", ["אלהים] ב ג ליתא", "אור] ג: אורה"])
  expect rebase(source, "ב", :hebrew, listed("ג"))
    == Edition { ..written("א ב", "ויאמר יהי אור", ["ויאמר] א נוסף: אלהים"]), base: "ב" }
}

test "a note's variants are in the order of the sigla that stay" {
  source = of_four(genesis, ["created] B D: made; C: formed"])
  expect around(source, "A", "B").notes == "created] C: formed; D: made\n"

  tied = of_four("a b c d e f", ["d] C: d b c", "e] B C lac.; D: w [dam.]"])
  expect around(tied, "D", "").notes == "w] A: e; B C lac.; C praem.: b c; D: w [dam.]\n"
  expect around(tied, "D", "B").notes == "w] A: e; C praem.: b c; C lac.; D: w [dam.]\n"
}

test "a gap's note and a move's cover the same words as in the full edition" {
  gap = sample(genesis, ["created … earth] B: made [lac.]", "God created] C: Elohim formed"])
  expect around(gap, "B", "C").notes
    == "God made] A: God created the heaven and the earth; B: God made [lac.]\n"

  move = sample(genesis, ["God … heaven] B: created the heaven God", "God] C dam."])
  expect around(move, "A", "C").notes == "God created the heaven] B: created the heaven God\n"
}

test "a hand that stays without its copy keeps an omission apart from a gap, as the copy does" {
  notes = ["beginning … heaven] B om.", "and] B dam.", "heaven] C: sky"]
  source = of_sigla("A B B2 C", genesis, notes, [hand("B2", "B")])
  fresh = around(source, "C", "B")
  expect fresh.hands.is_empty()
  expect fresh.notes.lines()
    == ["beginning God created the] B2 om.", "sky] A: heaven", "sky and] B2 dam."]
  expect around(source, "C", "").notes == fresh.notes.replace("B2", "B")
}

test "a hand that stays without its copy has lost a moved word, as the copy has" {
  notes = ["Moses … today] B: today Moses spoke to all the people.", "today] C dam."]
  passage = "And Moses spoke to all the people today."
  source = of_sigla("A B C C2", passage, notes, [hand("C2", "C")])
  (without, siglum) = each(("", "C"), ("C", "C2"))
  expect around(source, "B", without).notes.lines() == [
    "And] {siglum} add.: Moses spoke to all the people",
    "today Moses … the people.] A: Moses spoke to all the people today.; {siglum} dam.",
  ]
}

// The sigla of the scribes that are marked, apart from the base.
fn left_out(goes: [Bool; 6], base: Scribe) -> List<Text> {
  Scribe.all.filter(each => goes[Int(each)] and each != base).map(each => copy each.siglum)
}

test "whichever sigla are left out, the rest read as the model does, and the others leave no trace" (
  drawn: List<Drawn>,
  goes: [Bool; 6],
  base: Scribe,
  language: Language,
) {
  notes = sound(drawn)
  source = drawn_edition(notes, :a)
  without = left_out(goes, base)
  staying = Scribe.all.filter(each => not without.has(each.siglum))
  fresh = rebase(source, base.siglum, language, without)

  expect fresh.passage == rebase(source, base.siglum, language).passage
  expect fresh.sigla == staying.map(each => copy each.siglum)
  expect fresh.hands
    == source.hands.filter(hand => not without.has(hand.siglum) and not without.has(hand.corrects))
  expect Scribe.all.all(each => staying.has(each) or not names(fresh, each))

  wordings = staying.map(scribe => plain_wording(notes, scribe))
  expect reconstruct(fresh).map(wording => wording.tokens) == wordings
  for next in staying {
    expect reconstruct(rebase(fresh, next.siglum, language)).map(wording => wording.tokens)
      == wordings
  }
}

test "whichever sigla are left out, a declared hand is named only where it has to be" (
  drawn: List<Drawn>,
  is_named: [Bool; 6],
  goes: [Bool; 6],
  base: Scribe,
) {
  silent = Scribe.all.filter(each => each.corrects != "" and not is_named[Int(each)])
  source = drawn_edition(sound(drawn.filter(note => not silent.has(note.scribe))), :a)
  fresh = rebase(source, base.siglum, :latin, left_out(goes, base))
  declared = fresh.hands.map(hand => hand.siglum)

  expect not silent.any(hand => declared.has(hand.siglum) and names(fresh, hand))
  for variant in fresh.notes.lines().flat_map(line => parse_note(line).variants) {
    expect not variant.is_as_quoted or variant.sigla.all(siglum => declared.has(siglum))
  }

  for shorter in with_one_name_less(fresh) {
    expect (shorter.collate() catch _ { continue }) != fresh.collate()
  }
}

// Each note's quotation and variants, as an editor would have them after deleting these sigla. The
// variants are sorted, since fresh notes order them by the sigla that stay.
fn struck_out(source: Edition, without: [Text]) -> List<(Text, List<Variant>)> {
  var notes = List<(Text, List<Variant>)>()
  for line in source.notes.lines() {
    note = parse_note(line)
    variants = note.variants
      .map(each => Variant { ..each, sigla: each.sigla.filter(siglum => not without.has(siglum)) })
      .filter(each => not each.sigla.is_empty())
    if not variants.is_empty() {
      notes.push((note.quoted, variants.sorted_by(each => (each.sigla[0][..], each.place.name))))
    }
  }

  notes
}

test "among plain copies, leaving sigla out is deleting them from the full edition's notes" (
  drawn: List<Drawn>,
  goes: [Bool; 6],
  base: Scribe,
) {
  source = Edition { ..drawn_edition(sound(drawn), :a), hands: [] }
  without = left_out(goes, base)
  expect struck_out(rebase(source, base.siglum, :latin, without), [])
    == struck_out(rebase(source, base.siglum, :latin), without)
}
