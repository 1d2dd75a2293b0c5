// What fresh notes say of a corrector's hand.

import ../apparatus { rebase, reconstruct }
import ../core/rebasing
import ../notes/edition { Edition }
import ../notes/notation { Language }
import ../notes/parsing { parse_note }
import ./helpers/collations { change_at }
import ./helpers/hands_model {
  Drawn, Scribe, drawn_edition, names, plain_wording, sound, with_one_name_less,
}
import ./helpers/losses { expect_lost_words_are_supplied, lapses_in }
import ./helpers/samples { corrected, corrections, for_created, genesis, hand, marks, wordings }
import ./helpers/scribes { Act, Base, Index, numbered, with_hand }

fn fresh_notes(edition: Edition, base: Str) -> List<Text> {
  rebase(edition, base, :latin).notes.lines().map(line => copy line)
}

test "fresh notes show what each corrector did, around any base" {
  source = corrected(corrections.join("\n"))
  expect fresh_notes(source, "A") == corrections[..3] + ["and the earth] B lac."]

  around_b2 = rebase(source, "B2", :latin)
  expect around_b2.hands == source.hands
  expect around_b2.passage == "In the start God formed the and the earth"
  expect around_b2.notes.lines() == [
    "start] A C: beginning",
    "formed] A C: created; B: made; B2 txt.",
    "the (2)] A B3 C add.: heaven",
    "and the earth] B lac.",
  ]

  expect marks(around_b2) == [false, false, false, true]

  around_b = rebase(source, "B", :latin)
  expect around_b.passage == around_b2.passage.replace("formed", "made")
  expect around_b.notes
    == around_b2.notes.replace(around_b2.notes.lines()[1], "made] A C: created; B2: formed")
}

test "the txt. that sets an addition aside stands in the addition's note" {
  note = "God] B add.: alone; B2 txt."
  expect fresh_notes(corrected(note), "A") == [note]
  expect fresh_notes(corrected(note), "B") == ["alone] A B2 C om."]
}

test "a gap that the base sets aside isn't marked as its own" {
  source = corrected("created] B dam.; B2: made\n")
  expect rebase(source, "B", :latin) == Edition { ..source, base: "B" }

  fresh = rebase(source, "B2", :latin)
  expect fresh.passage == for_created("made")
  expect fresh.notes == "made] A C: created; B dam.; B2 txt.\n"
  expect marks(fresh) == [false]
}

test "fresh notes say txt. in the chosen language, and never for a plain copy" {
  source = Edition {
    sigla: ["א", "ב", "ב2"],
    base: "א",
    passage: "ויאמר אלהים יהי אור",
    notes: "אלהים] ב ליתא; ב2 כבפנים\n",
    hands: [hand("ב2", "ב")],
  }

  expect rebase(source, "א", :hebrew) == source
  expect rebase(source, "ב", :hebrew).notes == "ויאמר] א ב2 נוסף: אלהים\n"
  expect wordings(corrected("created] C txt.")) == wordings(corrected(""))
  expect fresh_notes(corrected("created] C txt."), each("A", "C")).is_empty()
}

test "a hand isn't named for a variant that the editor repeated for it" {
  expect fresh_notes(corrected("created] B B2 B3: made\nearth] B B3 lac."), "A")
    == ["created] B: made", "earth] B lac."]
}

test "a txt. is divided so that a later hand isn't named for the rest of it" {
  source = corrected("God created] B: he made; B2 txt.\nGod] B3 txt.\ncreated] B3: formed")
  expect fresh_notes(source, "A")
    == ["God] B2 txt.", "God created] B: he made", "created] B2 txt.; B3: formed"]
}

test "a hand may go back to an empty passage" {
  source = corrected("In … earth] B: x; B2 om.")
  expect fresh_notes(source, "B2") == ["] A C: {genesis}; B: x; B2 txt."]
}

test "a hand isn't named for a gap that it takes over, though the base's notes are divided differently" {
  source = corrected("God] B add.: [dam.]\nGod] C: the Lord\nearth] B2: land")
  expect fresh_notes(source, "B") == ["God] B: God [dam.]; C: the Lord", "earth] B2: land"]
}

test "a hand isn't named for the same words in other notes" {
  notes = each(
    "God created] B2: he made\nGod] B: he\ncreated] B: made",
    "created] B2: made\nGod] B2: he\nGod] B: he made\ncreated] B om.",
    "God] B: he; B add.: made; B2: he made\ncreated] B om.",
  )

  expect not rebase(corrected(notes), each("A", "B", "B2"), :latin).notes.contains("B2")
}

test "a hand's move of a lost word stays in one note, though its copy has the same words" {
  notes = "God] B om.; C dam.\nheaven] B: heaven God\nGod … heaven] B2: created the heaven God"
  expect fresh_notes(corrected(notes), "A")
    .has("God created the heaven] B2: created the heaven God")
}

test "a hand that calls other words lost is named, though it reads the same" {
  notes = ["God] B lac.", "God created] B2 lac.", "created] B om."]
  expect fresh_notes(corrected(notes.join("\n")), "A").join("\n") == notes.join("\n")
}

test "an addition quotes the next word, if that saves naming a hand for what it shares" {
  kept = ["God] B2: Lord", "created] B praem.: then"].join("\n")
  expect fresh_notes(corrected(kept), "A").join("\n") == kept

  expect fresh_notes(corrected("God] B add.: alone; B2 txt.; C: Lord"), "C")
    == ["Lord] A B: God", "created] B praem.: alone; B2 txt."]
  expect fresh_notes(corrected("In] B praem.: And; B add.: truth; B2 txt.; B2 praem.: And"), "A")
    == ["In] B praem.: And", "the (1)] B praem.: truth; B2 txt."]
}

// README.md gives this as a limit.
test "a hand repeats a variant if nothing else can set an addition aside" {
  expect fresh_notes(corrected("earth] B: land; B add.: below; B2: land"), "A")
    == ["earth] B B2: land", "earth] B add.: below"]
  expect fresh_notes(corrected("God] B: he; B add.: alone; B2: he\ncreated] B lac."), "A")
    == ["God] B B2: he", "God] B add.: alone", "created] B lac."]
}

test "a hand's omission doesn't go under the gap of a copy that has the same words in one variant" {
  notes = [
    "beginning] B lac.",
    "God created the] B: he",
    "God] B2: he",
    "created the] B2 om.",
    "beginning God] C om.",
  ]

  expect fresh_notes(corrected(notes.join("\n")), "C")
    == ["the (1)] A add.: beginning God; B2 add.: [lac.] he", "created the] B: [lac.] he; B2 om."]
}

type Bases = List<Scribe> where it.size <= 3

test "an edition can be rewritten around any copy or hand, and names a hand only where it has to" (
  drawn: List<Drawn>,
  first: Scribe,
  rest: Bases,
  language: Language,
) {
  notes = sound(drawn)
  var current = drawn_edition(notes, :a)
  for base in [first].list() + rest {
    current = rebase(current, base.siglum, language)
    expect reconstruct(current).map(wording => wording.tokens)
      == Scribe.all.map(scribe => plain_wording(notes, scribe))

    for variant in current.notes.lines().flat_map(line => parse_note(line).variants) {
      expect not variant.is_as_quoted or not variant.sigla.any(siglum => siglum is "A" | "B" | "C")
    }

    for shorter in with_one_name_less(current) {
      expect (shorter.collate() catch _ { continue }) != current.collate()
    }
  }
}

test "a hand that no note names is never named by fresh notes" (
  drawn: List<Drawn>,
  is_named: [Bool; 6],
  bases: Bases,
) {
  silent = Scribe.all.filter(each => each.corrects != "" and not is_named[Int(each)])
  var current = drawn_edition(sound(drawn.filter(note => not silent.has(note.scribe))), :a)
  for base in bases { current = rebase(current, base.siglum, :latin) }
  for base in Scribe.all {
    fresh = rebase(current, base.siglum, :latin)
    expect not silent.any(hand => names(fresh, hand))
  }
}

fn expect_hands_change_nothing(drawn: [Drawn], base: Scribe) {
  source = drawn_edition(sound(drawn.filter(note => note.scribe.corrects == "")), :a)
  plain = rebase(Edition { ..source, sigla: ["A", "B", "C"], hands: [] }, base.siglum[..1], :latin)
  fresh = rebase(source, base.siglum, :latin)
  expect (fresh.passage, fresh.notes) == (plain.passage, plain.notes)
}

test "declaring hands that no note names changes no fresh note" (drawn: List<Drawn>, base: Scribe) {
  expect_hands_change_nothing(drawn, base)
}

// Each of these has notes that were once divided differently for the base and for its hand.
test "a hand beside the base's gap changes no fresh note" {
  expect_hands_change_nothing(
    each(
      [
        Drawn { first: 0, extra: 0, scribe: :c, kind: :transpose },
        Drawn { first: 0, extra: 0, scribe: :b, kind: :tear },
      ].list(),
      [
        Drawn { first: 0, extra: 1, scribe: :b, kind: :transpose },
        Drawn { first: 1, extra: 0, scribe: :b, kind: :tear },
      ].list(),
      [
        Drawn { first: 1, extra: 0, scribe: :b, kind: :transpose },
        Drawn { first: 0, extra: 1, scribe: :b, kind: :tear },
        Drawn { first: 0, extra: 0, scribe: :b, kind: :tear },
        Drawn { first: 1, extra: 0, scribe: :b, kind: :prefix },
      ].list(),
    ),
    each(Scribe.all),
  )
}

test "a hand's lost words stay lost and are supplied, whether its gaps are its own or taken over" (
  acts: List<(Act, Act, Act)>,
  places: List<Index>,
  bases: [Base; 2],
) {
  source = with_hand(numbered(acts), at => places.has(at % 12))
  expect lapses_in(source, bases) == []
  expect_lost_words_are_supplied(source, bases)
}

test "a hand gets the notes of what it corrects in a part of the passage that it didn't touch" (
  touched: List<(Act, Act, Act)>,
  untouched: List<(Act, Act, Act)>,
  is_touched_first: Bool,
  bases: [Base; 2],
) {
  (before, after) = if is_touched_first { (touched, untouched) } else { (untouched, touched) }

  // Every scribe has the middle one of these words, unless a change goes on over all three.
  acts = before + List.filled(3, (Act.keep, Act.keep, Act.keep)) + after
  var current = with_hand(numbered(acts), at => (at <= before.size) == is_touched_first)
  middle = current.passage[before.size + 1]
  if current.witnesses.any(each => change_at(each, before.size + 1) is not none) { return }
  for base in bases {
    current = rebasing.rebase(current, base)
    border = current.passage.find(middle) else panic("every scribe has it")
    parts = current.witnesses[1..3].map(
      witness => witness.changes.filter(each => (each.span.start <= border) != is_touched_first)
    )

    expect parts[0] == parts[1]
  }
}
