// A lost word that's written differently once it's moved.

import ../core/wording { has_gap }
import ../notes/edition { Edition }
import ./helpers/samples { by_way_of, of_four }

// Whether the passage has this word at this index, under a gap of C's.
fn is_lost_in_c(edition: Edition, at: Int, word: Str) -> Bool {
  collation = edition.collate()
  collation.passage[at] == :word(word)
    and collation.witnesses[2].changes.any(
      change => change.span.start <= at < change.span.end and has_gap(change.reading)
    )
}

fn each_way_to_b(source: Edition) -> Edition { by_way_of(each("B", "A B", "C B", "D B"), source) }

test "a moved word stays lost though it leaves a sof pasuq behind" {
  notes = ["ברא … הארץ] B: הארץ ברא אלהים את השמים ואת׃", "ואת הארץ] C dam."]
  expect is_lost_in_c(each_way_to_b(of_four("ברא אלהים את השמים ואת הארץ׃", notes)), 0, "הארץ")
}

test "a moved word stays lost though its case changes" {
  notes = ["God … earth] B: Created the heaven and the earth god", "God] C dam."]
  expect is_lost_in_c(
    each_way_to_b(of_four("God created the heaven and the earth", notes)),
    6,
    "god",
  )
}

test "a word that's moved as it's written stays lost, though another differs from it only in case" {
  notes = ["And (1) … earth] B: God made heaven and earth And", "And (1)] C dam."]
  expect is_lost_in_c(each_way_to_b(of_four("And God made heaven and earth", notes)), 5, "And")
}

const moses = "And Moses spoke to all the people today."
const move = "Moses … today] B: today Moses spoke to all the people."

test "a moved word stays lost though it leaves a full stop behind" {
  source = of_four(moses, [move, each("all … today] C lac.", "today] C dam.")])
  expect is_lost_in_c(each_way_to_b(source), 1, "today")
}

test "such a move stays in one note only if the word is lost" {
  expect by_way_of("A", of_four(moses, [move, "today] C dam."])).notes.lines()
    == ["Moses spoke … people today.] B: today Moses spoke to all the people.", "today.] C dam."]

  expect by_way_of("A", of_four(moses, [move])).notes.lines()
    == ["And] B add.: today", "people today.] B: people."]
}

test "a word that the copy legibly has just as the new base does isn't taken for lost" {
  source = of_four("בְּרֵאשִׁית בָּרָא", ["בראשית ברא] B: בראשית ברא; C: בראשית [dam.]"])
  expect by_way_of("B", source).notes.lines().has("ברא] C dam.")
  expect by_way_of("B C", source).passage == "בראשית ברא"
}

test "a word isn't a lost one if only one of the two has a geresh or gershayim" {
  (lost, added) = each(("אל", "א\"ל"), ("אל׳", "אל"), ("א\"ל", "אל׳"))
  source = of_four("ויאמר משה לבני ישראל {lost}", [
    "ויאמר … {lost}] B: {added} ויאמר משה לבני ישראל",
    "{lost}] C dam.",
  ])
  expect by_way_of("A B", source).notes.lines()[0] == "{added}] A C D om."
}
