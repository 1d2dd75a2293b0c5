// Which places a quotation fits. notes/edition.tests also draws passages for this.

import ../apparatus { rebase }
import ../core/problem { Problem }
import ./helpers/samples { refusal, sample, words_of_b }

test "a quotation occurs twice though a paseq stands in one of its places" {
  passage = "ויברא אלהים את־התנינם ויברא אלהים ׀ את־האדם"
  expect refusal(sample(passage, ["אלהים את] B om."]))?.reason == :ambiguous_quotation
  expect rebase(sample(passage, ["אלהים את (2)] B om."]), "B", :latin).passage
    == "ויברא אלהים את־התנינם ויברא האדם"
}

test "a word occurs twice though no space sets one of them apart" {
  first = each("את־(האור)", "את־\u{2060}האור", "את\u{2010}האור", "טוב—האור", "טוב׃האור")
  expect refusal(sample("{first} כי האור", ["האור] B om."]))?.reason == :ambiguous_quotation
}

test "a word occurs twice though one of them follows a mark that ends a word" {
  before = each("טוב", "מה") + "{each("׀?׃,;:!־-‐‑‒–—―".char_list())}"
  expect refusal(sample("{before}אור ויהי אור", ["אור] B om."]))?.reason == :ambiguous_quotation
}

test "a full stop or a verse number with no space after it hides an occurrence" {
  expect words_of_b(sample("light.And light", ["light] B om."])) == "light.And"
  expect words_of_b(sample("And God said ²And there was", ["And] B om."]))
    == "God said ²And there was"
  expect refusal(sample("And God said 2 And there was", ["And] B om."]))
    == Problem { reason: :ambiguous_quotation, subject: "And", line: 1 }
}

test "a word occurs twice though one of them has a ligature or a wide letter" {
  first = each("\u{fb4f}", "\u{fb21}ל", "א\u{fb25}")
  expect refusal(sample("{first} משה אל אהרן", ["אל] B om."]))?.reason == :ambiguous_quotation
}

test "a word occurs twice though one of them has a Yiddish ligature" {
  passage = "\u{5f0}אס איז וואס"
  expect refusal(sample(passage, ["וואס] B ליתא"]))?.reason == :ambiguous_quotation
  expect words_of_b(sample(passage, ["\u{5f0}אס (2)] B ליתא"])) == "\u{5f0}אס איז"
}

test "a word occurs twice though its geresh is typed in two ways" {
  expect refusal(sample("ה‘ הוא ה׳", ["ה׳] B om."]))?.reason == :ambiguous_quotation
}

test "an abbreviation isn't anchored at a word that only has its letters" {
  expect refusal(sample("ויאמר אל משה", [`א"ל] B om.`]))
    == Problem { reason: :quotation_not_found, subject: `א"ל`, line: 1 }

  passage = "ויאמר אל משה א\u{05f4}ל רבי"
  expect words_of_b(sample(passage, ["{each(`א"ל`, "א”ל", "א''ל")}] B om."])) == "ויאמר אל משה רבי"
  expect refusal(sample(passage, [`א"ל (2)] B om.`]))?.reason == :quotation_not_found
}

test "a quotation without gershayim fits an abbreviation, whose fresh note needs no number" {
  passage = "ויאמר אל משה א\u{05f4}ל רבי"
  expect refusal(sample(passage, ["אל] B om."]))?.reason == :ambiguous_quotation
  expect rebase(sample(passage, ["אל (2)] B: אמר"]), "A", :latin).notes == "א\u{05f4}ל] B: אמר\n"
}

test "quotation marks around a word aren't gershayim" {
  edition = sample(`he said "light" and light`, [`"light"] B om.`])
  expect refusal(edition)?.reason == :ambiguous_quotation
}
