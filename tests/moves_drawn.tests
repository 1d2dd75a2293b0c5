// Follows a lost word through drawn transpositions, with the words written in several ways.

import unicode
import ../core/collation { Collation }
import ../core/helpers { change }
import ../core/rebasing
import ../core/wording { Change, Span, Token, has_gap }
import ./helpers/collations { is_lost }
import ./helpers/scribes { Act, Index, Length, Transposition, numbered, overrule }

type Scribe = Int where 0 <= it < 3

// Twelve words, where the scribes keep all but these.
fn sparse(slips: [(Index, Scribe, Act)]) -> Collation {
  var acts = List.filled(12, [Act.keep; 3])
  for (at, scribe, act) in slips { acts[at][scribe] = act }
  numbered(acts.map(each => (each[0], each[1], each[2])))
}

// Whether the passage has this word, and the copy has a gap for it wherever it stands.
fn is_lost_throughout(collation: Collation, index: Size, word: Token) -> Bool {
  witness = collation.witnesses[index]
  collation.passage.has(word)
    and List
      .filled_by(collation.passage.size, at => at)
      .all(at => collation.passage[at] != word or is_lost(witness, at))
}

// The ways to write the word that has a number between these.
table Style | before: Str        | after: Str {
  plain     | "wא"               | ""
  capital   | "Wא"               | ""
  pointed   | "wא\u{5b8}\u{591}" | ""
  stopped   | "wא"               | "."
  verse_end | "wא"               | "׃"
  quoted    | "“wא"              | ",”"
}

// Rewrites each word of the passage and of the readings, given how many came before it.
fn rewritten(take source: Collation, write: fn(Str, Int) -> Text) -> Collation {
  var count = 0
  rewrite(edit source.passage, edit count, write)
  for edit witness in source.witnesses {
    for edit each in witness.changes { rewrite(edit each.reading, edit count, write) }
  }

  source
}

fn rewrite(edit words: List<Token>, edit count: Int, write: fn(Str, Int) -> Text) {
  for edit token in words {
    if token is :word(text) { token = :word(write(text, count)) }
    count += 1
  }
}

fn as_numbers(source: Collation) -> Collation {
  rewritten(source, (word, _) => unicode.trim_where(word, char => not char.is_digit()))
}

// Writes the words in each of these styles in turn.
fn in_styles(source: Collation, styles: [Style]) -> Collation {
  rewritten(source, (number, count) => {
    style = styles[count % styles.size]
    "{style.before}{number}{style.after}"
  })
}

fn expect_moved_word_stays_lost(
  slips: [(Index, Scribe, Act)],
  of_b: Transposition,
  of_d: Transposition?,
  lost: Index,
  styles: [Style],
) {
  var source = sparse(slips)
  move = of_b.change(source.passage)
  overrule(edit source.witnesses[1], move)
  if of_d is some(other) {
    overrule(edit source.witnesses[3], other.change(source.passage))
  }

  at = move.span.start + lost % move.span.size()
  word = source.passage[at]
  if not is_lost(source.witnesses[2], at) {
    overrule(edit source.witnesses[2], change(at, at + 1, "?"))
  }

  written = in_styles(source, styles)
  for first, own in source.witnesses {
    halfway = rebasing.rebase(written, first)
    between = as_numbers(halfway)
    if not between.passage.has(word) { continue }
    for note in between.witnesses[1].changes.filter(each => each.reading.has(word)) {
      expect note.span.of(between.passage).has(word)
    }

    for last, witness in source.witnesses {
      // The copy's gap may have grown over the word, so that its passage repeats it.
      may_repeat = last != 1
        and own.changes.any(each => each.reading.has(word))
        and witness.changes.any(each => has_gap(each.reading))
      fresh = as_numbers(rebasing.rebase(halfway, last))
      if fresh.passage.has(word) and not may_repeat { expect is_lost_throughout(fresh, 2, word) }
    }
  }
}

test "trying another base first never makes a copy omit a lost word that one reading moves" (
  slips: List<(Index, Scribe, Act)>,
  of_b: Transposition,
  of_d: Transposition?,
  lost: Index,
) {
  expect_moved_word_stays_lost(slips, of_b, of_d, lost, [Style.plain])
}

test "a lost word that one reading moves stays lost, whatever its points, punctuation or case" (
  slips: List<(Index, Scribe, Act)>,
  of_b: Transposition,
  of_d: Transposition?,
  lost: Index,
  styles: [Style; 17],
) {
  expect_moved_word_stays_lost(slips, of_b, of_d, lost, styles)
}

test "a moved word stays lost though the base that's tried first has another that's spelled alike" (
  of_b: Transposition,
  lost: Index,
  before: Length,
  after: Length,
  place: Index,
  replaces: Bool,
  styles: [Style; 17],
) {
  var source = sparse([])
  move = of_b.change(source.passage)
  at = move.span.start + lost % move.span.size()
  word = source.passage[at]
  overrule(edit source.witnesses[1], move)
  overrule(edit source.witnesses[2], change(max(at - before, 0), min(at + 1 + after, 12), "#"))

  span = Span { start: place, end: if replaces { place + 1 } else { place } }
  overrule(edit source.witnesses[3], Change { span, reading: [word] })
  for written in [source, in_styles(source, styles)] {
    expect is_lost_throughout(as_numbers(rebasing.rebase(rebasing.rebase(written, 3), 1)), 2, word)
  }
}
