// Reads an edition: anchors each note in the passage, and sorts out what it says of each copy.

import unicode
import ../core/anchoring { Concordance }
import ../core/collation { Collation, Witness }
import ../core/problem { Problem }
import ../core/wording { Change, Span, Token, has_gap }
import ../core/words { Word }
import ./notation { Place }
import ./parsing { Note, Variant, parse_note }

// `sigla` names every copy, including the base. `notes` has one note on each line.
pub data Edition { sigla: List<Text>, base: Text, passage: Text, notes: Text }

// Where the note on `line` is anchored, in bytes of the passage. If it gives the base a gap, the
// page shouldn't show that stretch as if the base were whole there.
pub data Anchor { line: Size, start: Size, end: Size, base_has_gap: Bool }

data AnchoredNote { line: Size, span: Span, variants: List<Variant> }

// What one line says of one copy. `leads` is true of an addition that goes with the word after it.
data Mention { line: Size, change: Change, leads: Bool }

pub fn Edition.collate(self) -> Collation fails Problem {
  @check_sigla()
  passage_words = @passage_words()
  notes = @anchored_notes(passage_words)
  passage = passage_words.map(word => Token.word(word.text))

  var mentions = Map.of(@sigla, siglum => (siglum, List<Mention>()))
  for note in notes {
    line = note.line
    for variant in note.variants {
      change = Change { span: changed_span(note.span, variant.place), reading: variant.reading }
      for siglum in variant.sigla {
        if siglum == @base and not suits_base(passage, change) {
          fail Problem { reason: :base_differs, subject: siglum, line }
        }

        edit own = mentions.get(siglum)
          else fail Problem { reason: :unknown_siglum, subject: siglum, line }
        own.push(Mention { line, change, leads: variant.place is :before and note.span.size() > 0 })
      }
    }
  }

  witnesses = mentions.map((siglum, own) => Witness { siglum, changes: in_order(siglum, own) })
  Collation { passage, witnesses }
}

pub fn Edition.anchors(self) -> List<Anchor> fails Problem {
  _ = @collate()  // Notes that contradict each other mustn't reach the page.

  passage = @passage_words()
  @anchored_notes(passage).map(note => {
    quoted = passage[note.span.start..note.span.end]
    (start, end) = if quoted.is_empty() {
      (0, 0)
    } else {
      (quoted[0].start, quoted[quoted.size - 1].end)
    }

    base_has_gap = note.variants.any(each => each.sigla.has(@base) and has_gap(each.reading))
    Anchor { line: note.line, start, end, base_has_gap }
  })
}

fn Edition.check_sigla(self) {
  var seen = Set<Text>()
  for siglum in @sigla {
    if not notation.is_siglum(siglum) { fail Problem(:invalid_siglum, siglum) }
    if seen.has(siglum) { fail Problem(:duplicate_siglum, siglum) }
    seen.add(siglum)
  }

  if not seen.has(@base) { fail Problem(:unknown_siglum, @base) }
}

fn Edition.passage_words(self) -> List<Word> {
  passage = words.split(@passage)
  for word in passage {
    if notation.looks_like_gap(word.text) { fail Problem(:misplaced_gap, word.text) }
  }

  passage
}

fn Edition.anchored_notes(self, passage: [Word]) -> List<AnchoredNote> {
  concordance = Concordance(passage.map(word => word.text))
  var notes = List<AnchoredNote>()
  for index, text in words.without_direction_marks(@notes).lines() {
    if unicode.trim(text).is_empty() { continue }
    line = index + 1
    note = parse_note(text) catch problem { fail Problem { ..problem, line } }
    span = quoted_span(note, concordance) catch problem { fail Problem { ..problem, line } }
    notes.push(AnchoredNote { line, span, variants: note.variants })
  }

  notes
}

fn quoted_span(note: Note, concordance: Concordance) -> Span fails Problem {
  quotation = note.quotation else {
    if concordance.is_empty() { return Span { start: 0, end: 0 } }
    fail Problem(:malformed_note, "]")
  }

  concordance.anchor(quotation) catch failure {
    match failure {
      :not_found => fail Problem(:quotation_not_found, note.quoted)
      :ambiguous => fail Problem(:ambiguous_quotation, note.quoted)
    }
  }
}

fn changed_span(quoted: Span, place: Place) -> Span {
  match place {
    :instead => quoted
    :before => Span { start: quoted.start, end: quoted.start }
    :after => Span { start: quoted.end, end: quoted.end }
  }
}

fn suits_base(passage: [Token], change: Change) -> Bool {
  has_gap(change.reading) or change.reading == passage[change.span.start..change.span.end]
}

// Returns a copy's changes in the passage's order. Between two words, what's added after the first
// comes ahead of what's added before the second.
fn in_order(siglum: Str, mentions: [Mention]) -> List<Change> fails Problem {
  sorted = mentions.sorted_by(each => (each.change.span.start, each.change.span.end, each.leads))
  for at in 1..sorted.size {
    if conflict(sorted[at - 1], sorted[at]) {
      line = max(sorted[at - 1].line, sorted[at].line)
      fail Problem { reason: :conflicting_notes, subject: siglum, line }
    }
  }

  sorted.map(mention => mention.change)
}

// Two additions on the same side of a word conflict too, since their order would be a guess.
fn conflict(first: Mention, second: Mention) -> Bool {
  first.change.span.end > second.change.span.start
    or (first.change.span == second.change.span and first.leads == second.leads)
}
