// Reads an edition: anchors each note in the passage, and sorts out what it says of each copy.

import unicode
import ../core/anchoring { Concordance }
import ../core/collation { Collation }
import ../core/problem { Problem }
import ../core/wording { Change, Span, Token, has_gap }
import ../core/words { Word }
import ./hands { Hand }
import ./mentions { Copies, Mention, are_sorted_out, are_sound, is_to_blame }
import ./notation { Place }
import ./parsing { Note, Variant, parse_note }

// `sigla` names every copy and hand, including the base. `notes` has one note on each line.
pub data Edition {
  sigla: List<Text>,
  base: Text,
  passage: Text,
  notes: Text,
  hands: List<Hand> = [],
}

// Where the note on `line` is anchored, in bytes of the passage. If it gives the base a gap, the
// page shouldn't show that stretch as if the base were whole there.
pub data Anchor { line: Size, start: Size, end: Size, base_has_gap: Bool }

data AnchoredNote { line: Size, span: Span, variants: List<Variant> }

pub fn Edition.collate(self) -> Collation fails Problem {
  claim if succeeds { not has_gap(result.passage) }

  // A note that says a copy agrees leaves no trace, which could run the others' notes together.
  claim if succeeds {
    every witness in result.witnesses, change in witness.changes {
      change.reading != wording.stretch(result.passage, change.span.start, change.span.end)
    }
  }

  // A line that can't be read or anchored stops it, with that line's problem.
  claim if @copies() returns _ and @passage_words() returns found {
    if @anchored_notes(found) fails problem { fails Problem(given) and given == problem }
  }

  // Once each note is read and anchored, the edition is accepted just if the notes are sound. Each
  // copy then has the changes of the notes that name it, and otherwise the line at fault is given.
  claim if @copies() returns listed
      and @passage_words() returns found
      and @anchored_notes(found) returns notes {
    spec passage = found.map(word => Token.word(word.text))
    succeeds == are_sound(listed, passage, said_in(passage, notes))
      and if succeeds {
        result.passage == passage
          and are_sorted_out(result.witnesses, listed, passage, said_in(passage, notes))
      }
      and if fails Problem(problem) {
        is_to_blame(problem, listed, passage, said_in(passage, notes))
      }
  }

  copies = @copies()
  passage_words = @passage_words()
  notes = @anchored_notes(passage_words)
  passage = passage_words.map(word => Token.word(word.text))
  Collation { passage, witnesses: mentions.sort_out(copies, passage, mentions_in(passage, notes)) }
}

pub fn Edition.anchors(self) -> List<Anchor> fails Problem {
  collation = @collate()  // Notes that contradict each other mustn't reach the page.

  passage = @passage_words()
  notes = @anchored_notes(passage)
  gap_lines = mentions.base_gap_lines(@copies(), mentions_in(collation.passage, notes))
  notes.map(note => {
    quoted = passage[note.span.start..note.span.end]
    (start, end) = if quoted.is_empty() {
      (0, 0)
    } else {
      (quoted[0].start, quoted[quoted.size - 1].end)
    }

    Anchor { line: note.line, start, end, base_has_gap: gap_lines.has(note.line) }
  })
}

fn Edition.copies(self) -> Copies {
  claim if succeeds { @sigla.all_distinct(siglum => siglum) and @sigla.has(@base) }
  claim if succeeds {
    result.sigla == @sigla
      and result.base == @base
      and result.corrects == hands.corrected(@sigla, @hands)
  }

  var seen = Set<Text>()
  for siglum in @sigla {
    if not notation.is_siglum(siglum) { fail Problem(:invalid_siglum, siglum) }
    if seen.has(siglum) { fail Problem(:duplicate_siglum, siglum) }
    seen.add(siglum)
  }

  if not @sigla.has(@base) { fail Problem(:unknown_siglum, @base) }
  Copies { sigla: @sigla, corrects: hands.corrected(@sigla, @hands), base: @base }
}

fn Edition.passage_words(self) -> List<Word> {
  passage = words.split(@passage)
  for word in passage {
    if notation.looks_like_gap(word.text) { fail Problem(:misplaced_gap, word.text) }
  }

  passage
}

fn Edition.anchored_notes(self, passage: [Word]) -> List<AnchoredNote> {
  spec read = read_lines(
    words.without_direction_marks(@notes).lines(),
    Concordance(passage.map(word => word.text)),
  )

  claim if succeeds { result == read }
  claim if fails Problem(given) { read fails problem and problem == given }

  concordance = Concordance(passage.map(word => word.text))
  read_lines(words.without_direction_marks(@notes).lines(), concordance)
}

fn read_lines(lines: [Str], concordance: Concordance) -> List<AnchoredNote> fails Problem {
  // No line is skipped unless it's blank.
  claim if succeeds {
    result.map(note => Int(note.line)) == written_lines(lines, lines.size)
  }

  claim if succeeds {
    every note in result {
      1 <= note.line <= lines.size
        and parse_note(lines[note.line - 1]) returns parsed
        and note.variants == parsed.variants
        and is_anchored(parsed, concordance, note.span)
    }
  }

  // The line that's refused is one that can't be parsed, or can't be anchored.
  claim if fails Problem(problem) {
    written_lines(lines, lines.size).has(problem.line)
      and 1 <= problem.line <= lines.size
      and if parse_note(lines[problem.line - 1]) returns parsed {
        quoted_span(parsed, concordance) fails _
      }
  }

  var notes = List<AnchoredNote>()
  for index, text in lines {
    if unicode.trim(text).is_empty() { continue }
    line = index + 1
    note = parse_note(text) catch problem { fail Problem { ..problem, line } }
    span = quoted_span(note, concordance) catch problem { fail Problem { ..problem, line } }
    notes.push(AnchoredNote { line, span, variants: note.variants })
  }

  notes
}

fn quoted_span(note: Note, concordance: Concordance) -> Span fails Problem {
  claim if succeeds { is_anchored(note, concordance, result) }

  quotation = note.quotation else {
    if concordance.is_empty() { return Span { start: 0, end: 0 } }
    fail Problem(:malformed_note, "]")
  }

  concordance.anchor(quotation) catch failure {
    match failure {
      :not_found => fail Problem(:quotation_not_found, note.quoted)
      :ambiguous => fail Problem(:ambiguous_quotation, note.quoted)
    }
  }
}

fn mentions_in(passage: [Token], notes: [AnchoredNote]) -> List<Mention> {
  claim result == said_in(passage, notes)

  notes.flat_map(note => note.variants.flat_map(variant => variant.sigla.map(siglum => Mention {
    line: note.line,
    siglum,
    change: Change {
      span: changed_span(note.span, variant.place),
      reading: if variant.is_as_quoted { note.span.of(passage) } else { variant.reading },
    },
    adds: variant.place is not :instead,
    leads: variant.place is :before and note.span.size() > 0,
  })))
}

fn changed_span(quoted: Span, place: Place) -> Span {
  match place {
    :instead => quoted
    :before => Span { start: quoted.start, end: quoted.start }
    :after => Span { start: quoted.end, end: quoted.end }
  }
}

// What each variant of each note says of each copy that it names.
spec fn said_in(passage: [Token], notes: [AnchoredNote]) -> [Mention] {
  require passage.size <= Size.max_items()

  notes.flat_map(
    note => note.variants.flat_map(
      variant => variant.sigla.map(siglum => said(passage, note, variant, siglum))
    )
  )
}

spec fn said(passage: [Token], note: AnchoredNote, variant: Variant, siglum: Text) -> Mention {
  require passage.size <= Size.max_items()

  start = if variant.place is :after { note.span.end } else { note.span.start }
  end = if variant.place is :before { note.span.start } else { note.span.end }
  reading = if variant.is_as_quoted {
    wording.stretch(passage, note.span.start, note.span.end)
  } else {
    variant.reading
  }

  Mention {
    line: note.line,
    siglum,
    change: Change { span: Span { start, end }, reading },
    adds: variant.place is :before | :after,
    leads: variant.place is :before and note.span.start < note.span.end,
  }
}

// The numbers of the lines up to `last` that aren't blank.
spec fn written_lines(lines: [Str], last: Int) -> [Int] {
  claim every line: Int {
    result.has(line)
      == (1 <= line <= last <= lines.size and not unicode.trim(lines[line - 1]).is_empty())
  }

  if last <= 0 or last > lines.size { return [] }
  written_lines(lines, last - 1)
    + if unicode.trim(lines[last - 1]).is_empty() { [] } else { [last] }
}

spec fn is_anchored(note: Note, concordance: Concordance, span: Span) -> Bool {
  quotation = note.quotation else return concordance.is_empty() and span.end == 0
  concordance.anchor(quotation) returns place and place == span
}
