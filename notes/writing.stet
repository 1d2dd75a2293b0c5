// Writes a collation out as an edition.

import ../core/collation { Collation }
import ../core/wording { Change, Span, Token, has_gap, has_word, touching }
import ../core/words
import ./corrections { Correction }
import ./edition { Edition }
import ./hands { Hand }
import ./notation { Keyword, Language, Place }
import ./quoting { Quoter }

// The changes that one note gives, each with the copies that share it.
type Readings = Map<Change, List<Text>>

// A copy may have only one addition in each place, as it does after a change of base.
pub fn write_edition(source: Collation, base: Str, language: Language) -> Edition {
  require source.witnesses.any(witness => witness.siglum == base)
  claim result.base == base

  passage = source.passage.map(token => {
    :word(word) = token else panic("a passage has no gaps")
    copy word
  })

  quoter = Quoter(passage)
  var notes = ""
  for (span, readings) in readings_by_span(source, base) {
    quoted = quoted_for(span, passage.size)
    variants = readings.map((change, sigla) => {
      if change.reading == change.span.of(source.passage) {
        "{sigla.join(" ")} {Keyword.as_quoted.text(language)}"
      } else {
        variant(sigla, place_of(change.span, quoted), change.reading, language)
      }
    })

    notes.add("{quoter.quote(quoted)}] {variants.join("; ")}\n")
  }

  sigla = source.witnesses.map(witness => witness.siglum)
  hands = source.witnesses.filter_map(witness => Hand {
    siglum: witness.siglum,
    corrects: sigla[try witness.corrects],
  })

  Edition { sigla, base, passage: words.join(passage), notes, hands }
}

fn readings_by_span(source: Collation, base: Str) -> List<(Span, Readings)> {
  own = source.witnesses.first_where(witness => witness.siglum == base)
    else panic("the base is one of the copies")
  corrected = corrections.find(source, place => word_for(place, own.changes, source.passage.size))
  var spans = Map<Span, Readings>()
  for at, witness in source.witnesses {
    if witness.corrects is none {
      for change in witness.changes {
        add(edit spans, note_span(change.span, own.changes), change, witness.siglum)
      }
    }

    for each in corrected[at] {
      add(edit spans, correction_span(each, own.changes), each.change, witness.siglum)
    }
  }

  var in_order = spans.map((span, readings) => (span, readings))
  in_order.sort_by(((span, _)) => (span.start, span.end))
  in_order
}

fn add(edit spans: Map<Span, Readings>, span: Span, change: Change, siglum: Str) {
  spans.get_or_insert(span, Map()).get_or_insert(change, []).push(siglum)
}

// A `txt.` stands in the note on the addition that it undoes, unless that's the note on a gap.
fn correction_span(correction: Correction, own: [Change]) -> Span {
  if correction.undoes is some(place) and note_span(place, own) == place { return place }
  note_span(correction.change.span, own)
}

// What a copy adds at either end of the base's partly legible reading may be what the base has
// lost, so it goes in that note.
fn note_span(span: Span, own: [Change]) -> Span {
  if span.size() > 0 { return span }
  for each in touching(own, span) {
    if has_gap(each.reading) and has_word(each.reading) and span.is_end_of(each.span) {
      return each.span
    }
  }

  span
}

// The word that an addition in this place belongs to, as its note is written.
fn word_for(place: Span, own: [Change], passage_size: Size) -> Span {
  match place_of(place, quoted_for(note_span(place, own), passage_size)) {
    :before => Span { ..place, end: place.end + 1 }
    :after => Span { ..place, start: place.start - 1 }
    :instead => place
  }
}

// An addition quotes the word before it, or at the start of the passage, the word after it.
fn quoted_for(span: Span, passage_size: Size) -> Span {
  if span.size() > 0 or passage_size == 0 { return span }
  if span.start == 0 { return Span { start: 0, end: 1 } }
  Span { start: span.start - 1, end: span.start }
}

fn place_of(span: Span, quoted: Span) -> Place {
  if span == quoted { :instead } else if span.start == quoted.start { :before } else { :after }
}

fn variant(sigla: [Text], place: Place, tokens: [Token], language: Language) -> Text {
  names = sigla.join(" ")
  reading = quoting.reading(tokens, language)
  match place {
    :before => "{names} {Keyword.adds_before.text(language)}: {reading}"
    :after => "{names} {Keyword.adds_after.text(language)}: {reading}"
    :instead => match tokens {
      [] => "{names} {Keyword.omits.text(language)}"
      [:gap(loss)] => "{names} {notation.loss_keyword(loss).text(language)}"
      else => "{names}: {reading}"
    }
  }
}
