// Writes a collation out as an edition.

import ../core/collation { Collation }
import ../core/wording { Change, Span, Token, has_gap, has_word, touching }
import ../core/words
import ./edition { Edition }
import ./notation { Keyword, Language, Place }
import ./quoting { Quoter }

// The changes that one note gives, each with the copies that share it.
type Readings = Map<Change, List<Text>>

// A copy may have only one addition in each place, as it does after a change of base.
pub fn write_edition(source: Collation, base: Str, language: Language) -> Edition {
  require source.witnesses.any(witness => witness.siglum == base)
  claim result.base == base

  passage = source.passage.map(token => {
    :word(word) = token else panic("a passage has no gaps")
    copy word
  })

  quoter = Quoter(passage)
  var notes = ""
  for (span, readings) in readings_by_span(source, base) {
    quoted = quoted_for(span, passage.size)
    variants = readings.map(
      (change, sigla) => variant(sigla, place_of(change.span, quoted), change.reading, language)
    )
    notes.add("{quoter.quote(quoted)}] {variants.join("; ")}\n")
  }

  sigla = source.witnesses.map(witness => witness.siglum)
  Edition { sigla, base, passage: words.join(passage), notes }
}

fn readings_by_span(source: Collation, base: Str) -> List<(Span, Readings)> {
  own = source.witnesses.first_where(witness => witness.siglum == base)
    else panic("the base is one of the copies")
  var spans = Map<Span, Readings>()
  for witness in source.witnesses {
    for change in witness.changes {
      edit readings = spans.get_or_insert(note_span(change, own.changes), Map())
      readings.get_or_insert(change, []).push(witness.siglum)
    }
  }

  var in_order = spans.map((span, readings) => (span, readings))
  in_order.sort_by(((span, _)) => (span.start, span.end))
  in_order
}

// What a copy adds at either end of the base's partly legible reading may be what the base has
// lost, so it goes in that note.
fn note_span(change: Change, own: [Change]) -> Span {
  if change.span.size() > 0 { return change.span }
  for each in touching(own, change.span) {
    if has_gap(each.reading) and has_word(each.reading) and change.span.is_end_of(each.span) {
      return each.span
    }
  }

  change.span
}

// An addition quotes the word before it, or at the start of the passage, the word after it.
fn quoted_for(span: Span, passage_size: Size) -> Span {
  if span.size() > 0 or passage_size == 0 { return span }
  if span.start == 0 { return Span { start: 0, end: 1 } }
  Span { start: span.start - 1, end: span.start }
}

fn place_of(span: Span, quoted: Span) -> Place {
  if span == quoted { :instead } else if span.start == quoted.start { :before } else { :after }
}

fn variant(sigla: [Text], place: Place, tokens: [Token], language: Language) -> Text {
  names = sigla.join(" ")
  reading = quoting.reading(tokens, language)
  match place {
    :before => "{names} {Keyword.adds_before.text(language)}: {reading}"
    :after => "{names} {Keyword.adds_after.text(language)}: {reading}"
    :instead => match tokens {
      [] => "{names} {Keyword.omits.text(language)}"
      [:gap(loss)] => "{names} {notation.loss_keyword(loss).text(language)}"
      else => "{names}: {reading}"
    }
  }
}
