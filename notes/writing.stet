// Writes a collation out as an edition.

import ../core/collation { Collation }
import ../core/wording { Span, Token }
import ../core/words
import ./edition { Edition }
import ./notation { Keyword, Language, Place }
import ./quoting { Quoter }

// The readings of one span, each with the copies that share it.
type Readings = Map<List<Token>, List<Text>>

// A copy may have only one addition in each place, as it does after a change of base.
pub fn write_edition(source: Collation, base: Str, language: Language) -> Edition {
  passage = source.passage.map(token => {
    :word(word) = token else panic("a passage has no gaps")
    copy word
  })

  quoter = Quoter(passage)
  var notes = ""
  for (span, readings) in readings_by_span(source) {
    (quoted, place) = quoted_for(span, passage.size)
    variants = readings.map((reading, sigla) => variant(sigla, place, reading, language))
    notes.add("{quoter.quote(quoted)}] {variants.join("; ")}\n")
  }

  sigla = source.witnesses.map(witness => witness.siglum)
  Edition { sigla, base, passage: words.join(passage), notes }
}

fn readings_by_span(source: Collation) -> List<(Span, Readings)> {
  var spans = Map<Span, Readings>()
  for witness in source.witnesses {
    for change in witness.changes {
      edit readings = spans.get_or_insert(change.span, Map())
      readings.get_or_insert(change.reading, []).push(witness.siglum)
    }
  }

  var in_order = spans.map((span, readings) => (span, readings))
  in_order.sort_by(((span, _)) => (span.start, span.end))
  in_order
}

// An addition quotes the word before it, or at the start of the passage, the word after it.
fn quoted_for(span: Span, passage_size: Size) -> (Span, Place) {
  if span.size() > 0 or passage_size == 0 { return (span, :instead) }
  if span.start == 0 { return (Span { start: 0, end: 1 }, :before) }
  (Span { start: span.start - 1, end: span.start }, :after)
}

fn variant(sigla: [Text], place: Place, tokens: [Token], language: Language) -> Text {
  names = sigla.join(" ")
  reading = quoting.reading(tokens, language)
  match place {
    :before => "{names} {Keyword.adds_before.text(language)}: {reading}"
    :after => "{names} {Keyword.adds_after.text(language)}: {reading}"
    :instead => match tokens {
      [] => "{names} {Keyword.omits.text(language)}"
      [:gap(loss)] => "{names} {notation.loss_keyword(loss).text(language)}"
      else => "{names}: {reading}"
    }
  }
}
