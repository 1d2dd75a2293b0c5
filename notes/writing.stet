// Writes a collation out as an edition.

import ../core/collation { Collation }
import ../core/wording { Change, Span, Token, has_gap, has_word, touching }
import ../core/words
import ./corrections { Correction }
import ./edition { Edition }
import ./hands { Hand }
import ./notation { Keyword, Language, Place }
import ./quoting { Quoter }

// The changes that one note gives, each with the copies that share it.
type Readings = Map<Change, List<Text>>

// A copy may have only one addition in each place, as it does after a change of base.
pub fn write_edition(source: Collation, base: Str, language: Language) -> Edition {
  require source.witnesses.any(witness => witness.siglum == base)
  claim result.base == base

  passage = source.passage.map(token => {
    :word(word) = token else panic("a passage has no gaps")
    copy word
  })

  quoter = Quoter(passage)
  layout = Layout(source, base)
  var notes = ""
  for (span, readings) in readings_by_span(source, layout) {
    quoted = layout.quoted_for(span)
    variants = readings.map((change, sigla) => {
      if change.reading == change.span.of(source.passage) {
        "{sigla.join(" ")} {Keyword.as_quoted.text(language)}"
      } else {
        variant(sigla, place_of(change.span, quoted), change.reading, language)
      }
    })

    notes.add("{quoter.quote(quoted)}] {variants.join("; ")}\n")
  }

  sigla = source.witnesses.map(witness => witness.siglum)
  hands = source.witnesses.filter_map(witness => Hand {
    siglum: witness.siglum,
    corrects: sigla[try witness.corrects],
  })

  Edition { sigla, base, passage: words.join(passage), notes, hands }
}

// Decides where additions are noted. `own` are the base's changes, and `leading` has the places
// whose additions quote the word after them.
type Layout { own: [Change], passage_size: Size, leading: Set<Size> }

// A hand's variant sets aside the additions that belong to its words. So an addition goes with the
// word after it, if that saves naming a hand for a variant that it shares with what it corrects.
fn Layout.new(source: Collation, base: Str) -> Layout {
  own = source.witnesses.first_where(witness => witness.siglum == base)
    else panic("the base is one of the copies")
  var layout = Layout { own: own.changes, passage_size: source.passage.size, leading: Set() }
  layout.leading = Set.of(layout.shared_but_named(source).map(words => words.end))
  if not layout.leading.is_empty() {
    for words in layout.shared_but_named(source) { layout.leading.swap_remove(words.start) }
  }

  layout
}

fn Layout.shared_but_named(self, source: Collation) -> List<Span> {
  corrections.shared_but_named(source, place => @word_for(place))
}

fn readings_by_span(source: Collation, layout: Layout) -> List<(Span, Readings)> {
  corrected = corrections.find(source, place => layout.word_for(place))
  var spans = Map<Span, Readings>()
  for at, witness in source.witnesses {
    if witness.corrects is none {
      for change in witness.changes {
        add(edit spans, layout.note_span(change.span), change, witness.siglum)
      }
    }

    for each in corrected[at] {
      add(edit spans, layout.correction_span(each), each.change, witness.siglum)
    }
  }

  var in_order = spans.map((span, readings) => (span, readings))
  in_order.sort_by(((span, _)) => (span.start, span.end))
  in_order
}

fn add(edit spans: Map<Span, Readings>, span: Span, change: Change, siglum: Str) {
  spans.get_or_insert(span, Map()).get_or_insert(change, []).push(siglum)
}

// A `txt.` stands in the note on the addition that it undoes, unless that's the note on a gap.
fn Layout.correction_span(self, correction: Correction) -> Span {
  if correction.undoes is some(place) and @note_span(place) == place { return place }
  @note_span(correction.change.span)
}

// What a copy adds at either end of the base's partly legible reading may be what the base has
// lost, so it goes in that note.
fn Layout.note_span(self, span: Span) -> Span {
  if span.size() > 0 { return span }
  for each in touching(@own, span) {
    if has_gap(each.reading) and has_word(each.reading) and span.is_end_of(each.span) {
      return each.span
    }
  }

  span
}

// The word that an addition in this place belongs to, as its note is written.
fn Layout.word_for(self, place: Span) -> Span {
  match place_of(place, @quoted_for(@note_span(place))) {
    :before => Span { ..place, end: place.end + 1 }
    :after => Span { ..place, start: place.start - 1 }
    :instead => place
  }
}

// An addition quotes the word before it, or if it leads or starts the passage, the word after it.
fn Layout.quoted_for(self, span: Span) -> Span {
  if span.size() > 0 or @passage_size == 0 { return span }
  leads = span.start == 0 or (span.start < @passage_size and @leading.has(span.start))
  if leads { Span { ..span, end: span.end + 1 } } else { Span { ..span, start: span.start - 1 } }
}

fn place_of(span: Span, quoted: Span) -> Place {
  if span == quoted { :instead } else if span.start == quoted.start { :before } else { :after }
}

fn variant(sigla: [Text], place: Place, tokens: [Token], language: Language) -> Text {
  names = sigla.join(" ")
  reading = quoting.reading(tokens, language)
  match place {
    :before => "{names} {Keyword.adds_before.text(language)}: {reading}"
    :after => "{names} {Keyword.adds_after.text(language)}: {reading}"
    :instead => match tokens {
      [] => "{names} {Keyword.omits.text(language)}"
      [:gap(loss)] => "{names} {notation.loss_keyword(loss).text(language)}"
      else => "{names}: {reading}"
    }
  }
}
