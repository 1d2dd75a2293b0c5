// Decides how many words the note on a gap covers.

import ./collation { Collation, Witness }
import ./wording { Change, Span, Token, has_gap, has_word, touching }

// Returns a copy's changes, without the agreed words at either end of a reading that has a gap.
pub fn narrow(source: Collation, witness: Witness) -> List<Change> {
  witness.changes.map(change => with_span(change, needed_span(source, change)))
}

// A gap may have no words of its own under it, as in `made] A: created; B: made [lac.]`. Its note
// then keeps those that other copies differ in, since their readings may be for the lost words.
fn needed_span(source: Collation, change: Change) -> Span {
  var span = trim(source.passage, change).span
  if span == change.span or words_of(change.reading) != change.span.of(source.passage) {
    return span
  }

  for witness in source.witnesses {
    for each in touching(witness.changes, change.span) {
      other = trim(source.passage, each)
      if has_word(other.reading) and other.span.meets(change.span) {
        span = span.join(other.span.within(change.span))
      }
    }
  }

  span
}

fn words_of(tokens: [Token]) -> List<Token> { tokens.filter(token => token is :word(_)) }

// If the reading has a gap, takes off the words that it shares with either end of its quotation.
fn trim(passage: [Token], change: Change) -> Change {
  if not has_gap(change.reading) { return change }
  quoted = change.span.of(passage)
  head = quoted.common_prefix(change.reading).size
  tail = quoted[head..].common_suffix(change.reading[head..]).size
  with_span(change, Span { start: change.span.start + head, end: change.span.end - tail })
}

// The words that `span` leaves out have to be agreed.
fn with_span(change: Change, span: Span) -> Change {
  (head, tail) = (span.start - change.span.start, change.span.end - span.end)
  Change { span, reading: change.reading[head..change.reading.size - tail] }
}
