// Decides how many words the note on a gap covers.

import ./collation { Collation, Witness }
import ./wording { Change, Span, Token, apply, has_gap, has_word, stretch, touching }

// Returns a copy's changes, without the agreed words at either end of a reading that has a gap.
pub fn narrow(source: Collation, witness: Witness) -> List<Change> {
  witness.changes.map(change => with_span(change, needed_span(source, change)))
}

// A gap may have no words of its own under it, as in `made] A: created; B: made [lac.]`. Its note
// then keeps those that other copies differ in, since their readings may be for the lost words.
fn needed_span(source: Collation, change: Change) -> Span {
  var span = trim(source.passage, change).span
  if span == change.span or words_of(change.reading) != change.span.of(source.passage) {
    return span
  }

  for witness in source.witnesses {
    for each in touching(witness.changes, change.span) {
      other = trim(source.passage, each)
      if has_word(other.reading) and other.span.meets(change.span) {
        span = span.join(other.span.within(change.span))
      }
    }
  }

  span
}

fn words_of(tokens: [Token]) -> List<Token> { tokens.filter(token => token is :word(_)) }

// If the reading has a gap, takes off the words that it shares with either end of its quotation.
pub fn trim(passage: [Token], change: Change) -> Change {
  claim result == disputed(passage, change)

  if not has_gap(change.reading) { return change }
  quoted = change.span.of(passage)
  head = quoted.common_prefix(change.reading).size
  tail = quoted[head..].common_suffix(change.reading[head..]).size
  with_span(change, Span { start: change.span.start + head, end: change.span.end - tail })
}

// What a note says, apart from the agreed words at either end of a reading that has a gap.
pub spec fn disputed(passage: [Token], change: Change) -> Change {
  Change { span, reading } = change
  if every token in reading { token is :word(_) } { return change }
  quoted = stretch(passage, span.start, span.end)
  head = shared_start(quoted, reading)
  tail = shared_end(quoted[head..], reading[head..])
  Change {
    span: Span { start: span.start + head, end: span.end - tail },
    reading: reading[head..reading.size - tail],
  }
}

spec fn shared_start(a: [Token], b: [Token]) -> Int {
  claim 0 <= result <= min(a.size, b.size) and a[..result] == b[..result]
  claim result == min(a.size, b.size) or a[result] != b[result]

  if a.size > 0 and b.size > 0 and a[0] == b[0] { 1 + shared_start(a[1..], b[1..]) } else { 0 }
}

spec fn shared_end(a: [Token], b: [Token]) -> Int {
  claim 0 <= result <= min(a.size, b.size) and a[a.size - result..] == b[b.size - result..]
  claim result == min(a.size, b.size) or a[a.size - result - 1] != b[b.size - result - 1]

  if a.size == 0 or a.last() != b.last() { return 0 }
  1 + shared_end(a[..a.size - 1], b[..b.size - 1])
}

// The words that `span` leaves out have to be agreed.
fn with_span(change: Change, span: Span) -> Change {
  (head, tail) = (span.start - change.span.start, change.span.end - span.end)
  Change { span, reading: change.reading[head..change.reading.size - tail] }
}

// Where nothing is supplied for the base's gap, gives the other copies' words for that place the
// same span as the gap, so that they share its note. `copies` has each copy's changes.
pub fn gather(passage: [Token], edit copies: List<List<Change>>, base: Size) {
  spans = shared_spans(passage, copies, base)
  for index, edit changes in copies {
    var gathered = List<Change>(), done = 0
    for span in spans {
      (first, end) = inside(changes, span)
      if index != base and not joins_note(changes[first..end], span) { continue }
      gathered.extend(changes[done..first])
      gathered.push(merge(passage, changes[first..end], span))
      done = end
    }

    if done > 0 { changes = gathered + changes[done..] }
  }
}

// Returns the span of each such note, in order. No two of them touch.
fn shared_spans(passage: [Token], copies: [List<Change>], base: Size) -> List<Span> {
  var spans = List<Span>()
  for own in copies[base] {
    if not has_gap(own.reading) or own.is_supplied() { continue }

    var span = own.span
    gap = trim(passage, own).span
    for changes in copies {
      for change in touching(changes, gap) {
        if may_spill(change) and not has_supplied(copies[base], change.span) {
          span = span.join(change.span)
        }
      }
    }

    loop {
      while spans.last() is some(last) and last.end >= span.start {
        span = span.join(last)
        _ = spans.pop()
      }

      wider = widen(span, copies, base)
      if wider == span { break }
      span = wider
    }

    spans.push(span)
  }

  spans
}

// Whether a reading may have words for the place beside it, as well as for its own.
fn may_spill(change: Change) -> Bool {
  has_word(change.reading) and (change.reading.size > change.span.size() or has_gap(change.reading))
}

fn has_supplied(changes: [Change], span: Span) -> Bool {
  (first, end) = inside(changes, span)
  changes[first..end].any(change => change.is_supplied())
}

// Takes in the changes that cross a note's ends, of each copy that's in the note.
fn widen(span: Span, copies: [List<Change>], base: Size) -> Span {
  var wider = span
  for index, changes in copies {
    (first, end) = inside(changes, span)
    if index == base or joins_note(changes[first..end], span) {
      wider = wider.join(changes[first].span).join(changes[end - 1].span)
    }
  }

  wider
}

// A copy's own lost words couldn't be supplied again from a reading that mixed them with others.
// So they stay apart if it only adds words at the note's ends, which the note can say by itself.
fn joins_note(changes: [Change], span: Span) -> Bool {
  changes.any(change => has_word(change.reading) and not change.span.is_end_of(span))
    or (changes.any(change => has_word(change.reading))
      and not changes.any(change => change.is_supplied()))
}

// The range of the changes that are in a span, or add words at one of its ends.
fn inside(changes: [Change], span: Span) -> (Size, Size) {
  (
    changes.partition_point(each => each.span.start < span.start and each.span.end <= span.start),
    changes.partition_point(each => each.span.start < span.end or each.span.end <= span.end),
  )
}

// Makes one change of several that are inside a span.
fn merge(passage: [Token], changes: [Change], span: Span) -> Change {
  moved = changes.map(change => Change {
    ..change,
    span: Span { start: change.span.start - span.start, end: change.span.end - span.start },
  })

  Change { span, reading: apply(span.of(passage), moved) }
}
