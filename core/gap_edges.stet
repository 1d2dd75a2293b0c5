// Decides which words of a new passage go under a copy's gaps.
//
// The words that the copy can be seen to have stay out of a gap's note where they can, because a
// later base gets no words supplied for a note that mixes them with the gap.

import ./alignment { Cut, Run, add_cut, agreements }
import ./omissions { Omission }
import ./shifting { Part, Shift }
import ./walking { Placed, Walk }
import ./wording { Change, Span, Token, has_gap, touching }

// From `start` to `end`, the passage has all that may have stood in the gap. `core` is what stands
// for the lost words themselves, if anything does.
type Gap { start: Cut, end: Cut, core: Span?, before: Edge, after: Edge }

// On one side of a gap, the copy has `spare` words that the passage has no place for but the gap's
// edge, and isn't to be shown as omitting the words `in_doubt`. The gap may take those in as far as
// `limit` in the passage.
type Edge { spare: Size, in_doubt: Span?, limit: Size }

// Returns the gaps of a copy that has these changes to the old passage, and the `coarse` cuts with
// any more that the gaps call for.
fn find(
  shift: Shift,
  changes: [Change],
  coarse: [Cut],
  agreed: [Run],
  omitted: [Omission],
) -> (List<Gap>, List<Cut>) {
  var gaps = List<Gap>(), parted = copy coarse
  for Placed { change, in_wording } in Walk(changes) {
    offset = change.reading.find_where(token => token is :gap(_)) else continue

    lost = change.span
    (first, last) = (shift.at(lost.start), shift.at(lost.end))
    reach = omissions.reach(omitted, shift.passage.size, in_wording.start)
    var gap = Gap {
      start: Cut { in_passage: first.passage.start, in_wording: in_wording.start },
      end: Cut { in_passage: last.passage.end, in_wording: in_wording.end },
      core: core(shift, lost, first, last),
      before: Edge {
        spare: count_words(changes, Span { start: first.source.start, end: lost.start }),
        in_doubt: in_doubt(shift, changes, lost.start - 1),
        limit: reach.start,
      },
      after: Edge {
        spare: count_words(changes, Span { start: lost.end, end: last.source.end }),
        in_doubt: in_doubt(shift, changes, lost.end),
        limit: reach.end,
      },
    }

    // With no core there's nothing to supply later, so the gap takes all the room that it has.
    if gap.core is none {
      from = coarse[coarse.partition_point(cut => cut.is_up_to(gap.start)) - 1]
      to = coarse[coarse.partition_point(cut => not gap.end.is_up_to(cut))]
      room = omissions.room(omitted, from, to, in_wording.start)
      gap.start = room.start
      gap.end = room.end
      gap.before.spare = 0
      gap.after.spare = 0
      parted.extend(room.outer_cuts)
    }

    next = agreed.partition_point(run => run.start.in_wording < in_wording.start + offset)
    if agreed.get(next - 1) is some(run) { gap.keep_after(run.end) }
    if agreed.get(next) is some(run) { gap.keep_before(run.start) }
    add_gap(edit gaps, gap)
  }

  parted.sort_by(cut => (cut.in_passage, cut.in_wording))
  (gaps, parted)
}

// Takes the agreed words that end at this cut out of the gap, and out of its spare words.
fn Gap.keep_after(edit self, cut: Cut) {
  @start = @start.at_least(cut)
  @end = @end.at_least(cut)
  @core = @core?.within(Span { start: @start.in_passage, end: @end.in_passage })
  @before.spare = min(@before.spare, @start.in_wording - cut.in_wording)
}

// Does the same for those that start at this cut.
fn Gap.keep_before(edit self, cut: Cut) {
  @start = @start.at_most(cut)
  @end = @end.at_most(cut)
  @core = @core?.within(Span { start: @start.in_passage, end: @end.in_passage })
  @after.spare = min(@after.spare, cut.in_wording - @end.in_wording)
}

// A change that crosses the gap's edge may keep or move a lost word, and then that's in the core.
fn core(shift: Shift, lost: Span, first: Part, last: Part) -> Span? {
  start = lost_places(shift, lost, first).first() else first.passage.end
  end = lost_places(shift, lost, last).last().map(at => at + 1) else last.passage.start
  if start < end { Span { start, end } } else { none }
}

// Where a part of the new passage has words that the old one had only inside `lost`.
fn lost_places(shift: Shift, lost: Span, part: Part) -> List<Size> {
  if part.passage.size() == 0 { return [] }
  inside = part.source.within(lost)
  var words = shift.respelled(inside)
  for at in part.source.start..part.source.end {
    if not inside.start <= at < inside.end { words.swap_remove(shift.old_word(at, :respelled)) }
  }

  var places = List<Size>()
  for at in part.passage.start..part.passage.end {
    if words.has(shift.passage[at]) { places.push(at) }
  }

  places
}

// How many words a copy has for this span, leaving out any change that crosses one of its ends.
fn count_words(changes: [Change], span: Span) -> Size {
  var count = span.size()
  for change in touching(changes, span) {
    inside = change.span.within(span)
    count += (if inside == change.span { change.reading.size } else { 0 }) - inside.size()
  }

  count
}

// What the new passage has for a word beside a gap, unless the copy's note on it is left as it was.
fn in_doubt(shift: Shift, changes: [Change], word: Int) -> Span? {
  if not 0 <= word < shift.source.size { return none }
  var span = Span { start: word, end: word + 1 }, is_lost = false
  next = changes.get(changes.partition_point(each => each.span.end <= word))
  if next is some(own) and own.span.start <= word and not own.reading.is_empty() {
    span = own.span
    is_lost = has_gap(own.reading)
  }

  if shift.keeps(span) and not is_lost { return none }
  shift.at(span.start).passage.join(shift.at(span.end).passage)
}

// Where two gaps overlap, each keeps its own core. Two that have none become one.
fn add_gap(edit gaps: List<Gap>, take gap: Gap) {
  if edit gaps.last() is some(last) and not last.end.is_up_to(gap.start) {
    border = match (last.core, gap.core) {
      (none, none) => {
        last = Gap { ..last, end: gap.end, after: gap.after }
        return
      }
      (some(core), none) => Cut { ..last.end, in_passage: max(core.end, gap.start.in_passage) }
      (_, some(core)) => Cut {
        ..gap.start,
        in_passage: max(core.start, last.core?.end else last.start.in_passage),
      }
    }

    last.end = Cut {
      in_passage: border.in_passage,
      in_wording: min(last.end.in_wording, border.in_wording),
    }

    gap.start = border
    gap.core = gap.core?.within(Span { start: border.in_passage, end: gap.end.in_passage })
  }

  gaps.push(gap)
}

// Returns cuts that set each of a copy's gaps apart, and keep the notes between them short.
// `changes` made its `tokens` from the old passage, and `coarse` lines them up with the new one,
// except where the `agreed` words say otherwise. A gap stops short of the words that are `omitted`.
pub fn cuts(
  shift: Shift,
  changes: [Change],
  tokens: [Token],
  coarse: [Cut],
  agreed: [Run],
  omitted: [Omission],
) -> List<Cut> {
  passage = shift.passage
  (gaps, parted) = find(shift, changes, coarse, agreed, omitted)
  matched = alignment.with_runs(parted, agreed)
  var fine = List<Cut>()
  for at in 0..=gaps.size {
    from = gaps.get(at - 1)?.end else Cut { in_passage: 0, in_wording: 0 }
    to = gaps.get(at)?.start else Cut { in_passage: passage.size, in_wording: tokens.size }

    // The spare words get cuts of their own, so that they stay at the edge.
    first = Cut {
      ..from,
      in_wording: min(from.in_wording + (gaps.get(at - 1)?.after.spare else 0), to.in_wording),
    }

    last = Cut {
      ..to,
      in_wording: max(to.in_wording - (gaps.get(at)?.before.spare else 0), first.in_wording),
    }

    later = matched[matched.partition_point(cut => not first.is_up_to(cut))..]
    between = later[..later.partition_point(cut => cut.is_up_to(last))]

    var legible = alignment.refine(passage, tokens, [from, first] + between + [last, to])
    if gaps.get(at - 1) is some(gap) { gap.settle_end(passage, tokens, edit legible) }
    if gaps.get(at) is some(gap) { gap.settle_start(passage, tokens, edit legible) }
    for cut in legible { add_cut(edit fine, cut) }
  }

  fine
}

// Moves the last of `cuts`, which is where the gap starts. New words that the copy would seem to
// omit there go under the gap, as far as its limit. Those that the copy adds
// too come out from under it.
fn Gap.settle_start(self, passage: [Token], tokens: [Token], edit cuts: List<Cut>) {
  [.., last, edge] = cuts else return
  if omits(last, edge, @before.in_doubt) {
    _ = cuts.pop()
    if last.in_passage < @before.limit { cuts.push(Cut { ..edge, in_passage: @before.limit }) }
  } else if last.in_passage == edge.in_passage and @core is some(core) {
    _ = cuts.pop()
    cuts.append(agreements(passage, tokens, last, Cut { ..edge, in_passage: core.start }))
    cuts.push(Cut { ..edge, in_passage: cuts[cuts.size - 1].in_passage })
  }
}

// Does the same for the first of `cuts`, which is where the gap ends.
fn Gap.settle_end(self, passage: [Token], tokens: [Token], edit cuts: List<Cut>) {
  [edge, next, ..] = cuts else return
  if omits(edge, next, @after.in_doubt) {
    _ = cuts.remove(0)
    if @after.limit < next.in_passage { cuts.insert(0, Cut { ..edge, in_passage: @after.limit }) }
  } else if next.in_passage == edge.in_passage and @core is some(core) {
    _ = cuts.remove(0)
    cuts = agreements(passage, tokens, Cut { ..edge, in_passage: core.end }, next) + cuts
    cuts.insert(0, Cut { ..edge, in_passage: cuts[0].in_passage })
  }
}

// Whether the copy omits any of these words between two cuts.
fn omits(from: Cut, to: Cut, words: Span?) -> Bool {
  from.in_wording == to.in_wording
    and words is some(span)
    and span.within(Span { start: from.in_passage, end: to.in_passage }).size() > 0
}
