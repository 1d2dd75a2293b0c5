// Sorts out what the notes say by copy, and refuses what can't all be true.

import ../core/collation { Witness }
import ../core/problem { Problem }
import ../core/wording { Change, Token, has_gap, is_in_order, touches }
import ./hands { is_corrected, is_set_aside }

// What one line says of one copy. `leads` is true of an addition that goes with the word after it.
pub data Mention { line: Size, siglum: Text, change: Change, adds: Bool, leads: Bool }

// An edition's copies and hands. For each hand, `corrects` has the index of what it corrects.
pub data Copies { sigla: [Text], corrects: List<Size?>, base: Str }

// Returns each copy's changes, in the order of the sigla.
pub fn sort_out(copies: Copies, passage: [Token], mentions: [Mention]) -> List<Witness>
    fails Problem {
  proved require copies.sigla.all_distinct(siglum => siglum) and copies.sigla.has(copies.base)
  proved require hands.are_listed_in_order(copies.sigla, copies.corrects)
  claim succeeds == are_sound(copies, passage, mentions)
  claim if succeeds { are_sorted_out(result, copies, passage, mentions) }
  claim if fails Problem(problem) { is_to_blame(problem, copies, passage, mentions) }

  Copies { sigla, corrects, base } = copies
  var by_copy = Map.of(sigla, siglum => (siglum, List<Mention>()))
  for at, mention in mentions {
    invariant every siglum: Text { by_copy.has(siglum) == sigla.has(siglum) }
    invariant every siglum in sigla { by_copy.get(siglum) == about(mentions[..at], siglum) }
    invariant every each in mentions[..at] {
      sigla.has(each.siglum) and not (each.siglum == base and misquotes(each, passage))
    }

    Mention { line, siglum, change, .. } = mention
    if siglum == base and not suits_base(passage, change) {
      fail Problem { reason: :base_differs, subject: siglum, line }
    }

    edit own = by_copy.get(siglum)
      else fail Problem { reason: :unknown_siglum, subject: siglum, line }
    own.push(mention)
  }

  var witnesses = List<Witness>()
  for at, siglum in sigla {
    invariant witnesses.size == at
    invariant every index, witness in witnesses {
      is_sorted_out(witness, copies, passage, mentions, index)
    }

    invariant every index in 0..at {
      is_sound(held(copies, mentions, index), sigla[index] == base, passage)
    }

    invariant every index in 0..at { by_copy.get(sigla[index]) == held(copies, mentions, index) }
    invariant every index in at..sigla.size {
      by_copy.get(sigla[index]) == about(mentions, sigla[index])
    }

    earlier = corrects[at] else {
      witnesses.push(Witness {
        siglum,
        changes: changes_of(copies, passage, siglum, by_copy[siglum]),
      })

      continue
    }

    all = hands.take_over(by_copy[sigla[earlier]], by_copy[siglum])
    proof clash_is_at_own_line(held(copies, mentions, earlier), about(mentions, siglum), siglum)
    witnesses.push(Witness {
      siglum,
      changes: changes_of(copies, passage, siglum, all),
      corrects: earlier,
    })

    by_copy[siglum] = all
  }

  witnesses
}

// Returns the changes of a copy or hand, given `all` the variants that it has or takes over.
fn changes_of(copies: Copies, passage: [Token], siglum: Str, all: [Mention]) -> List<Change>
    fails Problem {
  claim succeeds == is_sound(all, siglum == copies.base, passage)
  claim if succeeds {
    are_changes_of(result, all.filter(each => not is_repeat(passage, each)))
  }

  claim if fails Problem(problem) {
    problem.subject == siglum and is_at_fault(problem, all, siglum == copies.base, passage)
  }

  _ = in_order(siglum, all)
  if siglum == copies.base {
    unsuited = all.filter(each => not suits_base(passage, each.change))
    if unsuited.min_by(each => each.line) is some(first) {
      fail Problem { reason: :base_differs, subject: siglum, line: first.line }
    }
  }

  // A `txt.` has done its work by now. Left in, it would run other notes together.
  in_order(siglum, all.filter(each => not repeats(passage, each)))
}

fn repeats(passage: [Token], mention: Mention) -> Bool {
  claim result == is_repeat(passage, mention)

  mention.change.reading == mention.change.span.of(passage)
}

// Returns the lines that give the base a gap, whether they name it or it takes the gap over.
pub fn base_gap_lines(copies: Copies, mentions: [Mention]) -> Set<Size> {
  var lineage = List<Size>(), next = copies.sigla.find(copies.base)
  while next is some(at) {
    lineage.push(at)
    next = copies.corrects[at]
  }

  var all = List<Mention>()
  for at in reverse lineage {
    all = hands.take_over(all, mentions.filter(each => each.siglum == copies.sigla[at]))
  }

  Set.of(all.filter(each => has_gap(each.change.reading)).map(each => each.line))
}

fn suits_base(passage: [Token], change: Change) -> Bool {
  has_gap(change.reading) or change.reading == passage[change.span.start..change.span.end]
}

// Returns a copy's changes in the passage's order. Between two words, what's added after the first
// comes ahead of what's added before the second.
fn in_order(siglum: Str, own: [Mention]) -> List<Change> fails Problem {
  claim succeeds == agree(own)
  claim if succeeds { are_changes_of(result, own) }
  claim if fails Problem(problem) {
    problem.reason == :conflicting_notes
      and problem.subject == siglum
      and clash_at(own, siglum, problem.line)
  }

  sorted = own.sorted_by(each => (each.change.span.start, each.change.span.end, each.leads))
  for at in 1..sorted.size {
    invariant every j in 0..min(at, sorted.size), i in 0..j { precedes(sorted[i], sorted[j]) }

    if conflict(sorted[at - 1], sorted[at]) {
      line = max(own_line(sorted[at - 1], siglum), own_line(sorted[at], siglum))
      fail Problem { reason: :conflicting_notes, subject: siglum, line }
    }
  }

  sorted.map(mention => mention.change)
}

// A hand isn't blamed at a line that it only takes over.
fn own_line(mention: Mention, siglum: Str) -> Size {
  if mention.siglum == siglum { mention.line } else { 0 }
}

// Two additions on the same side of a word conflict too, since their order would be a guess.
fn conflict(first: Mention, second: Mention) -> Bool {
  first.change.span.end > second.change.span.start
    or (first.change.span == second.change.span and first.leads == second.leads)
}

// Each copy has the changes of the notes that name it, and no others. A hand also has those that it
// takes over. A variant that only repeats the passage's words is no change.
pub spec fn are_sorted_out(
  witnesses: [Witness],
  copies: Copies,
  passage: [Token],
  mentions: [Mention],
) -> Bool {
  witnesses.size == copies.sigla.size
    and every at, witness in witnesses { is_sorted_out(witness, copies, passage, mentions, at) }
}

spec fn is_sorted_out(
  witness: Witness,
  copies: Copies,
  passage: [Token],
  mentions: [Mention],
  at: Int,
) -> Bool {
  all = held(copies, mentions, at)
  copies.sigla.get(at) == witness.siglum
    and copies.corrects.get(at) == some(witness.corrects)
    and are_changes_of(witness.changes, all.filter(each => not is_repeat(passage, each)))
}

// The variants of the copy or hand at this index: those that it takes over, and those that name it.
spec fn held(copies: Copies, mentions: [Mention], at: Int) -> [Mention] {
  decreases max(at, 0)
  claim every each in result {
    any index in 0..at + 1 { copies.sigla.get(index) == each.siglum }
  }

  claim every each in mentions { copies.sigla.get(at) != each.siglum or result.has(each) }

  siglum = copies.sigla.get(at) else return []
  own = about(mentions, siglum)
  if copies.corrects.get(at) is some(some(earlier)) and earlier < at {
    held(copies, mentions, earlier).filter(each => not is_set_aside(each, own)) + own
  } else {
    own
  }
}

// Whatever `sort_out` returns, a hand differs from what it corrects only where a note names it.
pub proof fn hand_differs_only_where_named(
  witnesses: [Witness],
  copies: Copies,
  passage: [Token],
  mentions: [Mention],
  at: Size,
  earlier: Size,
) {
  require copies.sigla.all_distinct(siglum => siglum)
    and are_sorted_out(witnesses, copies, passage, mentions)
  require earlier < at < witnesses.size and witnesses[at].corrects == earlier
  claim differs_only_at(
    about(mentions, witnesses[at].siglum),
    witnesses[at].changes,
    witnesses[earlier].changes,
  )

  own = about(mentions, witnesses[at].siglum)
  before = held(copies, mentions, earlier)
  all = held(copies, mentions, at)
  prove all == before.filter(each => not is_set_aside(each, own)) + own
  prove every change in witnesses[earlier].changes {
    any each in before { each.change == change and not is_repeat(passage, each) }
  }

  prove every change in witnesses[at].changes {
    any each in all { each.change == change and not is_repeat(passage, each) }
  }

  prove every each in before {
    is_repeat(passage, each) or witnesses[earlier].changes.has(each.change)
  }

  prove every each in all {
    is_repeat(passage, each) or witnesses[at].changes.has(each.change)
  }
}

// Each of a hand's changes is an `earlier` one or its `own`. It lacks an earlier one, such as a
// gap, only if its own variants cover every word of that. For an addition, one has to be beside it.
spec fn differs_only_at(own: [Mention], changes: [Change], earlier: [Change]) -> Bool {
  (every change in changes {
    earlier.has(change) or any each in own { each.change == change }
  })
    and every change in earlier {
      changes.has(change)
        or ((every at in change.span.start..change.span.end { is_corrected(own, at) })
          and any each in own { touches(each.change.span, change.span) })
    }
}

spec fn is_repeat(passage: [Token], mention: Mention) -> Bool {
  Change { span, reading } = mention.change
  reading == wording.stretch(passage, span.start, span.end)
}

spec fn about(mentions: [Mention], siglum: Str) -> [Mention] {
  mentions.filter(each => each.siglum == siglum)
}

spec fn are_changes_of(changes: [Change], own: [Mention]) -> Bool {
  is_permutation(changes, own.map(each => each.change))
    and is_in_order(changes)
    and every first in own, second in own {
      if precedes(first, second) {
        any j in 0..changes.size, i in 0..j {
          changes[i] == first.change and changes[j] == second.change
        }
      }
    }
}

spec fn precedes(first: Mention, second: Mention) -> Bool {
  first.change.span.end <= second.change.span.start
    and (first.change.span != second.change.span or (second.leads and not first.leads))
}

// No note names an unknown copy, gives the base other words or contradicts another.
pub spec fn are_sound(copies: Copies, passage: [Token], mentions: [Mention]) -> Bool {
  (every each in mentions { copies.sigla.has(each.siglum) }) and every at, siglum in copies.sigla {
    is_sound(held(copies, mentions, at), siglum == copies.base, passage)
  }
}

spec fn is_sound(all: [Mention], is_base: Bool, passage: [Token]) -> Bool {
  agree(all) and every each in all { not (is_base and misquotes(each, passage)) }
}

spec fn misquotes(mention: Mention, passage: [Token]) -> Bool {
  Change { span, reading } = mention.change
  (every token in reading { token is :word(_) })
    and reading != wording.stretch(passage, span.start, span.end)
}

spec fn agree(own: [Mention]) -> Bool {
  every j in 0..own.size, i in 0..j { not contradict(own[i], own[j]) }
}

// They share a word, one is an addition inside the other, or both add on the same side of a word.
spec fn contradict(first: Mention, second: Mention) -> Bool {
  (a, b) = (first.change.span, second.change.span)
  (a.start < b.end and b.start < a.end) or (a == b and first.leads == second.leads)
}

// Whether this is the later line of two that contradict each other, counting only one that names
// this copy or hand.
spec fn clash_at(all: [Mention], siglum: Str, line: Int) -> Bool {
  any j in 0..all.size, i in 0..j {
    contradict(all[i], all[j])
      and line == max(
        if all[i].siglum == siglum { all[i].line } else { 0 },
        if all[j].siglum == siglum { all[j].line } else { 0 },
      )
  }
}

// The variants that a hand takes over don't contradict each other, so it's blamed at one of its
// own.
proof fn clash_is_at_own_line(earlier: [Mention], own: [Mention], siglum: Str) {
  spec taken = earlier.filter(each => not is_set_aside(each, own))

  require agree(earlier) and every each in earlier { each.siglum != siglum }
  require every each in own { each.siglum == siglum }

  claim every line: Int {
    if clash_at(taken + own, siglum, line) {
      any each in own { each.line == line }
    }
  }
}

// Whether the line that a problem gives really has that fault, for the copy that it names.
pub spec fn is_to_blame(
  problem: Problem,
  copies: Copies,
  passage: [Token],
  mentions: [Mention],
) -> Bool {
  is_named = any each in about(mentions, problem.subject) { each.line == problem.line }
  at = copies.sigla.find(problem.subject) else return problem.reason == :unknown_siglum and is_named
  is_at_fault(problem, held(copies, mentions, at), problem.subject == copies.base, passage)
    and (is_named or problem.reason == :base_differs)
}

spec fn is_at_fault(problem: Problem, all: [Mention], is_base: Bool, passage: [Token]) -> Bool {
  match problem.reason {
    :base_differs => is_base
      and any each in all { each.line == problem.line and misquotes(each, passage) }
    :conflicting_notes => clash_at(all, problem.subject, problem.line)
    else => false
  }
}
