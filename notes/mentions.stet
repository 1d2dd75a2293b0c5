// Sorts out what the notes say by copy, and refuses what can't all be true.

import ../core/collation { Witness }
import ../core/problem { Problem }
import ../core/wording { Change, Token, has_gap, is_in_order }

// What one line says of one copy. `leads` is true of an addition that goes with the word after it.
pub data Mention { line: Size, siglum: Text, change: Change, leads: Bool }

// Returns each copy's changes, in the order of the sigla.
pub fn sort_out(sigla: [Text], base: Str, passage: [Token], mentions: [Mention]) -> List<Witness>
    fails Problem {
  proved require sigla.all_distinct(siglum => siglum)
  claim succeeds == are_sound(sigla, base, passage, mentions)
  claim if succeeds { are_sorted_out(result, sigla, mentions) }
  claim if fails Problem(problem) { is_to_blame(problem, sigla, base, passage, mentions) }

  var by_copy = Map.of(sigla, siglum => (siglum, List<Mention>()))
  for at, mention in mentions {
    invariant every siglum: Text { by_copy.has(siglum) == sigla.has(siglum) }
    invariant every siglum in sigla { by_copy.get(siglum) == about(mentions[..at], siglum) }
    invariant every each in mentions[..at] {
      sigla.has(each.siglum) and not misquotes(each, base, passage)
    }

    Mention { line, siglum, change, .. } = mention
    if siglum == base and not suits_base(passage, change) {
      fail Problem { reason: :base_differs, subject: siglum, line }
    }

    edit own = by_copy.get(siglum)
      else fail Problem { reason: :unknown_siglum, subject: siglum, line }
    own.push(mention)
  }

  var witnesses = List<Witness>()
  for at, siglum in sigla {
    invariant are_sorted_out(witnesses, sigla[..at], mentions)
    invariant every each in sigla[..at] { agree(about(mentions, each)) }

    witnesses.push(Witness { siglum, changes: in_order(siglum, by_copy[siglum]) })
  }

  witnesses
}

fn suits_base(passage: [Token], change: Change) -> Bool {
  has_gap(change.reading) or change.reading == passage[change.span.start..change.span.end]
}

// Returns a copy's changes in the passage's order. Between two words, what's added after the first
// comes ahead of what's added before the second.
fn in_order(siglum: Str, own: [Mention]) -> List<Change> fails Problem {
  claim succeeds == agree(own)
  claim if succeeds { are_changes_of(result, own) }
  claim if fails Problem(problem) {
    problem.reason == :conflicting_notes
      and problem.subject == siglum
      and clash_at(own, problem.line)
  }

  sorted = own.sorted_by(each => (each.change.span.start, each.change.span.end, each.leads))
  for at in 1..sorted.size {
    invariant every j in 0..min(at, sorted.size), i in 0..j { precedes(sorted[i], sorted[j]) }

    if conflict(sorted[at - 1], sorted[at]) {
      line = max(sorted[at - 1].line, sorted[at].line)
      fail Problem { reason: :conflicting_notes, subject: siglum, line }
    }
  }

  sorted.map(mention => mention.change)
}

// Two additions on the same side of a word conflict too, since their order would be a guess.
fn conflict(first: Mention, second: Mention) -> Bool {
  first.change.span.end > second.change.span.start
    or (first.change.span == second.change.span and first.leads == second.leads)
}

// Each copy has the changes of the notes that name it, and no others.
pub spec fn are_sorted_out(witnesses: [Witness], sigla: [Text], mentions: [Mention]) -> Bool {
  witnesses.size == sigla.size and every at, witness in witnesses {
    witness.siglum == sigla[at] and are_changes_of(witness.changes, about(mentions, sigla[at]))
  }
}

spec fn about(mentions: [Mention], siglum: Str) -> [Mention] {
  mentions.filter(each => each.siglum == siglum)
}

spec fn are_changes_of(changes: [Change], own: [Mention]) -> Bool {
  is_permutation(changes, own.map(each => each.change))
    and is_in_order(changes)
    and every first in own, second in own {
      if precedes(first, second) {
        any j in 0..changes.size, i in 0..j {
          changes[i] == first.change and changes[j] == second.change
        }
      }
    }
}

spec fn precedes(first: Mention, second: Mention) -> Bool {
  first.change.span.end <= second.change.span.start
    and (first.change.span != second.change.span or (second.leads and not first.leads))
}

// No note names an unknown copy, gives the base other words or contradicts another.
pub spec fn are_sound(sigla: [Text], base: Str, passage: [Token], mentions: [Mention]) -> Bool {
  (every each in mentions {
    sigla.has(each.siglum) and not misquotes(each, base, passage)
  }) and every siglum in sigla { agree(about(mentions, siglum)) }
}

spec fn misquotes(mention: Mention, base: Str, passage: [Token]) -> Bool {
  Change { span, reading } = mention.change
  mention.siglum == base
    and (every token in reading { token is :word(_) })
    and reading != wording.stretch(passage, span.start, span.end)
}

spec fn agree(own: [Mention]) -> Bool {
  every j in 0..own.size, i in 0..j { not contradict(own[i], own[j]) }
}

// They share a word, one is an addition inside the other, or both add on the same side of a word.
spec fn contradict(first: Mention, second: Mention) -> Bool {
  (a, b) = (first.change.span, second.change.span)
  (a.start < b.end and b.start < a.end) or (a == b and first.leads == second.leads)
}

// Whether this is the later line of two that contradict each other.
spec fn clash_at(own: [Mention], line: Int) -> Bool {
  any j in 0..own.size, i in 0..j {
    contradict(own[i], own[j]) and line == max(own[i].line, own[j].line)
  }
}

// Whether the line that a problem gives really has that fault, for the copy that it names.
pub spec fn is_to_blame(
  problem: Problem,
  sigla: [Text],
  base: Str,
  passage: [Token],
  mentions: [Mention],
) -> Bool {
  own = about(mentions, problem.subject)
  match problem.reason {
    :unknown_siglum => not sigla.has(problem.subject)
      and any each in own { each.line == problem.line }
    :base_differs => any each in own {
      each.line == problem.line and misquotes(each, base, passage)
    }
    :conflicting_notes => clash_at(own, problem.line)
    else => false
  }
}
