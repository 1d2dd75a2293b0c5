// Says what mentions.stet has to return and to refuse, apart from how it works that out.

part of mentions

// Each copy has the changes of the notes that name it, and no others. A hand also has those that it
// takes over. A variant that only repeats the passage's words is no change.
pub spec fn are_sorted_out(
  witnesses: [Witness],
  copies: Copies,
  passage: [Token],
  mentions: [Mention],
) -> Bool {
  witnesses.size == copies.sigla.size
    and every at, witness in witnesses { is_sorted_out(witness, copies, passage, mentions, at) }
}

spec fn is_sorted_out(
  witness: Witness,
  copies: Copies,
  passage: [Token],
  mentions: [Mention],
  at: Int,
) -> Bool {
  all = held(copies, mentions, at)
  copies.sigla.get(at) == witness.siglum
    and copies.corrects.get(at) == some(witness.corrects)
    and are_changes_of(witness.changes, all.filter(each => not is_repeat(passage, each)))
}

// The variants of the copy or hand at this index: those that it takes over, and those that name it.
spec fn held(copies: Copies, mentions: [Mention], at: Int) -> [Mention] {
  decreases max(at, 0)
  claim every each in result {
    any index in 0..at + 1 { copies.sigla.get(index) == each.siglum }
  }

  claim every each in mentions { copies.sigla.get(at) != each.siglum or result.has(each) }

  siglum = copies.sigla.get(at) else return []
  own = about(mentions, siglum)
  if copies.corrects.get(at) is some(some(earlier)) and earlier < at {
    held(copies, mentions, earlier).filter(each => not is_set_aside(each, own)) + own
  } else {
    own
  }
}

spec fn is_repeat(passage: [Token], mention: Mention) -> Bool {
  Change { span, reading } = mention.change
  reading == wording.stretch(passage, span.start, span.end)
}

spec fn about(mentions: [Mention], siglum: Str) -> [Mention] {
  mentions.filter(each => each.siglum == siglum)
}

spec fn are_changes_of(changes: [Change], own: [Mention]) -> Bool {
  is_permutation(changes, own.map(each => each.change))
    and is_in_order(changes)
    and every first in own, second in own {
      if precedes(first, second) {
        any j in 0..changes.size, i in 0..j {
          changes[i] == first.change and changes[j] == second.change
        }
      }
    }
}

spec fn are_in_order(own: [Mention]) -> Bool {
  every j in 0..own.size, i in 0..j { precedes(own[i], own[j]) }
}

spec fn precedes(first: Mention, second: Mention) -> Bool {
  first.change.span.end <= second.change.span.start
    and (first.change.span != second.change.span or (second.leads and not first.leads))
}

// No note names an unknown copy, gives the base other words or contradicts another.
pub spec fn are_sound(copies: Copies, passage: [Token], mentions: [Mention]) -> Bool {
  (every each in mentions { copies.sigla.has(each.siglum) }) and every at, siglum in copies.sigla {
    is_sound(held(copies, mentions, at), siglum == copies.base, passage)
  }
}

spec fn is_sound_alone(mention: Mention, copies: Copies, passage: [Token]) -> Bool {
  copies.sigla.has(mention.siglum)
    and not (mention.siglum == copies.base and misquotes(mention, passage))
}

spec fn is_sound(all: [Mention], is_base: Bool, passage: [Token]) -> Bool {
  agree(all) and every each in all { not (is_base and misquotes(each, passage)) }
}

spec fn misquotes(mention: Mention, passage: [Token]) -> Bool {
  Change { span, reading } = mention.change
  (every token in reading { token is :word(_) })
    and reading != wording.stretch(passage, span.start, span.end)
}

spec fn agree(own: [Mention]) -> Bool {
  every j in 0..own.size, i in 0..j { not contradict(own[i], own[j]) }
}

// They share a word, one is an addition inside the other, or both add on the same side of a word.
spec fn contradict(first: Mention, second: Mention) -> Bool {
  (a, b) = (first.change.span, second.change.span)
  (a.start < b.end and b.start < a.end) or (a == b and first.leads == second.leads)
}

// Whether this is the later line of two that contradict each other, counting only one that names
// this copy or hand.
spec fn clash_at(all: [Mention], siglum: Str, line: Int) -> Bool {
  any j in 0..all.size, i in 0..j {
    contradict(all[i], all[j])
      and line == max(
        if all[i].siglum == siglum { all[i].line } else { 0 },
        if all[j].siglum == siglum { all[j].line } else { 0 },
      )
  }
}

// Whether the line that a problem gives really has that fault, for the copy that it names.
pub spec fn is_to_blame(
  problem: Problem,
  copies: Copies,
  passage: [Token],
  mentions: [Mention],
) -> Bool {
  is_named = any each in about(mentions, problem.subject) { each.line == problem.line }
  at = copies.sigla.find(problem.subject) else return problem.reason == :unknown_siglum and is_named
  is_at_fault(problem, held(copies, mentions, at), problem.subject == copies.base, passage)
    and (is_named or problem.reason == :base_differs)
}

spec fn is_at_fault(problem: Problem, all: [Mention], is_base: Bool, passage: [Token]) -> Bool {
  match problem.reason {
    :base_differs => is_base
      and any each in all { each.line == problem.line and misquotes(each, passage) }
    :conflicting_notes => clash_at(all, problem.subject, problem.line)
    else => false
  }
}
