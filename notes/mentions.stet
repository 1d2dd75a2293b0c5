// Sorts out what the notes say by copy, and refuses what can't all be true.

part mentions_spec, mentions_proof

import ../core/collation { Witness }
import ../core/problem { Problem }
import ../core/wording { Change, Token, has_gap, is_in_order, touches }
import ./hands { is_corrected, is_set_aside }

// What one line says of one copy. `leads` is true of an addition that goes with the word after it.
pub data Mention { line: Size, siglum: Text, change: Change, adds: Bool, leads: Bool }

// An edition's copies and hands. For each hand, `corrects` has the index of what it corrects.
pub data Copies { sigla: [Text], corrects: List<Size?>, base: Str }

// Returns each copy's changes, in the order of the sigla.
pub fn sort_out(copies: Copies, passage: [Token], mentions: [Mention]) -> List<Witness>
    fails Problem {
  proved require copies.sigla.all_distinct(siglum => siglum) and copies.sigla.has(copies.base)
  proved require hands.are_listed_in_order(copies.sigla, copies.corrects)
  claim succeeds == are_sound(copies, passage, mentions)
  claim if succeeds { are_sorted_out(result, copies, passage, mentions) }
  claim if fails Problem(problem) { is_to_blame(problem, copies, passage, mentions) }

  Copies { sigla, corrects, base } = copies
  var by_copy = by_siglum(copies, passage, mentions)
  var witnesses = List<Witness>()
  for at, siglum in sigla {
    invariant witnesses.size == at
    invariant every index, witness in witnesses {
      is_sorted_out(witness, copies, passage, mentions, index)
    }

    invariant every index in 0..at {
      is_sound(held(copies, mentions, index), sigla[index] == base, passage)
    }

    invariant every index in 0..at { by_copy.get(sigla[index]) == held(copies, mentions, index) }
    invariant every index in at..sigla.size {
      by_copy.get(sigla[index]) == about(mentions, sigla[index])
    }

    earlier = corrects[at] else {
      witnesses.push(Witness {
        siglum,
        changes: changes_of(copies, passage, siglum, by_copy[siglum]),
      })

      continue
    }

    all = hands.take_over(by_copy[sigla[earlier]], by_copy[siglum])
    proof clash_is_at_own_line(held(copies, mentions, earlier), about(mentions, siglum), siglum)
    witnesses.push(Witness {
      siglum,
      changes: changes_of(copies, passage, siglum, all),
      corrects: earlier,
    })

    by_copy[siglum] = all
  }

  witnesses
}

// Returns the mentions that name each copy. A line that's wrong by itself is refused here, so that
// the first such line is reported ahead of any conflict.
fn by_siglum(copies: Copies, passage: [Token], mentions: [Mention]) -> Map<Text, List<Mention>>
    fails Problem {
  proved require copies.sigla.has(copies.base)
  claim succeeds == every each in mentions { is_sound_alone(each, copies, passage) }
  claim if succeeds {
    every siglum in copies.sigla { result.get(siglum) == about(mentions, siglum) }
  }

  claim if fails Problem(problem) { is_to_blame(problem, copies, passage, mentions) }

  var by_copy = Map.of(copies.sigla, siglum => (siglum, List<Mention>()))
  for at, mention in mentions {
    invariant every siglum: Text { by_copy.has(siglum) == copies.sigla.has(siglum) }
    invariant every siglum in copies.sigla { by_copy.get(siglum) == about(mentions[..at], siglum) }
    invariant every each in mentions[..at] { is_sound_alone(each, copies, passage) }

    Mention { line, siglum, .. } = mention
    if siglum == copies.base and not suits_base(passage, mention) {
      fail Problem { reason: :base_differs, subject: siglum, line }
    }

    edit own = by_copy.get(siglum)
      else fail Problem { reason: :unknown_siglum, subject: siglum, line }
    own.push(mention)
  }

  by_copy
}

// Returns the changes of a copy or hand, given `all` the variants that it has or takes over.
fn changes_of(copies: Copies, passage: [Token], siglum: Str, all: [Mention]) -> List<Change>
    fails Problem {
  claim succeeds == is_sound(all, siglum == copies.base, passage)
  claim if succeeds {
    are_changes_of(result, all.filter(each => not is_repeat(passage, each)))
  }

  claim if fails Problem(problem) {
    problem.subject == siglum and is_at_fault(problem, all, siglum == copies.base, passage)
  }

  sorted = in_order(siglum, all)

  // `by_siglum` has checked the lines that name the base, but not those that it takes over as a
  // hand.
  if siglum == copies.base {
    unsuited = all.filter(each => not suits_base(passage, each))
    if unsuited.min_by(each => each.line) is some(first) {
      fail Problem { reason: :base_differs, subject: siglum, line: first.line }
    }
  }

  // A `txt.` can conflict, but it has done its work by now. Left in, it would run other notes
  // together.
  proof order_is_kept(passage, all, sorted)
  sorted.filter(each => not reads_as_passage(passage, each)).map(each => each.change)
}

fn reads_as_passage(passage: [Token], mention: Mention) -> Bool {
  claim result == is_repeat(passage, mention)

  mention.change.reading == mention.change.span.of(passage)
}

fn suits_base(passage: [Token], mention: Mention) -> Bool {
  has_gap(mention.change.reading) or reads_as_passage(passage, mention)
}

// Returns a copy's variants in the passage's order, or fails if two of them conflict. Between two
// words, what's added after the first comes ahead of what's added before the second.
fn in_order(siglum: Str, own: [Mention]) -> List<Mention> fails Problem {
  claim succeeds == agree(own)
  claim if succeeds { is_permutation(result, own) and are_in_order(result) }
  claim if fails Problem(problem) {
    problem.reason == :conflicting_notes
      and problem.subject == siglum
      and clash_at(own, siglum, problem.line)
  }

  sorted = own.sorted_by(each => (each.change.span.start, each.change.span.end, each.leads))
  for at in 1..sorted.size {
    invariant every j in 0..min(at, sorted.size), i in 0..j { precedes(sorted[i], sorted[j]) }

    if conflict(sorted[at - 1], sorted[at]) {
      line = max(own_line(sorted[at - 1], siglum), own_line(sorted[at], siglum))
      fail Problem { reason: :conflicting_notes, subject: siglum, line }
    }
  }

  sorted
}

// A hand isn't blamed at a line that it only takes over.
fn own_line(mention: Mention, siglum: Str) -> Size {
  if mention.siglum == siglum { mention.line } else { 0 }
}

// Two additions on the same side of a word conflict too, since their order would be a guess.
fn conflict(first: Mention, second: Mention) -> Bool {
  first.change.span.end > second.change.span.start
    or (first.change.span == second.change.span and first.leads == second.leads)
}

// Returns the lines that give the base a gap, whether they name it or it takes the gap over.
pub fn base_gap_lines(copies: Copies, mentions: [Mention]) -> Set<Size> {
  var lineage = List<Size>(), next = copies.sigla.find(copies.base)
  while next is some(at) {
    lineage.push(at)
    next = copies.corrects[at]
  }

  var all = List<Mention>()
  for at in reverse lineage {
    all = hands.take_over(all, mentions.filter(each => each.siglum == copies.sigla[at]))
  }

  Set.of(all.filter(each => has_gap(each.change.reading)).map(each => each.line))
}
