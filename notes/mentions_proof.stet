// Shows what follows from the rules in mentions_spec.stet.

part of mentions

// Whatever `sort_out` returns, a hand differs from what it corrects only where a note names it.
pub proof fn hand_differs_only_where_named(
  witnesses: [Witness],
  copies: Copies,
  passage: [Token],
  mentions: [Mention],
  at: Size,
  earlier: Size,
) {
  require copies.sigla.all_distinct(siglum => siglum)
    and are_sorted_out(witnesses, copies, passage, mentions)
  require earlier < at < witnesses.size and witnesses[at].corrects == earlier
  claim differs_only_at(
    about(mentions, witnesses[at].siglum),
    witnesses[at].changes,
    witnesses[earlier].changes,
  )

  own = about(mentions, witnesses[at].siglum)
  before = held(copies, mentions, earlier)
  all = held(copies, mentions, at)
  prove all == before.filter(each => not is_set_aside(each, own)) + own
  prove every change in witnesses[earlier].changes {
    any each in before { each.change == change and not is_repeat(passage, each) }
  }

  prove every change in witnesses[at].changes {
    any each in all { each.change == change and not is_repeat(passage, each) }
  }

  prove every each in before {
    is_repeat(passage, each) or witnesses[earlier].changes.has(each.change)
  }

  prove every each in all {
    is_repeat(passage, each) or witnesses[at].changes.has(each.change)
  }
}

// Each of a hand's changes is an `earlier` one or its `own`. It lacks an earlier one, such as a
// gap, only if its own variants cover every word of that. For an addition, one has to be beside it.
spec fn differs_only_at(own: [Mention], changes: [Change], earlier: [Change]) -> Bool {
  (every change in changes {
    earlier.has(change) or any each in own { each.change == change }
  })
    and every change in earlier {
      changes.has(change)
        or ((every at in change.span.start..change.span.end { is_corrected(own, at) })
          and any each in own { touches(each.change.span, change.span) })
    }
}

// The variants that a hand takes over don't contradict each other, so it's blamed at one of its
// own.
proof fn clash_is_at_own_line(earlier: [Mention], own: [Mention], siglum: Str) {
  spec taken = earlier.filter(each => not is_set_aside(each, own))

  require agree(earlier) and every each in earlier { each.siglum != siglum }
  require every each in own { each.siglum == siglum }

  claim every line: Int {
    if clash_at(taken + own, siglum, line) {
      any each in own { each.line == line }
    }
  }
}

// Variants that are in order stay so without those that repeat the passage's words.
proof fn order_is_kept(passage: [Token], all: [Mention], sorted: [Mention]) {
  spec differing = sorted.filter(each => not is_repeat(passage, each))
  spec unsorted = all.filter(each => not is_repeat(passage, each))

  require is_permutation(sorted, all) and are_in_order(sorted)

  claim are_changes_of(differing.map(each => each.change), unsorted)

  prove is_permutation(differing, unsorted)
  prove are_in_order(differing)
}
