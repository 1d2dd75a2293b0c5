// Shows that `lost_in_fresh` marks each word of a lost leaf that the new base leaves alone.

part of lost_words

pub proof fn leaf_is_followed(passage: [Token], own: [Change], changes: [Change], at: Int) {
  spec edits = printed(passage, own)

  require 0 <= at < passage.size and every token in passage { token is :word(_) }
  require is_in_order(edits) and every change in edits { change.span.end <= passage.size }
  require is_on_lost_leaf(changes, at) and is_left_alone(own, at)

  claim is_followed(passage, edits, changes, at)

  notes = changes.map(change => disputed(passage, change))

  is_followed_to(passage, edits, notes, edits.size, passage.size, at)
}

proof fn is_followed_to(
  passage: [Token],
  edits: [Change],
  notes: [Change],
  count: Int,
  end: Int,
  at: Int,
) {
  require 0 <= count <= edits.size and 0 <= at < end <= passage.size
  require is_in_order(edits) and calls_lost(passage, notes, at)
  require every change in edits[..count] {
    change.span.end <= end and not change.span.start <= at < change.span.end
  }

  claim any place, word in wording_to(passage, edits[..count], end) {
    word == passage[at] and lost_to(passage, edits, notes, count, end).get(place) == true
  }

  if count > 0 and at < edits[count - 1].span.start {
    is_followed_to(passage, edits, notes, count - 1, edits[count - 1].span.start, at)
  }
}
