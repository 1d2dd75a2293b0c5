// Finds the one place in a passage that a quotation stands for.

import ./wording { Span }
import ./words { Spelling, spelling }

// Words that follow each other. `occurrence` counts from 1, and from the start of the passage.
pub data Phrase { words: List<Spelling>, occurrence: Size? = none } where words.size > 0

// A shortened quotation gives only its first and last words, as in "In the … earth".
pub type Quotation = whole(Phrase) | shortened(head: Phrase, tail: Phrase)

pub type Unanchored = not_found | ambiguous

// A passage's words, with the places where each one stands.
pub type Concordance { words: List<Spelling>, places: Map<Text, List<Size>> }
  claim every letters: Text {
    (@places.get(letters) else []) == places_before(@words, letters, @words.size)
  }

spec fn places_before(words: [Spelling], letters: Str, end: Int) -> [Int] {
  if end <= 0 or end > words.size { return [] }
  places_before(words, letters, end - 1)
    + if words[end - 1].letters == letters { [end - 1] } else { [] }
}

pub fn Concordance.new(passage: [Text]) -> Concordance {
  words = passage.map(word => spelling(word))
  var places = Map<Text, List<Size>>()
  for at, word in words {
    invariant every letters: Text {
      (places.get(letters) else []) == places_before(words, letters, at)
    }

    places.get_or_insert(word.letters, []).push(at)
  }

  Concordance { words, places }
}

pub fn Concordance.is_empty(self) -> Bool { @words.is_empty() }

// Returns the span that a quotation stands for.
pub fn Concordance.anchor(self, quotation: Quotation) -> Span fails Unanchored {
  claim if succeeds { @fits(quotation, result.start, result.end) }

  // It never chooses between two places.
  claim if succeeds {
    every start: Int, end: Int {
      if @fits(quotation, start, end) { start == result.start and end == result.end }
    }
  }

  claim if fails :not_found {
    every start: Int, end: Int { not @fits(quotation, start, end) }
  }

  claim if fails :ambiguous {
    any start: Int, end: Int, other_start: Int, other_end: Int {
      @fits(quotation, start, end)
        and @fits(quotation, other_start, other_end)
        and (start != other_start or end != other_end)
    }
  }

  match quotation {
    :whole(phrase) => {
      starts = @starts(phrase)
      prove every at in starts { @fits(quotation, at, at + phrase.words.size) }
      start = starts.first() else fail :not_found
      if starts.size > 1 { fail :ambiguous }
      Span { start, end: start + phrase.words.size }
    }
    :shortened(head, tail) => {
      heads = @starts(head)
      tails = @starts(tail)

      (start, tail_start) = only_pair(heads, tails, head.words.size)
      Span { start, end: tail_start + tail.words.size }
    }
  }
}

// Returns the only head and tail such that the tail is at least `distance` after the head.
fn only_pair(heads: [Size], tails: [Size], distance: Size) -> (Size, Size) fails Unanchored {
  head = heads.first() else fail :not_found
  tail = tails.last() else fail :not_found
  if head + distance > tail { fail :not_found }
  if heads.size > 1 and heads[1] + distance <= tail { fail :ambiguous }
  if tails.size > 1 and head + distance <= tails[tails.size - 2] { fail :ambiguous }
  (head, tail)
}

fn Concordance.starts(self, phrase: Phrase) -> List<Size> {
  claim is_rising(result)
  claim every at in result { @is_at(phrase, at) }
  claim every at: Int {
    if @is_at(phrase, at) { result.has(at) }
  }

  proof numbered_in_order(@words, phrase.words, @words.size)
  starts = @occurrences(phrase.words)
  number = phrase.occurrence else return starts
  if starts.get(number - 1) is some(start) { [start] } else { [] }
}

// Returns each place where the quoted words begin, in order.
pub fn Concordance.occurrences(self, quoted: [Spelling]) -> List<Size> {
  require quoted.size > 0
  claim result == occurrences_before(@words, quoted, @words.size)

  places = @places.get(quoted[0].letters) else []
  proof index_misses_nothing(@words, quoted, places, @words.size)
  places.filter(at => matches(@words, quoted, at))
}

fn matches(words: [Spelling], quoted: [Spelling], at: Size) -> Bool {
  claim result == occurs_at(words, quoted, at)

  at + quoted.size <= words.size and every i in 0..quoted.size { quoted[i].quotes(words[at + i]) }
}

// Whether a reader could take the quotation to mean the words from `start` up to `end`.
spec fn Concordance.fits(self, quotation: Quotation, start: Int, end: Int) -> Bool {
  match quotation {
    :whole(phrase) => @is_at(phrase, start) and end == start + phrase.words.size
    :shortened(head, tail) => @is_at(head, start)
      and @is_at(tail, end - tail.words.size)
      and start + head.words.size + tail.words.size <= end
  }
}

spec fn Concordance.is_at(self, phrase: Phrase, at: Int) -> Bool {
  occurs_at(@words, phrase.words, at)
    and if phrase.occurrence is some(number) {
      number == occurrences_before(@words, phrase.words, at).size + 1
    }
}

spec fn occurs_at(words: [Spelling], quoted: [Spelling], at: Int) -> Bool {
  0 <= at <= words.size - quoted.size
    and every i in 0..quoted.size { quoted[i].quotes(words[at + i]) }
}

spec fn occurrences_before(words: [Spelling], quoted: [Spelling], end: Int) -> [Int] {
  claim is_rising(result)
  claim every at in result { 0 <= at < end and occurs_at(words, quoted, at) }

  if end <= 0 or end > words.size { return [] }
  occurrences_before(words, quoted, end - 1)
    + if occurs_at(words, quoted, end - 1) { [end - 1] } else { [] }
}

spec fn is_rising(places: [Int]) -> Bool {
  every i in 0..places.size, j in 0..i { places[j] < places[i] }
}

proof fn index_misses_nothing(words: [Spelling], quoted: [Spelling], places: [Size], end: Size) {
  require quoted.size > 0 and end <= words.size
  require places == places_before(words, quoted[0].letters, end)
  claim places.filter(at => matches(words, quoted, at)) == occurrences_before(words, quoted, end)

  if end == 0 { return }
  if words[end - 1].letters == quoted[0].letters {
    index_misses_nothing(words, quoted, places[..places.size - 1], end - 1)
  } else {
    index_misses_nothing(words, quoted, places, end - 1)
  }
}

// An occurrence that has n others before it is at index n.
proof fn numbered_in_order(words: [Spelling], quoted: [Spelling], end: Int) {
  require 0 <= end <= words.size

  spec all = occurrences_before(words, quoted, end)
  claim every n, at in all { occurrences_before(words, quoted, at).size == n }
  claim every at in 0..end {
    if occurs_at(words, quoted, at) { all.get(occurrences_before(words, quoted, at).size) == at }
  }

  if end > 0 { numbered_in_order(words, quoted, end - 1) }
}
