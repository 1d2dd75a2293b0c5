// Finds the one place in a passage that a quotation stands for.

import ./wording { Span }
import ./words { Spelling, spelling }

// Words that follow each other. `occurrence` counts from 1, and from the start of the passage.
pub data Phrase { words: List<Spelling>, occurrence: Size? = none } where words.size > 0

// A shortened quotation gives only its first and last words, as in "In the … earth".
pub type Quotation = whole(Phrase) | shortened(head: Phrase, tail: Phrase)

pub type Unanchored = not_found | ambiguous

// A passage's words, with the places where each one stands.
pub type Concordance { words: List<Spelling>, places: Map<Text, List<Size>> }
  claim every letters: Text {
    (@places.get(letters) else []) == places_before(@words, letters, @words.size)
  }

spec fn places_before(words: [Spelling], letters: Str, end: Int) -> [Int] {
  if end <= 0 or end > words.size { return [] }
  places_before(words, letters, end - 1)
    + if words[end - 1].letters == letters { [end - 1] } else { [] }
}

pub fn Concordance.new(passage: [Text]) -> Concordance {
  claim result.words == passage.map(word => spelling(word))

  words = passage.map(word => spelling(word))
  var places = Map<Text, List<Size>>()
  for at, word in words {
    invariant every letters: Text {
      (places.get(letters) else []) == places_before(words, letters, at)
    }

    places.get_or_insert(word.letters, []).push(at)
  }

  Concordance { words, places }
}

pub fn Concordance.is_empty(self) -> Bool { @words.is_empty() }

// Returns the span that a quotation stands for.
pub fn Concordance.anchor(self, quotation: Quotation) -> Span fails Unanchored {
  claim if succeeds { @fits(quotation, result.start, result.end) }

  // It never chooses between two places.
  claim if succeeds {
    every start: Int, end: Int {
      if @fits(quotation, start, end) { start == result.start and end == result.end }
    }
  }

  claim if fails :not_found {
    every start: Int, end: Int { not @fits(quotation, start, end) }
  }

  claim if fails :ambiguous {
    any start: Int, end: Int, other_start: Int, other_end: Int {
      @fits(quotation, start, end)
        and @fits(quotation, other_start, other_end)
        and (start != other_start or end != other_end)
    }
  }

  match quotation {
    :whole(phrase) => {
      starts = @starts(phrase)
      prove every at in starts { @fits(quotation, at, end_of(@words, phrase.words, at)) }
      start = only(starts)
      Span { start, end: @end(phrase, start) }
    }
    :shortened(head, tail) => {
      tails = @starts(tail)
      last = tails.last() else fail :not_found
      heads = @starts(head).filter(at => @end(head, at) <= last)
      prove every at in heads { @fits(quotation, at, end_of(@words, tail.words, last)) }
      start = only(heads)
      head_end = @end(head, start)
      ends = tails.filter(at => head_end <= at).map(at => @end(tail, at))
      prove every end in ends { @fits(quotation, start, end) }
      prove every at in tails {
        if head_end <= at { ends.has(end_of(@words, tail.words, at)) }
      }

      prove every from: Int, to: Int {
        if @fits(quotation, from, to) { from == start }
      }

      prove every to: Int {
        if @fits(quotation, start, to) { ends.has(to) }
      }

      Span { start, end: only(ends) }
    }
  }
}

fn only(places: [Size]) -> Size fails Unanchored {
  first = places.first() else fail :not_found
  if places.any(place => place != first) { fail :ambiguous }
  first
}

fn Concordance.end(self, phrase: Phrase, start: Size) -> Size {
  follow(@words, phrase.words, start) else panic("the phrase occurs there")
}

fn Concordance.starts(self, phrase: Phrase) -> List<Size> {
  claim is_rising(result)
  claim every at in result { @is_at(phrase, at) }
  claim every at: Int {
    if @is_at(phrase, at) { result.has(at) }
  }

  proof numbered_in_order(@words, phrase.words, @words.size)
  starts = @occurrences(phrase.words)
  number = phrase.occurrence else return starts
  if starts.get(number - 1) is some(start) { [start] } else { [] }
}

// Returns each place where the quoted words begin, in order.
pub fn Concordance.occurrences(self, quoted: [Spelling]) -> List<Size> {
  require quoted.size > 0
  claim result == occurrences_before(@words, quoted, @words.size)

  places = @places.get(quoted[0].letters) else []
  proof index_misses_nothing(@words, quoted, places, @words.size)

  // Comparing a common word again at each of its places would take most of a long passage's time.
  if quoted.size == 1 and quoted[0].is_plain() { return places }
  places.filter(at => matches(@words, quoted, at))
}

fn matches(words: [Spelling], quoted: [Spelling], at: Size) -> Bool {
  require quoted.size > 0
  claim result == occurs_at(words, quoted, at)

  at < words.size and quoted[0].quotes(words[at]) and follow(words, quoted, at) is not none
}

// Returns where the quoted words end, if they come next from `start`. A quotation may leave out the
// marks that stand alone among them, as it may any other punctuation.
fn follow(words: [Spelling], quoted: [Spelling], start: Size) -> Size? {
  claim result == reach(words, quoted, start)

  var at = start, done = 0
  while done < quoted.size {
    invariant reach(words, quoted[done..], at) == reach(words, quoted, start)

    word = try words.get(at)
    if quoted[done].quotes(word) { done += 1 } else if not word.is_mark { return none }

    at += 1
  }

  at
}

// Whether a reader could take the quotation to mean the words from `start` up to `end`.
spec fn Concordance.fits(self, quotation: Quotation, start: Int, end: Int) -> Bool {
  match quotation {
    :whole(phrase) => @is_at(phrase, start) and end == end_of(@words, phrase.words, start)
    :shortened(head, tail) => @is_at(head, start) and any at in 0..@words.size {
      @is_at(tail, at)
        and end_of(@words, head.words, start) <= at
        and end == end_of(@words, tail.words, at)
    }
  }
}

spec fn Concordance.is_at(self, phrase: Phrase, at: Int) -> Bool {
  occurs_at(@words, phrase.words, at)
    and if phrase.occurrence is some(number) {
      number == occurrences_before(@words, phrase.words, at).size + 1
    }
}

spec fn occurs_at(words: [Spelling], quoted: [Spelling], at: Int) -> Bool {
  quoted.size > 0
    and words.get(at) is some(word)
    and quoted[0].quotes(word)
    and reach(words, quoted, at) is not none
}

spec fn end_of(words: [Spelling], quoted: [Spelling], at: Int) -> Int {
  reach(words, quoted, at) else at
}

// Where the quoted words end, if the passage has them from `at` on, with only marks among them.
spec fn reach(words: [Spelling], quoted: [Spelling], at: Int) -> Int? {
  if quoted.is_empty() { return at }
  if not 0 <= at < words.size { return none }
  if quoted[0].quotes(words[at]) { return reach(words, quoted[1..], at + 1) }
  if words[at].is_mark { reach(words, quoted, at + 1) } else { none }
}

spec fn occurrences_before(words: [Spelling], quoted: [Spelling], end: Int) -> [Int] {
  claim is_rising(result)
  claim every at in result { 0 <= at < end and occurs_at(words, quoted, at) }

  if end <= 0 or end > words.size { return [] }
  occurrences_before(words, quoted, end - 1)
    + if occurs_at(words, quoted, end - 1) { [end - 1] } else { [] }
}

spec fn is_rising(places: [Int]) -> Bool {
  every i in 0..places.size, j in 0..i { places[j] < places[i] }
}

proof fn index_misses_nothing(words: [Spelling], quoted: [Spelling], places: [Size], end: Size) {
  require quoted.size > 0 and end <= words.size
  require places == places_before(words, quoted[0].letters, end)
  claim places.filter(at => matches(words, quoted, at)) == occurrences_before(words, quoted, end)

  if end == 0 { return }
  if words[end - 1].letters == quoted[0].letters {
    index_misses_nothing(words, quoted, places[..places.size - 1], end - 1)
  } else {
    index_misses_nothing(words, quoted, places, end - 1)
  }
}

// An occurrence that has n others before it is at index n.
proof fn numbered_in_order(words: [Spelling], quoted: [Spelling], end: Int) {
  require 0 <= end <= words.size

  spec all = occurrences_before(words, quoted, end)
  claim every n, at in all { occurrences_before(words, quoted, at).size == n }
  claim every at in 0..end {
    if occurs_at(words, quoted, at) { all.get(occurrences_before(words, quoted, at).size) == at }
  }

  if end > 0 { numbered_in_order(words, quoted, end - 1) }
}
