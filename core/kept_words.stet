// Says which words of its quotation a reading keeps or moves.
//
// Moves have no mark, so this goes by spelling. A word is only compared bare, without its points,
// punctuation and case, if the quotation doesn't have it as it's written.

import ./wording { Change, Span, Token, stretch }

// The places in the passage that one word of a reading may have come from. There are none if the
// reading has it twice. It `is_respelled` unless the quotation has it just as it's written.
pub data Origin { places: List<Size>, is_respelled: Bool }

// A word that a reading has once, and its places in the quotation, which may spell it another way.
// It's lost if one copy has lost it in all of those.
pub data Kept { word: Token, places: List<Size>, is_lost: Bool }

// Returns the origin of each word in a change's reading.
pub fn origins(passage: [Token], change: Change) -> List<Origin> {
  claim result.size == change.reading.size and change.span.end <= passage.size
  claim every at, origin in result { is_origin(origin, passage, change, change.reading[at]) }

  Change { span, reading } = change
  quoted = span.of(passage)
  as_written = places_of(quoted, span.start, reading)
  (bare_quoted, bare_reading) = (quoted.map(word => word.bare()), reading.map(word => word.bare()))
  when_bare = places_of(bare_quoted, span.start, bare_reading)
  List.filled_by(reading.size, at => {
    is_respelled = as_written[at].is_empty()
    Origin { places: if is_respelled { when_bare[at] } else { as_written[at] }, is_respelled }
  })
}

// Whether the word comes from the quotation, and only from places that are marked as lost.
pub fn Origin.is_lost(self, marks: [Bool]) -> Bool {
  not @places.is_empty() and @places.all(place => marks[place])
}

// Returns, for each word that a reading has once, its places in a quotation that begins at `start`.
fn places_of(quoted: [Token], start: Size, reading: [Token]) -> List<List<Size>> {
  claim result.size == reading.size
  claim every at, places in result { are_places(places, quoted, start, reading, reading[at]) }

  var places = Map<Token, List<Size>>(), counts = Map<Token, Int>()
  for at, word in quoted {
    invariant every each, found in places, place in found { quoted.get(place - start) == each }
    invariant every earlier in 0..at {
      places.get(quoted[earlier]) is some(found) and any place in found { place == start + earlier }
    }

    places.get_or_insert(word, []).push(start + at)
  }

  for at, word in reading {
    invariant every each: Token { (counts.get(each) else 0) == reading[..at].count_of(each) }

    counts.increment(word)
  }

  reading.map(word => if counts[word] == 1 { places.get(word) else [] } else { [] })
}

pub spec fn is_origin(origin: Origin, passage: [Token], change: Change, word: Token) -> Bool {
  Change { span, reading } = change
  quoted = stretch(passage, span.start, span.end)
  origin.is_respelled == not (reading.count_of(word) == 1 and quoted.has(word))
    and if origin.is_respelled {
      are_places(origin.places, bare_words(quoted), span.start, bare_words(reading), word.bare())
    } else {
      are_places(origin.places, quoted, span.start, reading, word)
    }
}

spec fn are_places(
  places: [Size],
  quoted: [Token],
  start: Int,
  reading: [Token],
  word: Token,
) -> Bool {
  if reading.count_of(word) != 1 or not quoted.has(word) { return places.is_empty() }
  not places.is_empty()
    and (every place in places { quoted.get(place - start) == word })
    and every at, each in quoted {
      each != word or any place in places { place == start + at }
    }
}

pub spec fn bare_words(tokens: [Token]) -> [Token] { tokens.map(token => token.bare()) }
