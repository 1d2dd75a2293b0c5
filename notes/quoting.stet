// Writes quotations and readings so that they're read back as they were meant.

import ../core/anchoring { Concordance, Phrase, Quotation }
import ../core/wording { Span, Token }
import ../core/words
import ./notation { Language }

// A quotation with more words than this is shortened.
const max_whole_words = 5
const words_at_each_end = 2

pub type Quoter { passage: List<Text>, concordance: Concordance }

pub fn Quoter.new(take passage: List<Text>) -> Quoter {
  concordance = Concordance(passage)
  Quoter { passage, concordance }
}

// Quotes a span, with occurrence numbers if it would be ambiguous without them.
pub fn Quoter.quote(self, span: Span) -> Text {
  if span.size() == 0 { return "" }
  if span.size() <= max_whole_words { return @numbered(span) }

  head = Span { start: span.start, end: span.start + words_at_each_end }
  tail = Span { start: span.end - words_at_each_end, end: span.end }
  if @is_clear(:shortened(@phrase(head), @phrase(tail))) {
    "{@plain(head)} … {@plain(tail)}"
  } else {
    "{@numbered(head)} … {@numbered(tail)}"
  }
}

fn Quoter.is_clear(self, quotation: Quotation) -> Bool {
  _ = @concordance.anchor(quotation) catch _ { return false }
  true
}

fn Quoter.numbered(self, span: Span) -> Text {
  starts = @concordance.occurrences(@phrase(span).words)
  if starts.size == 1 { return @plain(span) }
  "{@plain(span)} ({starts.partition_point(start => start <= span.start)})"
}

fn Quoter.phrase(self, span: Span) -> Phrase {
  Phrase { words: @passage[span.start..span.end].map(word => words.spelling(word)) }
}

fn Quoter.plain(self, span: Span) -> Text {
  words.join(@passage[span.start..span.end].map(word => escape(word, "(")))
}

// A gap's mark is always set off by spaces, even after a maqaf.
pub fn reading(tokens: [Token], language: Language) -> Text {
  tokens
    .chunks_by(token => token is :gap(_))
    .map(run => words.join(run.map(token => written(token, language))))
    .join(" ")
}

fn written(token: Token, language: Language) -> Text {
  match token {
    :gap(loss) => notation.gap_mark(loss, language)
    :word(word) => {
      escaped = escape(word, ":;")
      if notation.looks_like_keyword(escaped) { "\\{escaped}" } else { escaped }
    }
  }
}

// Escapes what's notation anywhere in a note, and `marks`, which are notation in this part of it.
fn escape(word: Str, marks: Str) -> Text {
  var text = ""
  for char in word.chars {
    if char is '\\' | ']' or marks.chars.has(char) { text.push('\\') }
    text.push_char(char)
  }

  text
}
