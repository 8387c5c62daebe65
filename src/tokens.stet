// Reads the language's words, numbers and durations. A line break ends a comment, and otherwise
// separates words as a space does.
import scan { ParseError }
import ./millis { Millis }
import ./plan { Count }

const digits = ascii_set("0123456789")
const word_bytes = ascii_set_where(c => c.is_letter() or c.is_digit() or c is '_' | '-' | '.')

table Unit | millis: Int {
  ms       | 1
  s        | 1000
  m        | 60_000
  h        | 3_600_000
}

pub type Tokens { input: scan.Scanner, lines: scan.LineIndex }

// A word, and its offset in the file.
pub data Word { text: Text, at: Size }

// Drops a byte-order mark, and makes each line end in LF. The scanner only ends a comment or counts
// a line at an LF.
pub fn clean(text: Str) -> Text {
  text.trim_prefix("\u{feff}").replace("\r\n", "\n").replace("\r", "\n")
}

// The text has to be `clean`.
pub fn Tokens.new(text: Str) -> Tokens {
  Tokens { input: scan.new(text, scan.Comments { line: "#" }), lines: scan.LineIndex(text) }
}

// Returns the offset of the next token.
pub fn Tokens.offset(edit self) -> Size {
  _ = @input.skip_to_token()
  @input.offset()
}

pub fn Tokens.line_at(self, offset: Size) -> Int { @lines.line_at(offset) }

pub fn Tokens.is_at_end(edit self) -> Bool { @input.skip_to_token() is none }

pub fn Tokens.eat(edit self, keyword: Str) -> Bool { @input.eat_keyword(keyword, word_bytes) }

pub fn Tokens.eat_symbol(edit self, symbol: Str) -> Bool { @input.eat_token(symbol) }

pub fn Tokens.keyword(edit self, keyword: Str) {
  if not @eat(keyword) { fail @expected("`{keyword}`") }
}

pub fn Tokens.symbol(edit self, symbol: Str) {
  if not @eat_symbol(symbol) { fail @expected("`{symbol}`") }
}

pub fn Tokens.name(edit self, what: Str) -> Word {
  if not (@input.skip_to_token() is some(first) and first.is_letter()) { fail @expected(what) }
  @word()
}

pub fn Tokens.count(edit self) -> Count {
  at = @offset()
  Count.of(@count_or_zero()) else fail @error(at, "a count has to be at least 1")
}

pub fn Tokens.count_or_zero(edit self) -> Int {
  word = @number("a count")
  if not word.text.bytes.all(c => c.is_digit()) {
    fail @error(word.at, "expected a count, but found `{word.text}`")
  }

  word.text.to_int() else fail @too_large(word)
}

pub fn Tokens.duration(edit self) -> Millis {
  word = @number("a duration, such as 250ms or 2s")
  unit_at = word.text.skip(0, digits)
  unit = Unit.from_name(word.text[unit_at..])
    else fail @error(word.at, "`{word.text}` isn't a whole number of ms, s, m or h")

  number = word.text[..unit_at].to_int() else fail @too_large(word)
  number.checked_mul(unit.millis) else fail @too_large(word)
}

pub fn Tokens.nonzero_duration(edit self, what: Str) -> Millis {
  at = @offset()
  duration = @duration()
  if duration == 0 { fail @error(at, "{what} has to be at least 1ms") }
  duration
}

pub fn Tokens.error(self, at: Size, message: Str) -> ParseError { @input.error_at(at, message) }

// Consumes the next token, and returns an error that says what should have been there.
pub fn Tokens.expected(edit self, what: Str) -> ParseError {
  word = @word()
  found = if not word.text.is_empty() {
    "`{word.text}`"
  } else if @input.peek() is some(symbol) {
    "`{symbol}`"
  } else {
    "the end of the file"
  }

  @error(word.at, "expected {what}, but found {found}")
}

fn Tokens.word(edit self) -> Word {
  at = @offset()
  Word { text: @input.eat_word(word_bytes), at }
}

fn Tokens.number(edit self, what: Str) -> Word {
  if not (@input.skip_to_token() is some(first) and first.is_digit()) { fail @expected(what) }
  @word()
}

fn Tokens.too_large(self, word: Word) -> ParseError {
  @error(word.at, "`{word.text}` is too large")
}
