// Reads the words, names and numbers on one line of a transcription.
import scan

// Something that's wrong with a transcription.
pub data Problem { line: Int, message: Text }

const blanks = ascii_set(" \t,;")
const digits = ascii_set("0123456789")
const word_bytes = ascii_set_where(c => c.is_letter() or c.is_digit() or c is '_' | '-' | '\'')

// Commas and semicolons between words count as spaces, so a deed's own punctuation can stay.
pub type SourceLine { pub readonly number: Int, scanner: scan.Scanner }

pub fn SourceLine.new(number: Int, text: Str) -> SourceLine {
  // Reports quote these lines, so they mustn't be able to drive a terminal.
  if text.char_list().any(c => c.is_unsafe_to_print() and c != '\t') {
    fail Problem { line: number, message: "this line has a control character" }
  }

  var line = SourceLine { number, scanner: scan.new(text) }
  line.skip_blanks()
  line
}

// Every method calls this after it takes something, so the scanner always rests on a token.
fn SourceLine.skip_blanks(edit self) { @scanner.skip_while(blanks) }

pub fn SourceLine.is_finished(self) -> Bool { @scanner.peek_byte() is none | some('#') }

pub fn SourceLine.is_at_number(self) -> Bool { @scanner.peek_byte() is some(c) and c.is_digit() }

pub fn SourceLine.offset(self) -> Size { @scanner.offset() }

pub fn SourceLine.text_since(self, start: Size) -> Text {
  @scanner.text_since(start).trim_chars(blanks).replace("\t", " ")
}

pub fn SourceLine.problem(self, message: Str) -> Problem { Problem { line: @number, message } }

pub fn SourceLine.expected(self, what: Str) -> Problem {
  if @is_finished() { return @problem("expected {what}, but the line ends") }
  @problem("expected {what}, but found `{@scanner.rest.words().first() else @scanner.rest}`")
}

pub fn SourceLine.finish(self) {
  if not @is_finished() { fail @expected("the end of the line") }
}

// Takes these characters if they come next, even if a word goes on after them.
pub fn SourceLine.eat_sign(edit self, sign: Str) -> Bool {
  is_found = @scanner.eat(sign)
  @skip_blanks()
  is_found
}

// Takes a whole word if it comes next.
pub fn SourceLine.eat(edit self, word: Str) -> Bool {
  is_found = @scanner.eat_keyword(word, word_bytes)
  @skip_blanks()
  is_found
}

pub fn SourceLine.need(edit self, word: Str) {
  if not @eat(word) { fail @expected("`{word}`") }
}

// The word that comes next, which may be empty.
pub fn SourceLine.peek_word(self) -> Str { @scanner.rest[..@scanner.rest.skip(0, word_bytes)] }

// A name is one word, or any text in double quotes.
pub fn SourceLine.name(edit self) -> Text {
  is_quoted = @scanner.eat("\"")
  name: Text = if is_quoted { @scanner.eat_until('"') } else { @scanner.eat_while(word_bytes) }
  if is_quoted and not @scanner.eat("\"") { fail @problem("a quote isn't closed") }
  if name.is_blank() { fail @expected("a name") }
  @skip_blanks()
  name.replace("\t", " ")
}

// Reads a number with no sign, such as 400, 12.5 or 1,320.25.
pub fn SourceLine.amount(edit self) -> F64 {
  if not @is_at_number() { fail @expected("a number") }
  var text: Text = @scanner.eat_while(digits)
  is_grouped_well = text.size <= 3 and not text.starts_with("0")
  while @scanner.rest.starts_with(",") and @scanner.rest.skip(1, digits) > 1 {
    _ = @scanner.eat(",")
    group = @scanner.eat_while(digits)

    // This refuses a decimal comma, which would make the number far too large.
    if group.size != 3 or not is_grouped_well {
      fail @problem("a comma in a number has to separate thousands")
    }

    text += group
  }

  if @scanner.eat(".") {
    fraction = @scanner.eat_while(digits)
    if fraction.is_empty() { fail @problem("a decimal point needs a digit after it") }
    text += ".{fraction}"
  }

  @skip_blanks()
  if text.to_float() is some(value) and value.is_finite() { return value }
  fail @problem("that number is too large")
}
