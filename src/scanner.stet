// Turns a job's bytes into blocks. It keeps none of the bytes, so a line or a comment can be of any
// length, and the input can be cut into chunks anywhere.
import ./blocks { Block }
import ./lines { is_comment }
import ./mistakes { Mistake }
import ./numbers { Amount, Number, one }
import ./quick_number { window_size }
import ./spelling { Spelling, are_digits, continues, place_value, spells }

part proofs/scanner

type Place =
  | between_words
  | after_letter
  | in_whole
  | in_fraction
  | in_parentheses
  | after_semicolon

// What the next digit of a fraction is worth, in millionths.
type DigitValue = Int where 0 <= it < one

// As much of a word as has been read.
type PartialWord {
  letter: u8 = 0,
  is_negative: Bool = false,
  has_digit: Bool = false,
  magnitude: Amount = 0,
  digit_value: DigitValue = one / 10,
}

pub type Scanner {
  // The words of the current line.
  pub readonly block: Block = Block {},
  place: Place = :between_words,
  word: PartialWord = PartialWord {},
}

pub fn Scanner.new() -> Scanner { Scanner {} }

// For claims, this is what comes of reading a line one byte at a time.
pub spec type Reading = going(Scanner) | refused(Mistake)

pub spec fn Reading.after(self, bytes: [u8]) -> Reading {
  decreases bytes.size
  claim if self is :refused(_) { result == self }

  if bytes.size == 0 { self } else { @after_byte(bytes[0]).after(bytes[1..]) }
}

pub spec fn Reading.after_byte(self, byte: u8) -> Reading {
  :going(scanner) = self else return self
  var next = scanner
  if byte == '\n' {
    next.end_line() catch mistake { return :refused(mistake) }
  } else {
    next.read_byte(byte) catch mistake { return :refused(mistake) }
  }

  next.reading()
}

// This leaves out a word that has ended, since nothing looks at it again.
pub spec fn Scanner.reading(self) -> Reading {
  is_in_word = @place is :after_letter | :in_whole | :in_fraction
  :going(if is_in_word { self } else { Scanner { ..self, word: PartialWord {} } })
}

pub spec fn between_words(block: Block) -> Reading { :going(Scanner { block }) }

// Where the line that's being read at `from` has its LF, or the text's size if it has none.
pub spec fn line_end(text: [u8], from: Int) -> Int {
  require 0 <= from <= text.size
  decreases text.size - from
  claim from <= result <= text.size
  claim result == text.size or text[result] == '\n'
  claim every at in from..result { text[at] != '\n' }

  if from == text.size or text[from] == '\n' { from } else { line_end(text, from + 1) }
}

// Reads to the end of the current line, and returns where the next one starts. Returns none if the
// chunk ends first.
pub fn Scanner.read_line(edit self, chunk: [u8], from: Size) -> Size? fails Mistake {
  require from <= chunk.size
  claim if succeeds and result is some(next) { from < next <= chunk.size }

  // It stops just after the first LF, and reads or refuses exactly what the byte loop would.
  spec end = line_end(chunk, from)
  spec stop = min(end + 1, chunk.size)
  spec plain = (old self).reading().after(chunk[from..stop])
  claim if succeeds {
    if end < chunk.size { result == end + 1 } else { result is none }
  }

  claim if succeeds { plain == @reading() }
  claim if fails mistake { plain == :refused(mistake) }

  var at = from
  while at < chunk.size {
    invariant plain == @reading().after(chunk[at..stop])

    if @place == :between_words { at = @read_common_words(chunk, at) }
    prove plain == @reading().after_byte(chunk[at]).after(chunk[at + 1..stop])
    if chunk[at] == '\n' {
      @end_line()
      return at + 1
    }

    @read_byte(chunk[at])
    at += 1
  }

  none
}

// Reads whole words at once, for as long as they have a common shape and aren't near the chunk's
// end. Returns the first byte that it didn't read.
inline fn Scanner.read_common_words(edit self, chunk: [u8], from: Size) -> Size fails Mistake {
  require from < chunk.size
  proved require @place == :between_words
  spec end = line_end(chunk, from)
  spec stop = min(end + 1, chunk.size)
  spec plain = (old self).reading().after(chunk[from..stop])
  claim if succeeds {
    from <= result < stop and plain == @reading().after(chunk[result..stop])
  }

  claim if fails mistake { plain == :refused(mistake) }

  var at = from
  while at + 2 + window_size < chunk.size and chunk[at] is 'A'..='Z' {
    invariant plain == between_words(@block).after(chunk[at..stop])

    (number, size) = quick_number.read(chunk[at + 1..at + 1 + window_size]) else break
    proof reads_word_in(@block, chunk, at, at + 1 + size, end, number)
    @block.add(chunk[at], number)
    at += 1 + size

    prove chunk[at..stop][1..] == chunk[at + 1..stop]

    // The `else` keeps this a branch, so that the next word needn't wait for this byte to load.
    if chunk[at] == ' ' { at += 1 } else if chunk[at] < 'A' { break }
  }

  at
}

// Completes the block. Call it yourself for a last line that has no line ending.
pub fn Scanner.end_line(edit self) fails Mistake {
  match @place {
    :after_letter | :in_whole | :in_fraction => @end_word()
    :in_parentheses => fail :open_comment
    :between_words | :after_semicolon => @place = :between_words
  }
}

// Forgets the line that has just ended.
pub fn Scanner.begin_line(edit self) { @block = Block {} }

fn Scanner.read_byte(edit self, byte: u8) fails Mistake {
  match @place {
    :between_words => @read_between_words(byte)
    :after_letter if byte is '+' | '-' => {
      @word.is_negative = byte == '-'
      @place = :in_whole
    }
    :after_letter | :in_whole if byte is '0'..='9' => {
      @word.add_whole_digit(byte - '0')
      @place = :in_whole
    }
    :after_letter | :in_whole if byte == '.' => @place = :in_fraction
    :in_fraction if byte is '0'..='9' => @word.add_fraction_digit(byte - '0')
    :after_letter | :in_whole | :in_fraction => {
      @end_word()
      @read_between_words(byte)
    }
    :in_parentheses => if byte == ')' { @place = :between_words }
    :after_semicolon => {}
  }
}

fn Scanner.read_between_words(edit self, byte: u8) fails Mistake {
  match byte {
    ' ' | '\t' | '\r' => {}
    '(' => @place = :in_parentheses
    ';' => @place = :after_semicolon
    'A'..='Z' | 'a'..='z' => {
      @word = PartialWord { letter: byte.upper_ascii() }
      @place = :after_letter
    }
    else => fail :stray_byte
  }
}

fn Scanner.end_word(edit self) fails Mistake {
  if not @word.has_digit { fail :no_number }
  @block.add(@word.letter, if @word.is_negative { -@word.magnitude } else { @word.magnitude })
  @place = :between_words
}

fn PartialWord.add_whole_digit(edit self, digit: u8) fails Mistake {
  @magnitude = Amount.of(@magnitude * 10 + Int(digit) * one) else fail :too_many_digits
  @has_digit = true
}

// Zeros may follow the last place, since they don't change the number.
fn PartialWord.add_fraction_digit(edit self, digit: u8) fails Mistake {
  if @digit_value == 0 and digit != 0 { fail :too_many_digits }
  @magnitude = Amount.of(@magnitude + Int(digit) * @digit_value) else fail :too_many_digits
  @digit_value /= 10
  @has_digit = true
}
