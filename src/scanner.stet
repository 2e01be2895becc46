// Turns a job's bytes into blocks. It keeps none of the bytes, so a line or a comment can be of any
// length, and the input can be cut into chunks anywhere.
import ./blocks { Block }
import ./mistakes { Mistake }
import ./numbers { Amount, one }
import ./quick_number { window_size }

type Place =
  | between_words
  | after_letter
  | in_whole
  | in_fraction
  | in_parentheses
  | after_semicolon

// What the next digit of a fraction is worth, in millionths.
type DigitValue = Int where 0 <= it < one

// As much of a word as has been read.
type Word {
  letter: u8 = 0,
  is_negative: Bool = false,
  has_digit: Bool = false,
  magnitude: Amount = 0,
  digit_value: DigitValue = one / 10,
}

pub type Scanner {
  // The words of the current line.
  pub readonly block: Block = Block {},
  place: Place = :between_words,
  word: Word = Word {},
}

pub fn Scanner.new() -> Scanner { Scanner {} }

// Reads to the end of the current line, and returns where the next one starts. Returns none if the
// chunk ends first.
pub fn Scanner.read_line(edit self, chunk: [u8], from: Size) -> Size? fails Mistake {
  require from <= chunk.size
  claim if succeeds and result is some(next) { from < next <= chunk.size }

  var at = from
  while at < chunk.size {
    if @place == :between_words { at = @read_common_words(chunk, at) }
    if chunk[at] == '\n' {
      @end_line()
      return at + 1
    }

    @read_byte(chunk[at])
    at += 1
  }

  none
}

// Reads whole words at once, for as long as they have a common shape and aren't near the chunk's
// end. Returns the first byte that it didn't read.
inline fn Scanner.read_common_words(edit self, chunk: [u8], from: Size) -> Size fails Mistake {
  require from < chunk.size

  var at = from
  while at + 2 + window_size < chunk.size and chunk[at] is 'A'..='Z' {
    (number, size) = quick_number.read(chunk[at + 1..at + 1 + window_size]) else break
    @block.add(chunk[at], number)
    at += 1 + size

    // The `else` keeps this a branch, so that the next word needn't wait for this byte to load.
    if chunk[at] == ' ' { at += 1 } else if chunk[at] < 'A' { break }
  }

  at
}

// Completes the block. Call it yourself for a last line that has no line ending.
pub fn Scanner.end_line(edit self) fails Mistake {
  match @place {
    :after_letter | :in_whole | :in_fraction => @end_word()
    :in_parentheses => fail :open_comment
    :between_words | :after_semicolon => @place = :between_words
  }
}

// Forgets the line that has just ended.
pub fn Scanner.begin_line(edit self) { @block = Block {} }

fn Scanner.read_byte(edit self, byte: u8) fails Mistake {
  match @place {
    :between_words => @read_between_words(byte)
    :after_letter if byte is '+' | '-' => {
      @word.is_negative = byte == '-'
      @place = :in_whole
    }
    :after_letter | :in_whole if byte is '0'..='9' => {
      @word.add_whole_digit(byte - '0')
      @place = :in_whole
    }
    :after_letter | :in_whole if byte == '.' => @place = :in_fraction
    :in_fraction if byte is '0'..='9' => @word.add_fraction_digit(byte - '0')
    :after_letter | :in_whole | :in_fraction => {
      @end_word()
      @read_between_words(byte)
    }
    :in_parentheses => if byte == ')' { @place = :between_words }
    :after_semicolon => {}
  }
}

fn Scanner.read_between_words(edit self, byte: u8) fails Mistake {
  match byte {
    ' ' | '\t' | '\r' => {}
    '(' => @place = :in_parentheses
    ';' => @place = :after_semicolon
    'A'..='Z' | 'a'..='z' => {
      @word = Word { letter: byte.upper_ascii() }
      @place = :after_letter
    }
    else => fail :stray_byte
  }
}

fn Scanner.end_word(edit self) fails Mistake {
  if not @word.has_digit { fail :no_number }
  @block.add(@word.letter, if @word.is_negative { -@word.magnitude } else { @word.magnitude })
  @place = :between_words
}

fn Word.add_whole_digit(edit self, digit: u8) fails Mistake {
  @magnitude = Amount.of(@magnitude * 10 + Int(digit) * one) else fail :too_many_digits
  @has_digit = true
}

// Zeros may follow the last place, since they don't change the number.
fn Word.add_fraction_digit(edit self, digit: u8) fails Mistake {
  if @digit_value == 0 and digit != 0 { fail :too_many_digits }
  @magnitude = Amount.of(@magnitude + Int(digit) * @digit_value) else fail :too_many_digits
  @digit_value /= 10
  @has_digit = true
}
