// Proves that reading a word at once is the same as reading its bytes one at a time.
part of scanner

pub proof fn reads_in_pieces(reading: Reading, first: [u8], second: [u8]) {
  claim reading.after(first + second) == reading.after(first).after(second)

  if first.size > 0 {
    reads_in_pieces(reading.after_byte(first[0]), first[1..], second)
  }
}

pub proof fn reads_last_byte(reading: Reading, bytes: [u8]) {
  require bytes.size > 0
  claim reading.after(bytes)
    == reading.after(bytes[..bytes.size - 1]).after_byte(bytes[bytes.size - 1])
}

proof fn reads_whole_digits(start: Scanner, digits: [u8]) {
  require start.place is :after_letter | :in_whole and start.word.magnitude == 0
  require digits.size > 0 and are_digits(digits) and value_of_digits(digits, 10) < 1_000_000_000
  claim Reading.going(start).after(digits) == :going(Scanner {
    block: start.block,
    place: :in_whole,
    word: PartialWord {
      ..start.word,
      has_digit: true,
      magnitude: value_of_digits(digits, 10) * one,
    },
  })

  reads_last_byte(:going(start), digits)
  if digits.size > 1 { reads_whole_digits(start, digits[..digits.size - 1]) }
}

proof fn reads_fraction_digits(start: Scanner, digits: [u8]) {
  require start.place == :in_fraction and start.word.has_digit
  require start.word.digit_value == one / 10 and start.word.magnitude <= 999_999_999 * one
  require digits.size <= 6 and are_digits(digits)

  spec fraction = value_of_digits(digits, 10) * place_value(digits.size)
  claim 0 <= fraction <= one - place_value(digits.size)
  claim Reading.going(start).after(digits) == :going(Scanner {
    ..start,
    word: PartialWord {
      ..start.word,
      magnitude: start.word.magnitude + fraction,
      digit_value: place_value(digits.size + 1),
    },
  })

  if digits.size > 0 {
    reads_last_byte(:going(start), digits)
    reads_fraction_digits(start, digits[..digits.size - 1])
    prove fraction
      == value_of_digits(digits[..digits.size - 1], 10) * place_value(digits.size - 1)
        + (digits[digits.size - 1] - '0') * place_value(digits.size)
  }
}

// After a word's bytes, the scanner holds its letter and its number.
proof fn reads_spelling(block: Block, letter: u8, number: Number, spelling: Spelling) {
  require 'A' <= letter <= 'Z' and spelling.is_valid() and spelling.value() == number
  claim between_words(block).after([letter] + spelling.text()) is :going(scanner)
    and scanner.block == block
    and scanner.place == (if spelling.has_point { Place.in_fraction } else { Place.in_whole })
    and scanner.word.letter == letter
    and scanner.word.has_digit
    and number
      == if scanner.word.is_negative { -scanner.word.magnitude } else { scanner.word.magnitude }

  start = between_words(block)
  head: [u8] = if spelling.is_negative { [letter, '-'] } else { [letter] }
  word = PartialWord { letter, is_negative: spelling.is_negative }
  signed = Scanner {
    block,
    place: if spelling.is_negative { :in_whole } else { :after_letter },
    word,
  }

  prove start.after(head) == :going(signed)

  prove value_of_digits(spelling.fraction, 10) * place_value(spelling.fraction.size) >= 0
  reads_whole_digits(signed, spelling.whole)
  reads_in_pieces(start, head, spelling.whole)
  if spelling.has_point {
    magnitude = value_of_digits(spelling.whole, 10) * one
    pointed = Scanner {
      block,
      place: :in_fraction,
      word: PartialWord { ..word, has_digit: true, magnitude },
    }

    reads_in_pieces(start, head + spelling.whole, ['.'] + spelling.fraction)
    prove (['.'] + spelling.fraction)[1..] == spelling.fraction
    prove start.after(head + spelling.whole).after_byte('.') == :going(pointed)
    reads_fraction_digits(pointed, spelling.fraction)
  } else {
    prove [letter] + spelling.text() == head + spelling.whole
  }
}

// The byte loop reads a number exactly, and adds its word when the next byte ends it.
pub proof fn reads_word(block: Block, letter: u8, text: [u8], number: Number, rest: [u8]) {
  require 'A' <= letter <= 'Z' and spells(text, number)
  require rest.size > 0 and not continues(text, rest[0])
  claim between_words(block).after([letter] + text + rest)
    == with_word(block, letter, number).after(rest)

  reads_in_pieces(between_words(block), [letter] + text, rest)
  prove every spelling: Spelling {
    if spelling.is_valid() and spelling.text() == text and spelling.value() == number {
      between_words(block).after([letter] + text).after_byte(rest[0])
        == with_word(block, letter, number).after_byte(rest[0])
    }
  } by {
    reads_spelling(block, letter, number, spelling)
    prove spelling.has_point or not text.has('.')
  }
}

pub spec fn with_word(block: Block, letter: u8, number: Number) -> Reading {
  var added = block
  added.add(letter, number) catch mistake { return :refused(mistake) }
  between_words(added)
}

// The same, for a word from `at` to `next` in a line that ends at `end`.
proof fn reads_word_in(block: Block, chunk: [u8], at: Int, next: Int, end: Int, number: Number) {
  require 0 <= at < next < chunk.size and at <= end <= chunk.size
  require end == chunk.size or chunk[end] == '\n'

  spec text = chunk[at + 1..next]
  spec stop = min(end + 1, chunk.size)

  require 'A' <= chunk[at] <= 'Z' and spells(text, number) and not continues(text, chunk[next])

  claim next <= end
  claim between_words(block).after(chunk[at..stop])
    == with_word(block, chunk[at], number).after(chunk[next..stop])

  reads_word(block, chunk[at], text, number, chunk[next..stop])
}

pub proof fn reads_comment(block: Block, comment: [u8]) {
  require is_comment(comment)
  claim between_words(block).after(['('] + comment + [')']) == between_words(block)

  inside = Reading.going(Scanner { block, place: :in_parentheses })
  reads_in_pieces(inside, comment, [')'])
  stays_in_comment(block, comment)
}

proof fn stays_in_comment(block: Block, comment: [u8]) {
  require is_comment(comment)

  spec inside = Reading.going(Scanner { block, place: :in_parentheses })
  claim inside.after(comment) == inside

  if comment.size > 0 { stays_in_comment(block, comment[1..]) }
}
