// Proves that the arithmetic on eight bytes at once counts and adds up their digits.
part of quick_number

spec fn byte_of(word: u64, at: Int) -> Int {
  require 0 <= at < 8

  Int((word >> (8 * at)) & 0xFF)
}

// The number that the word's first bytes stand for, if each is a digit's value.
spec fn leading_value(word: u64, count: Int) -> Int {
  require 0 <= count <= 8

  if count == 0 {
    0
  } else {
    leading_value(word, count - 1) * 10 + byte_of(word, count - 1)
  }
}

spec fn has_digits(word: u64, count: Int) -> Bool {
  every at in 0..8 { at >= count or byte_of(word, at) <= 9 }
}

proof fn counts_digits(word: u64) {
  claim has_digits(word, count_digits(word))
  claim every at in 0..8 { at != count_digits(word) or byte_of(word, at) > 9 }
}

proof fn adds_whole(word: u64, count: Int) {
  require 1 <= count < 8 and has_digits(word, count)
  claim to_decimal(word <<% (64 - 8 * count)) == leading_value(word, count)

  shifted = word <<% (64 - 8 * count)

  prove leading_value(shifted, 8) == leading_value(word, count) by {
    moved_digits(word, shifted, 8 - count, count, 8)
  }
}

proof fn adds_fraction(word: u64, places: Int) {
  require 0 <= places <= 6 and has_digits(word, places)

  spec shifted = (word & ((u64(1) << (8 * places)) - 1)) <<% 16
  claim to_decimal(shifted) == leading_value(word, places) * place_value(places)

  prove every at in 0..8 {
    byte_of(shifted, at) == if 2 <= at < 2 + places { byte_of(word, at - 2) } else { 0 }
  } by {
    cases places  // For each number of places, the mask is a constant.
  }

  moved_digits(word, shifted, 2, places, 2 + places)
  prove leading_value(shifted, 8) == leading_value(shifted, 2 + places) * place_value(places)
}

// Zeros in front of some digits don't change their value.
proof fn moved_digits(word: u64, shifted: u64, zeros: Int, count: Int, end: Int) {
  require 0 <= zeros and 0 <= count and 0 <= end <= zeros + count <= 8
  require every at in 0..zeros + count {
    byte_of(shifted, at) == if at < zeros { 0 } else { byte_of(word, at - zeros) }
  }

  claim leading_value(shifted, end) == leading_value(word, max(end - zeros, 0))

  if end > 0 { moved_digits(word, shifted, zeros, count, end - 1) }
}

proof fn loads_bytes(window: [u8], at: Size) {
  require window.size == window_size and at + 8 <= window.size
  claim every i in 0..8 {
    byte_of(digit_values(window, at), i) == Int(window[at + i] ^ '0')
  }
}

proof fn reads_digits(window: [u8], at: Size, count: Int) {
  require window.size == window_size and at + 8 <= window.size
  require 0 <= count < 8 and has_digits(digit_values(window, at), count)
  claim are_digits(window[at..at + count])
  claim leading_value(digit_values(window, at), count)
    == value_of_digits(window[at..at + count], 10)
  claim ('0' <= window[at + count] <= '9') == (byte_of(digit_values(window, at), count) <= 9)

  loads_bytes(window, at)
  if count > 0 { reads_digits(window, at, count - 1) }
}

// The digits begin at `start`, and any point is at `point`.
proof fn spelled_in(window: [u8], start: Int, point: Int, end: Int) {
  require 0 <= start < point <= end < window.size and end <= point + 7
  require start == Int(window[0] == '-') and are_digits(window[start..point])
  require end == point or (window[point] == '.' and are_digits(window[point + 1..end]))

  spec fraction = window[min(point + 1, end)..end]
  spec magnitude = value_of_digits(window[start..point], 10) * one
    + value_of_digits(fraction, 10) * place_value(fraction.size)
  claim spells(window[..end], if start == 1 { -magnitude } else { magnitude })

  spelling = Spelling {
    is_negative: start == 1,
    whole: window[start..point],
    has_point: end > point,
    fraction,
  }

  prove spelling.is_valid()
  prove spelling.text() == window[..end]
  prove spelling.value() == if start == 1 { -magnitude } else { magnitude }
}
