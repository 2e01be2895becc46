// Reads a number eight bytes at a time, with no branch for each digit. It takes the shapes that
// fill real jobs, and leaves the rest, including every mistake, to the scanner's loop over bytes.
import ./numbers { Number, one }
import ./spelling { Spelling, are_digits, continues, place_value, spells }

part proofs/quick_number

// The most that `read` looks at: a sign, seven digits, a point and eight more bytes.
pub const window_size = 17

const each_byte: u64 = 0x0101_0101_0101_0101

type DigitCount = Int where 0 <= it <= 8

// Returns the number that starts the window, and how many bytes it takes. Returns none if there's
// no number, or it has more than seven digits before its point or six after it.
pub inline fn read(window: [u8]) -> (Number, Size)? {
  require window.size == window_size

  // It takes a whole number, and gives exactly what its digits say.
  claim if result is some((number, size)) {
    size < window_size
      and spells(window[..size], number)
      and not continues(window[..size], window[size])
  }

  // Most lines begin with a code such as G1.
  if window[0] is '0'..='9' and window[1] <= ' ' {
    proof spelled_in(window, 0, 1, 1)
    return (Int(window[0] - '0') * one, 1)
  }

  is_negative = window[0] == '-'
  start = Int(is_negative)
  whole = digit_values(window, start)
  whole_size = count_digits(whole)
  if whole_size == 0 or whole_size == 8 { return none }

  proof {
    counts_digits(whole)
    reads_digits(window, start, whole_size)
    adds_whole(whole, whole_size)
  }

  var end = start + whole_size
  var magnitude = to_decimal(whole <<% (64 - 8 * whole_size)) * one
  if window[end] == '.' {
    fraction = digit_values(window, end + 1)
    places = count_digits(fraction)
    if places > 6 { return none }

    proof {
      counts_digits(fraction)
      reads_digits(window, end + 1, places)
      adds_fraction(fraction, places)
    }

    // With two zeros before them and zeros after them, the digits count millionths.
    magnitude += to_decimal((fraction & ((u64(1) << (8 * places)) - 1)) <<% 16)
    end += 1 + places
  }

  proof spelled_in(window, start, start + whole_size, end)
  (if is_negative { -magnitude } else { magnitude }, end)
}

// Loads eight bytes, with the first one lowest. Digits become 0 to 9, and other bytes are larger.
inline fn digit_values(window: [u8], at: Size) -> u64 {
  require at + 8 <= window.size

  window.load_le64(at) ^ (each_byte * '0')
}

// Counts the digits at the start. Adding 118 sets the top bit of a byte that's above 9. It can only
// carry out of a byte that isn't a digit, and the bytes after one of those don't count.
inline fn count_digits(values: u64) -> DigitCount {
  not_digits = ((values +% each_byte * 118) | values) & (each_byte * 128)
  not_digits.trailing_zeros() / 8
}

// Joins eight digits into pairs, then fours, and then one number.
inline fn to_decimal(digits: u64) -> Int {
  claim if has_digits(digits, 8) { result == leading_value(digits, 8) }

  pairs = (digits *% 10 +% (digits >> 8)) & 0x00FF_00FF_00FF_00FF
  fours = (pairs *% 100 +% (pairs >> 16)) & 0x0000_FFFF_0000_FFFF
  Int(fours & 0xFFFF) * 10_000 + Int(fours >> 32)
}
