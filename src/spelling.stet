// What a written number means, in ordinary decimal notation. This is only for claims. The two
// readers of numbers and their writer are each tied to it, and so agree with one another.
import ./numbers { one }

pub spec fn are_digits(text: [u8]) -> Bool {
  every byte in text { '0' <= byte <= '9' }
}

// What the digit in each place after the point is worth, in millionths. The units are place 0.
pub spec fn place_value(place: Int) -> Int {
  match place {
    0 => one
    1 => 100_000
    2 => 10_000
    3 => 1_000
    4 => 100
    5 => 10
    6 => 1
    else => 0
  }
}

// A number as it's written, such as -12.50.
pub spec data Spelling { is_negative: Bool, whole: List<u8>, has_point: Bool, fraction: List<u8> }

pub spec fn Spelling.text(self) -> [u8] {
  sign: [u8] = if @is_negative { ['-'] } else { [] }
  sign + @whole + if @has_point { ['.'] + @fraction } else { [] }
}

pub spec fn Spelling.is_valid(self) -> Bool {
  are_digits(@whole)
    and are_digits(@fraction)
    and @whole.size >= 1
    and @fraction.size <= if @has_point { 6 } else { 0 }
}

// This is in millionths.
pub spec fn Spelling.value(self) -> Int {
  magnitude =
    value_of_digits(@whole, 10) * one + value_of_digits(@fraction, 10) * place_value(@fraction.size)
  if @is_negative { -magnitude } else { magnitude }
}

pub spec fn spells(text: [u8], number: Int) -> Bool {
  any spelling: Spelling {
    spelling.is_valid() and spelling.text() == text and spelling.value() == number
  }
}

// Whether this byte could be more of the number that's written before it.
pub spec fn continues(text: [u8], byte: u8) -> Bool {
  '0' <= byte <= '9' or (byte == '.' and not text.has('.'))
}

pub proof fn has_no_line_end(text: [u8], number: Int) {
  require spells(text, number)
  claim not text.has('\n')
}
