// Proves that a number is written exactly.
part of numbers

spec fn spelling_of(number: Number, fraction: [u8]) -> Spelling {
  Spelling {
    is_negative: number < 0,
    whole: decimal(number.abs() / one),
    has_point: fraction.size > 0,
    fraction,
  }
}

proof fn spelled_with(number: Number, digits: [u8]) {
  require digits.size <= 6 and are_digits(digits)
  claim if value_of_digits(digits, 10) * place_value(digits.size) == number.abs() % one {
    spells(spelling_of(number, digits).text(), number)
  }
}

proof fn has_six_places(fraction: Int) {
  require 0 <= fraction < one

  spec digits = zero_padded(fraction, 6)
  claim digits.size == 6 and are_digits(digits) and value_of_digits(digits, 10) == fraction
}
