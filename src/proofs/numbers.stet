// Proves that a number is written exactly.
part of numbers

spec fn spelling_of(number: Number, fraction: [u8]) -> Spelling {
  Spelling {
    is_negative: number < 0,
    whole: decimal(number.abs() / one),
    has_point: fraction.size > 0,
    fraction,
  }
}

proof fn spelled_with(number: Number, digits: [u8]) {
  require digits.size <= 6 and are_digits(digits)
  claim if value_of_digits(digits, 10) * place_value(digits.size) == number.abs() % one {
    spells(spelling_of(number, digits).text(), number)
  }

  decimal_back(number.abs() / one)
  number_reads_back(number.abs() / one, 0)
  prove spelling_of(number, digits).is_valid()
}

proof fn has_six_places(fraction: Int) {
  require 0 <= fraction < one

  spec digits = zero_padded(fraction, 6)
  claim digits.size == 6 and are_digits(digits) and value_of_digits(digits, 10) == fraction

  number_reads_back(fraction, 6)
  prove decimal(fraction).size <= 6 by { unfold decimal(fraction) 7 }
}

proof fn drops_zero(number: Number, digits: [u8]) {
  require 1 <= digits.size <= 6 and value_of_digits(digits, 10) * place_value(digits.size) > 0

  spec text = spelling_of(number, digits).text()
  spec fewer = digits[..digits.size - 1]

  require text.ends_with("0")

  claim fewer.size >= 1 and text[..text.size - 1] == spelling_of(number, fewer).text()
  claim value_of_digits(fewer, 10) * place_value(fewer.size)
      == value_of_digits(digits, 10) * place_value(digits.size) by {
    cases digits.size
  }

  prove digits[digits.size - 1] == '0'
}
