// The numbers of the machine language. They're whole counts of millionths, so nothing is ever
// rounded, and a million relative moves add up to exactly what the machine makes of them.
import ./spelling { Spelling, are_digits, place_value, spells }

part proofs/numbers

pub const one = 1_000_000
const max_places = 6
const limit = 1_000_000_000 * one

// A number as it's written in a job, in millionths.
pub type Number = Int where -limit < it < limit

// A number that can't be negative, such as a feed.
pub type Amount = Number where it >= 0

// A feed that can cut, in nanometres a minute.
pub type Feed = Amount where it > 0

// A length in nanometres. Those are millionths of a millimetre, so every Length can be written in a
// job.
pub type Length = Number

// How far one height is above another, in nanometres.
pub type Gap = Length where it > 0

pub type Units = millimetres | inches

// Returns none if the length is too long for the machine, or isn't a whole number of nanometres.
pub fn to_length(number: Number, units: Units) -> Length? {
  claim if units == :millimetres { result == number }

  // An inch is exactly 25.4 mm.
  claim if units == :inches and result is some(length) { length * 10 == number * 254 }

  match units {
    :millimetres => number
    :inches => if number % 5 == 0 { Length.of(number / 5 * 127) } else { none }
  }
}

// Returns none if the number has a fraction.
pub fn to_whole(number: Number) -> Int? {
  if number % one == 0 { number / one } else { none }
}

// Writes the number exactly, in as few digits as that takes.
pub fn format(number: Number) -> Text {
  claim spells(result, number)

  sign = if number < 0 { "-" } else { "" }
  whole = number.abs() / one
  fraction = number.abs() % one
  proof spelled_with(number, [])
  if fraction == 0 { return "{sign}{whole}" }

  var text = "{sign}{whole}.{fraction.zero_pad(max_places)}"
  proof has_six_places(fraction)
  spec var digits = zero_padded(fraction, max_places)
  while text.ends_with("0") {
    invariant text == spelling_of(number, digits).text()
    invariant 1 <= digits.size <= 6 and are_digits(digits)
    invariant value_of_digits(digits, 10) * place_value(digits.size) == fraction

    _ = text.pop()
    spec digits = digits[..digits.size - 1]
  }

  // The digits that are left are worth what the six were.
  proof spelled_with(number, digits)
  text
}
