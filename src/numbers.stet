// The numbers of the machine language. They're whole counts of millionths, so nothing is ever
// rounded, and a million relative moves add up to exactly what the machine makes of them.

pub const one = 1_000_000
const max_places = 6
const limit = 1_000_000_000 * one

// A number as it's written in a job, in millionths.
pub type Number = Int where -limit < it < limit

// A number that can't be negative, such as a feed.
pub type Amount = Number where it >= 0

// A length in nanometres. Those are millionths of a millimetre, so every Length can be written in a
// job.
pub type Length = Number

pub type Units = millimetres | inches

// Returns none if the length is too long for the machine, or isn't a whole number of nanometres.
pub fn to_length(number: Number, units: Units) -> Length? {
  claim if units == :millimetres { result == number }

  // An inch is exactly 25.4 mm.
  claim if units == :inches and result is some(length) { length * 10 == number * 254 }

  match units {
    :millimetres => number
    :inches => if number % 5 == 0 { Length.of(number / 5 * 127) } else { none }
  }
}

// Returns none if the number has a fraction.
pub fn to_whole(number: Number) -> Int? {
  if number % one == 0 { number / one } else { none }
}

// Writes the number exactly, in as few digits as that takes.
pub fn format(number: Number) -> Text {
  sign = if number < 0 { "-" } else { "" }
  whole = number.abs() / one
  fraction = number.abs() % one
  if fraction == 0 { return "{sign}{whole}" }

  var text = "{sign}{whole}.{fraction.zero_pad(max_places)}"
  while text.ends_with("0") { _ = text.pop() }
  text
}
