// A block is what one line of a job says. The order of its words doesn't matter.
import ./mistakes { Mistake }
import ./numbers { Amount, Number, Units }

pub const fixture_count = 6

pub type Fixture = Int where 0 <= it < fixture_count
pub type Bit = Int where 1 <= it <= 999

pub type Motion = rapid | straight | clockwise | counterclockwise
pub type Coordinates = absolute | relative
pub type Spindle = stopped | forward | backward
pub type Stop = pause | end

// These last for one line, and say what its X, Y, Z and P mean.
pub type Action = dwell | set_origin | set_shift | table_move | declare_position

pub data Block {
  units: Units? = none,
  coordinates: Coordinates? = none,
  motion: Motion? = none,
  action: Action? = none,
  spindle: Spindle? = none,
  extractor_on: Bool? = none,
  stop: Stop? = none,
  changes_bit: Bool = false,
  fixture: Fixture? = none,
  next_bit: Bit? = none,
  feed: Amount? = none,
  rpm: Amount? = none,
  p: Amount? = none,
  x: Number? = none,
  y: Number? = none,
  z: Number? = none,
  i: Number? = none,
  j: Number? = none,
}

// Adds a word, such as G1 or X2.5. Its letter is in upper case.
pub inline fn Block.add(edit self, letter: u8, number: Number) fails Mistake {
  match letter {
    'X' => set(edit @x, number)
    'Y' => set(edit @y, number)
    'Z' => set(edit @z, number)
    'I' => set(edit @i, number)
    'J' => set(edit @j, number)
    'F' => set(edit @feed, to_amount(number))
    'S' => set(edit @rpm, to_amount(number))
    'P' => set(edit @p, to_amount(number))
    'T' => set(edit @next_bit, to_bit(number))
    'G' => @add_g_code(to_code(number))
    'M' => @add_m_code(to_code(number))
    'N' => {}  // A label is only for people.
    else => fail :unknown_letter
  }
}

fn Block.add_g_code(edit self, code: Int) fails Mistake {
  match code {
    0 => set(edit @motion, Motion.rapid)
    1 => set(edit @motion, Motion.straight)
    2 => set(edit @motion, Motion.clockwise)
    3 => set(edit @motion, Motion.counterclockwise)
    4 => set(edit @action, Action.dwell)
    10 => set(edit @action, Action.set_origin)
    20 => set(edit @units, Units.inches)
    21 => set(edit @units, Units.millimetres)
    52 => set(edit @action, Action.set_shift)
    53 => set(edit @action, Action.table_move)
    54..=59 => set(edit @fixture, code - 54)
    90 => set(edit @coordinates, Coordinates.absolute)
    91 => set(edit @coordinates, Coordinates.relative)
    92 => set(edit @action, Action.declare_position)
    else => fail :unknown_code
  }
}

fn Block.add_m_code(edit self, code: Int) fails Mistake {
  match code {
    0 => set(edit @stop, Stop.pause)
    2 | 30 => set(edit @stop, Stop.end)
    3 => set(edit @spindle, Spindle.forward)
    4 => set(edit @spindle, Spindle.backward)
    5 => set(edit @spindle, Spindle.stopped)
    6 if @changes_bit => fail :repeated
    6 => @changes_bit = true
    8 => set(edit @extractor_on, true)
    9 => set(edit @extractor_on, false)
    else => fail :unknown_code
  }
}

fn set<T>(edit slot: T?, take value: T) fails Mistake {
  if slot is not none { fail :repeated }
  slot = value
}

fn to_amount(number: Number) -> Amount fails Mistake { Amount.of(number) else fail :negative }

fn to_code(number: Number) -> Int fails Mistake { numbers.to_whole(number) else fail :unknown_code }

fn to_bit(number: Number) -> Bit fails Mistake {
  whole = numbers.to_whole(number) else fail :bad_bit
  Bit.of(whole) else fail :bad_bit
}

// Writes the block as a line of a job, without a line ending.
pub fn Block.text(self) -> Text {
  var words = List<Text>()
  if @units is some(units) { words.push(units_code(units)) }
  if @coordinates is some(coordinates) { words.push(coordinates_code(coordinates)) }
  if @fixture is some(fixture) { words.push("G{54 + fixture}") }
  if @action is some(action) { words.push(action_code(action)) }
  if @motion is some(motion) { words.push(motion_code(motion)) }
  push_word(edit words, "P", @p)
  push_word(edit words, "X", @x)
  push_word(edit words, "Y", @y)
  push_word(edit words, "Z", @z)
  push_word(edit words, "I", @i)
  push_word(edit words, "J", @j)
  push_word(edit words, "F", @feed)
  push_word(edit words, "S", @rpm)
  if @next_bit is some(bit) { words.push("T{bit}") }
  if @changes_bit { words.push("M6") }
  if @spindle is some(spindle) { words.push(spindle_code(spindle)) }
  if @extractor_on is some(is_on) {
    words.push(if is_on { "M8" } else { "M9" })
  }

  if @stop is some(stop) { words.push(stop_code(stop)) }
  words.join(" ")
}

fn push_word(edit words: List<Text>, letter: Str, value: Number?) {
  if value is some(number) { words.push("{letter}{numbers.format(number)}") }
}

table units_code(units: Units) -> Str {
  :inches      => "G20"
  :millimetres => "G21"
}

table coordinates_code(coordinates: Coordinates) -> Str {
  :absolute => "G90"
  :relative => "G91"
}

table motion_code(motion: Motion) -> Str {
  :rapid            => "G0"
  :straight         => "G1"
  :clockwise        => "G2"
  :counterclockwise => "G3"
}

table action_code(action: Action) -> Str {
  :dwell            => "G4"
  :set_origin       => "G10"
  :set_shift        => "G52"
  :table_move       => "G53"
  :declare_position => "G92"
}

table spindle_code(spindle: Spindle) -> Str {
  :forward  => "M3"
  :backward => "M4"
  :stopped  => "M5"
}

table stop_code(stop: Stop) -> Str {
  :pause => "M0"
  :end   => "M2"
}
