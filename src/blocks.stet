// A block is what one line of a job says. The order of its words doesn't matter.
import ./mistakes { Mistake }
import ./numbers { Amount, Number, Units, one }
import ./scanner { between_words, reads_in_pieces, reads_word, with_word }
import ./spelling { has_no_line_end, spells }

part proofs/blocks

pub const fixture_count = 6

pub type Fixture = Int where 0 <= it < fixture_count
pub type Bit = Int where 1 <= it <= 999

pub type Motion = rapid | straight | clockwise | counterclockwise
pub type Coordinates = absolute | relative
pub type Spindle = stopped | forward | backward
pub type Stop = pause | end

// These last for one line, and say what its X, Y, Z and P mean.
pub type Action = dwell | set_origin | set_shift | table_move | declare_position

pub data Block {
  units: Units? = none,
  coordinates: Coordinates? = none,
  motion: Motion? = none,
  action: Action? = none,
  spindle: Spindle? = none,
  extractor_on: Bool? = none,
  stop: Stop? = none,
  changes_bit: Bool = false,
  fixture: Fixture? = none,
  next_bit: Bit? = none,
  feed: Amount? = none,
  rpm: Amount? = none,
  p: Amount? = none,
  x: Number? = none,
  y: Number? = none,
  z: Number? = none,
  i: Number? = none,
  j: Number? = none,
}

// Adds a word, such as G1 or X2.5. Its letter is in upper case.
pub inline fn Block.add(edit self, letter: u8, number: Number) fails Mistake {
  match letter {
    'X' => set(edit @x, number)
    'Y' => set(edit @y, number)
    'Z' => set(edit @z, number)
    'I' => set(edit @i, number)
    'J' => set(edit @j, number)
    'F' => set(edit @feed, to_amount(number))
    'S' => set(edit @rpm, to_amount(number))
    'P' => set(edit @p, to_amount(number))
    'T' => set(edit @next_bit, to_bit(number))
    'G' => @add_g_code(to_code(number))
    'M' => @add_m_code(to_code(number))
    'N' => {}  // A label is only for people.
    else => fail :unknown_letter
  }
}

fn Block.add_g_code(edit self, code: Int) fails Mistake {
  match code {
    0 => set(edit @motion, Motion.rapid)
    1 => set(edit @motion, Motion.straight)
    2 => set(edit @motion, Motion.clockwise)
    3 => set(edit @motion, Motion.counterclockwise)
    4 => set(edit @action, Action.dwell)
    10 => set(edit @action, Action.set_origin)
    20 => set(edit @units, Units.inches)
    21 => set(edit @units, Units.millimetres)
    52 => set(edit @action, Action.set_shift)
    53 => set(edit @action, Action.table_move)
    54..=59 => set(edit @fixture, code - 54)
    90 => set(edit @coordinates, Coordinates.absolute)
    91 => set(edit @coordinates, Coordinates.relative)
    92 => set(edit @action, Action.declare_position)
    else => fail :unknown_code
  }
}

fn Block.add_m_code(edit self, code: Int) fails Mistake {
  match code {
    0 => set(edit @stop, Stop.pause)
    2 | 30 => set(edit @stop, Stop.end)
    3 => set(edit @spindle, Spindle.forward)
    4 => set(edit @spindle, Spindle.backward)
    5 => set(edit @spindle, Spindle.stopped)
    6 if @changes_bit => fail :repeated
    6 => @changes_bit = true
    8 => set(edit @extractor_on, true)
    9 => set(edit @extractor_on, false)
    else => fail :unknown_code
  }
}

fn set<T>(edit slot: T?, take value: T) fails Mistake {
  if slot is not none { fail :repeated }
  slot = value
}

fn to_amount(number: Number) -> Amount fails Mistake { Amount.of(number) else fail :negative }

fn to_code(number: Number) -> Int fails Mistake { numbers.to_whole(number) else fail :unknown_code }

fn to_bit(number: Number) -> Bit fails Mistake {
  whole = numbers.to_whole(number) else fail :bad_bit
  Bit.of(whole) else fail :bad_bit
}

const part_count = 18

data Word { letter: Capital, number: Number }

type Capital = u8 where 'A' <= it <= 'Z'

// The whole number after a G, an M or a T.
type Code = Int where 0 <= it <= 999

// Writes the block as a line of a job, without a line ending.
pub fn Block.text(self) -> Text {
  // The scanner reads it back as the same block, once a space has ended its last word.
  claim between_words(Block {}).after(result.bytes + [' ']) == between_words(self)
  claim not result.has('\n')

  var text = ""
  for at, slot in @words() {
    invariant says(text, @first_parts(at)) and not text.has('\n')

    proof adds_next_part(self, at)
    word = slot else continue
    digits = numbers.format(word.number)
    proof says_one_more(text, @first_parts(at), word, digits)
    if not text.is_empty() { text.push(' ') }
    text.push(word.letter)
    text.add(digits)
  }

  text
}

// Returns the word for each part that the block has, in the order that they're written.
fn Block.words(self) -> [Word?; part_count] {
  [
    code_word('G', @units.map(units => units_code(units))),
    code_word('G', @coordinates.map(coordinates => coordinates_code(coordinates))),
    code_word('G', @fixture.map(fixture => fixture_code(fixture))),
    code_word('G', @action.map(action => action_code(action))),
    code_word('G', @motion.map(motion => motion_code(motion))),
    number_word('P', @p),
    number_word('X', @x),
    number_word('Y', @y),
    number_word('Z', @z),
    number_word('I', @i),
    number_word('J', @j),
    number_word('F', @feed),
    number_word('S', @rpm),
    code_word('T', @next_bit),
    code_word('M', if @changes_bit { 6 } else { none }),
    code_word('M', @spindle.map(spindle => spindle_code(spindle))),
    code_word('M', @extractor_on.map(is_on => extractor_code(is_on))),
    code_word('M', @stop.map(stop => stop_code(stop))),
  ]
}

fn number_word(letter: Capital, number: Number?) -> Word? { Word { letter, number: try number } }

fn code_word(letter: Capital, code: Code?) -> Word? { Word { letter, number: (try code) * one } }

fn fixture_code(fixture: Fixture) -> Code { 54 + fixture }

table extractor_code(is_on: Bool) -> Code {
  true  => 8
  false => 9
}

table units_code(units: Units) -> Code {
  :inches      => 20
  :millimetres => 21
}

table coordinates_code(coordinates: Coordinates) -> Code {
  :absolute => 90
  :relative => 91
}

table motion_code(motion: Motion) -> Code {
  :rapid            => 0
  :straight         => 1
  :clockwise        => 2
  :counterclockwise => 3
}

table action_code(action: Action) -> Code {
  :dwell            => 4
  :set_origin       => 10
  :set_shift        => 52
  :table_move       => 53
  :declare_position => 92
}

table spindle_code(spindle: Spindle) -> Code {
  :forward  => 3
  :backward => 4
  :stopped  => 5
}

table stop_code(stop: Stop) -> Code {
  :pause => 0
  :end   => 2
}
