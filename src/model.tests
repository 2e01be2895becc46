// A slow, plain router, written from the language's description. It shares no code with the
// program. It only runs valid jobs.

// Lengths are in ten-millionths of a millimetre, in the order X, Y, Z.
pub const millimetre = 10_000_000

// What the router did for one line that moved it.
pub data Move {
  from: [Int; 3],
  to: [Int; 3],
  centre: [Int; 2],
  motion: Text,
  feed: Int,
  rpm: Int,
  spindle: Text,
  extractor: Text,
  bit: Int,
}

pub type Router {
  pub position: [Int; 3] = [0; 3],
  units: Text = "G21",
  coordinates: Text = "G90",
  motion: Text = "G0",
  fixture: Int = 0,
  origins: [[Int; 3]; 6] = [[0; 3]; 6],
  shift: [Int; 3] = [0; 3],
  feed: Int = 0,
  rpm: Int = 0,
  spindle: Text = "M5",
  extractor: Text = "M9",
  bit: Int = 1,
  next_bit: Int = 1,
}

pub fn Router.new() -> Router { Router {} }

type Written = Decimal(6)

const signs = ascii_set("+-")

// Returns the line's words in one spelling, so that `g01 x+.50` gives G1 and X0.5.
fn words_of(line: Str) -> List<Text> {
  var spaced = "", in_comment = false
  for character in line.upper_ascii().chars {
    match character {
      ')' => in_comment = false
      _ if in_comment => {}
      '(' => in_comment = true
      ';' => break
      'A'..='Z' => spaced.add(" {character}")
      else => spaced.push_char(character)
    }
  }

  spaced.words().map(word => {
    sign = if word.contains("-") { "-" } else { "" }
    (whole, fraction) = word[1..].trim_chars(signs).cut('.')
    units = "0{whole}".to_int() else panic("the model only runs valid jobs")
    "{word[..1]}{sign}{units}.{fraction else ""}0".without_trailing_zeros()
  })
}

// Returns the number of the word that has this letter, in millionths.
fn value(words: [Text], letter: Str) -> Int? {
  word = try words.first_where(each_word => each_word.starts_with(letter))
  number = Written.read(word[1..]) else panic("the model only runs valid jobs")
  number.units
}

pub fn pauses(line: Str) -> Bool { words_of(line).has("M0") }

// Returns how long the line waits, in millionths of a second.
pub fn wait_of(line: Str) -> Int? {
  words = words_of(line)
  if words.has("G4") { value(words, "P") } else { none }
}

fn Router.length(self, words: [Text], letter: Str) -> Int? {
  millionths = try value(words, letter)
  millionths * if @units == "G20" { 254 } else { 10 }
}

fn Router.take_settings(edit self, words: [Text]) {
  if value(words, "T") is some(bit) { @next_bit = bit / 1_000_000 }
  if words.has("M6") {
    @bit = @next_bit
    @spindle = "M5"
  }

  for word in words {
    match word {
      "G20" | "G21" => @units = word
      "G90" | "G91" => @coordinates = word
      "G0" | "G1" | "G2" | "G3" => @motion = word
      "G54" | "G55" | "G56" | "G57" | "G58" | "G59" => @fixture = word[2] - '4'
      "M3" | "M4" | "M5" => @spindle = word
      "M8" | "M9" => @extractor = word
      else => {}
    }
  }

  if @length(words, "F") is some(feed) { @feed = feed }
  if value(words, "S") is some(rpm) { @rpm = rpm }
}

pub fn Router.run_line(edit self, line: Str) -> Move? {
  words = words_of(line)
  @take_settings(words)

  from = @position
  var moved = words.any(word => word[0] is 'I' | 'J')
  for axis, letter in ["X", "Y", "Z"] {
    length = @length(words, letter) else continue
    origin = @origins[@fixture][axis]
    if words.has("G10") {
      p = value(words, "P") else panic("the model only runs valid jobs")
      @origins[p / 1_000_000 - 1][axis] = length
    } else if words.has("G52") {
      @shift[axis] = length
    } else if words.has("G92") {
      @shift[axis] = from[axis] - origin - length
    } else {
      moved = true
      @position[axis] = if words.has("G53") {
        length
      } else if @coordinates == "G91" {
        from[axis] + length
      } else {
        origin + @shift[axis] + length
      }
    }
  }

  if not moved { return none }
  Move {
    from,
    to: @position,
    centre: [@length(words, "I") else 0, @length(words, "J") else 0],
    motion: @motion,
    feed: @feed,
    rpm: @rpm,
    spindle: @spindle,
    extractor: @extractor,
    bit: @bit,
  }
}

pub fn Router.run(edit self, lines: [Text]) -> List<Move> {
  var moves = List<Move>()
  for line in lines {
    if @run_line(line) is some(move) { moves.push(move) }
  }

  moves
}
