// What the router does with each block, and everything that it remembers afterwards.
import ./blocks { Bit, Block, Coordinates, Fixture, Motion, Spindle, fixture_count }
import ./mistakes { Mistake }
import ./numbers { Amount, Length, Number, Units }

pub data Point { x: Length = 0, y: Length = 0, z: Length = 0 }

// Everything that lingers from one line to the next, apart from where the tool is. The defaults are
// what a job starts with.
pub data Settings {
  units: Units = :millimetres,
  coordinates: Coordinates = :absolute,
  motion: Motion = :rapid,
  fixture: Fixture = 0,
  origins: [Point; fixture_count] = [Point {}; fixture_count],
  shift: Point = Point {},  // This is added to the origin of whichever fixture is in use.
  feed: Amount = 0,  // This is in nanometres a minute, so a change of units leaves the speed alone.
  rpm: Amount = 0,
  spindle: Spindle = :stopped,
  extractor_on: Bool = false,
  bit: Bit = 1,
  next_bit: Bit = 1,  // This is the one that M6 will load.
}

// The position is that of the bit's tip on the table, so no offset or unit changes it.
pub data Machine { position: Point = Point {}, settings: Settings = Settings {} }

// A block's settings take effect before its move, wherever they stand in the line.
pub fn Machine.run(edit self, block: Block) fails Mistake {
  check_words(block)
  @settings.update(block)

  match block.action {
    none | some(:table_move) => @move(block)
    some(:dwell) => {}
    some(:set_origin) => {
      edit origin = @settings.origins[fixture_named(block.p)]
      origin = with_axes(origin, block, @settings.units)
    }
    some(:set_shift) => @settings.shift = with_axes(@settings.shift, block, @settings.units)
    some(:declare_position) => @declare_position(block)
  }
}

pub spec fn Machine.after(self, block: Block) -> Machine fails Mistake {
  var machine = self
  machine.run(block)
  machine
}

// Refuses words that the block's action has no use for.
fn check_words(block: Block) fails Mistake {
  if block.action is some(:dwell) and (block.p is none or has_axis(block)) { fail :bad_dwell }
  if block.p is not none and block.action is not some(:dwell | :set_origin) { fail :stray_p }
  if has_centre(block) and block.action is not (none | some(:table_move)) { fail :stray_centre }
}

// A full circle is a move, and so is one to where the tool already is.
pub fn holds_move(block: Block) -> Bool {
  block.action is (none | some(:table_move)) and (has_axis(block) or has_centre(block))
}

fn has_axis(block: Block) -> Bool {
  block.x is not none or block.y is not none or block.z is not none
}

fn has_centre(block: Block) -> Bool { block.i is not none or block.j is not none }

fn Settings.update(edit self, block: Block) fails Mistake {
  if block.units is some(units) { @units = units }
  if block.coordinates is some(coordinates) { @coordinates = coordinates }
  if block.motion is some(motion) { @motion = motion }
  if block.fixture is some(fixture) { @fixture = fixture }
  if block.feed is some(feed) { @feed = in_nanometres(feed, @units) }
  if block.rpm is some(rpm) { @rpm = rpm }
  if block.next_bit is some(bit) { @next_bit = bit }
  if block.changes_bit {
    @bit = @next_bit
    @spindle = :stopped
  }

  if block.spindle is some(spindle) { @spindle = spindle }
  if block.extractor_on is some(is_on) { @extractor_on = is_on }
}

pub fn Settings.can_move(self) -> Bool { @motion == :rapid or @feed > 0 }

pub fn Settings.is_turning(self) -> Bool { @spindle != :stopped and @rpm > 0 }

// An arc is level or a helix, so like a straight move it's never lower than its lower end.
fn Machine.move(edit self, block: Block) fails Mistake {
  if not has_axis(block) and not has_centre(block) { return }

  units = @settings.units
  if @settings.motion is :clockwise | :counterclockwise {
    if not has_centre(block) { fail :no_centre }
    if block.i is some(i) { _ = in_nanometres(i, units) }
    if block.j is some(j) { _ = in_nanometres(j, units) }
  } else if has_centre(block) {
    fail :stray_centre
  }

  if not @settings.can_move() { fail :no_feed }

  (from_x, from_y, from_z) = @measured_from(block)
  if block.x is some(x) { @position.x = in_reach(from_x + in_nanometres(x, units)) }
  if block.y is some(y) { @position.y = in_reach(from_y + in_nanometres(y, units)) }
  if block.z is some(z) { @position.z = in_reach(from_z + in_nanometres(z, units)) }
}

// Returns the place on the table that a move's X, Y and Z are measured from.
fn Machine.measured_from(self, block: Block) -> (Int, Int, Int) {
  if block.action is some(:table_move) { return (0, 0, 0) }
  if @settings.coordinates == :relative { return (@position.x, @position.y, @position.z) }

  origin = @settings.origins[@settings.fixture]
  shift = @settings.shift
  (origin.x + shift.x, origin.y + shift.y, origin.z + shift.z)
}

// Sets the shift so that the tool, where it stands, has the block's coordinates.
fn Machine.declare_position(edit self, block: Block) fails Mistake {
  origin = @settings.origins[@settings.fixture]
  units = @settings.units
  edit shift = @settings.shift
  if block.x is some(x) {
    shift.x = in_reach(@position.x - origin.x - in_nanometres(x, units))
  }

  if block.y is some(y) {
    shift.y = in_reach(@position.y - origin.y - in_nanometres(y, units))
  }

  if block.z is some(z) {
    shift.z = in_reach(@position.z - origin.z - in_nanometres(z, units))
  }
}

// Returns the point with each axis that the block names replaced.
fn with_axes(point: Point, block: Block, units: Units) -> Point fails Mistake {
  Point {
    x: if block.x is some(x) { in_nanometres(x, units) } else { point.x },
    y: if block.y is some(y) { in_nanometres(y, units) } else { point.y },
    z: if block.z is some(z) { in_nanometres(z, units) } else { point.z },
  }
}

// G10 counts the fixtures from 1.
fn fixture_named(p: Amount?) -> Fixture fails Mistake {
  number = p else fail :bad_fixture
  whole = numbers.to_whole(number) else fail :bad_fixture
  Fixture.of(whole - 1) else fail :bad_fixture
}

fn in_nanometres(number: Number, units: Units) -> Length fails Mistake {
  numbers.to_length(number, units) else fail :bad_inches
}

fn in_reach(nanometres: Int) -> Length fails Mistake { Length.of(nanometres) else fail :too_far }
