import ./numbers { format, one }
import ./scanner { Scanner }

// Runs the text on the machine, and returns where the tool is after each line.
pub fn run_text(edit machine: Machine, job: Str) -> List<Point> {
  var positions = List<Point>()
  for line in job.lines() {
    var scanner = Scanner()
    _ = scanner.read_line("{line}\n", 0)
    machine.run(scanner.block)
    positions.push(machine.position)
  }

  positions
}

// Returns a new machine as the job leaves it.
pub fn machine_after(job: Str) -> Machine {
  var machine = Machine {}
  _ = run_text(edit machine, job)
  machine
}

// Returns where the job leaves the tool, in millimetres.
fn reaches(job: Str) -> Text {
  Point { x, y, z } = machine_after(job).position
  "{format(x)} {format(y)} {format(z)}"
}

test "an axis that a move doesn't name stays where it is" {
  expect reaches("") == "0 0 0"
  expect reaches("X1 Y2 Z3\nY5") == "1 5 3"
}

test "relative moves and inches linger, and apply to their own line" {
  expect reaches("X10\nX1 G91\nX1 Z-0.5") == "12 0 -0.5"
  expect reaches("X1 G20\nY2\nG21 Z3") == "25.4 50.8 3"
  expect reaches("G91 G20 X0.00001\nX0.00001\nG90 Y1") == "0.000508 25.4 0"
}

test "a move is measured from the fixture's origin plus the shift" {
  expect reaches("G10 P2 X100 Y200\nX1") == "1 0 0"
  expect reaches("G10 P2 X100 Y200\nG55 X1") == "101 0 0"
  expect reaches("G10 P2 X100 Y200\nG10 P2 Y7\nG52 X10 Z-3\nG55 X1 Y1 Z0") == "111 8 -3"
  expect reaches("G52 X10\nG91 X1") == "1 0 0"
}

test "G92 renames the place where the tool stands" {
  expect reaches("G10 P1 X100\nX5\nG92 X2") == "105 0 0"
  expect reaches("G10 P1 X100\nX5\nG92 X2\nX3") == "106 0 0"
  expect reaches("G10 P1 X100\nX5\nG92 X2\nG55 X0") == "3 0 0"
}

test "G53 ignores offsets and relative moves, for one line" {
  expect reaches("G52 X10\nX1\nG91\nG53 X4") == "4 0 0"
  expect reaches("G52 X10\nG53 X4\nX4") == "14 0 0"
}

test "an arc ends at its X, Y and Z, and with none of them is a full circle" {
  expect reaches("G2 X10 Z-1 I5 F100\nG3 J2") == "10 0 -1"
}

test "the feed keeps its speed when the units change" {
  expect machine_after("G20 F10\nG21").settings.feed == 254 * one
}

test "T only chooses a bit, and M6 loads it and stops the spindle" {
  settings = machine_after("M3\nT2 M6\nT3").settings
  expect (settings.bit, settings.next_bit, settings.spindle) == (2, 3, :stopped)
  expect machine_after("M3 T2 M6").settings.spindle == :forward
}

test "a block that the machine can't run is refused" {
  expect machine_after(each("G10 X1", "G10 P0", "G10 P7", "G10 P1.5")) fails :bad_fixture
  expect machine_after(each("G4", "G4 P1 X1")) fails :bad_dwell
  expect machine_after(each("P1", "G52 P1")) fails :stray_p
  expect machine_after(each("X1 I1", "G2 G52 I1")) fails :stray_centre
  expect machine_after("G2 X1 F1") fails :no_centre
  expect machine_after(each("G1 X1", "F5\nG3 I1 F0")) fails :no_feed
  expect machine_after(
    each("G20 X0.000001", "G20 F999999999", "G20 G2 I0.000001 F1")
  ) fails :bad_inches
  expect machine_after(each("G91 X999999999\nX1", "X999999999\nG92 X-1")) fails :too_far
}
