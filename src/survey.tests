import ./entries { LineNumber }
import ./machine { Point }
import ./numbers { Length, one }

fn survey(
  job: [u8],
  reached: LineNumber,
  surface: Length = 0,
  chunk_size: Int = 4096,
  in_cut: Bool = false,
) -> Tracker {
  var so_far = Survey(Request { reached, broke_at: reached, surface, in_cut })
  for chunk in job.chunks(chunk_size) { so_far.read(chunk) }
  so_far.finish()
}

fn entry_line(job: [u8], reached: LineNumber, surface: Length = 0) -> Int? {
  survey(job, reached, surface).entry(back: 0)?.line.number
}

const two_cuts = """
  G0 Z5
  G1 Z-1 F100
  X10
  Z-2
  G0 Z8
  X20
  G1 Z-1 F200
  X30
  """

test "the entry is the latest at or before LINE" {
  expect entry_line(two_cuts, 1) is none
  expect entry_line(two_cuts, each(2..=6)) == 2
  expect entry_line(two_cuts, each(7..=8)) == 7
}

test "an entry has its line's offset, start and settings, however the job is cut into chunks" {
  tracker = survey(two_cuts, 8, chunk_size: each(1..=20))
  entry = tracker.entry(back: 0) else panic("there's an entry")
  expect two_cuts[entry.line.offset..] == "G1 Z-1 F200\nX30"
  expect entry.machine.position == Point { x: 20 * one, z: 8 * one }
  expect entry.machine.settings.feed == 200 * one
  expect tracker.highest == 8 * one
}

test "the last 16 entries are remembered, the latest first" {
  plunges = each(1, 15, 16, 17, 40)
  tracker = survey("Z1\nZ-1\n".repeat(plunges), 2 * plunges)
  for back in 0..16 {
    expected: Int? = if back < plunges { 2 * (plunges - back) } else { none }
    expect tracker.entry(back)?.line.number == expected
  }
}

test "touching the surface isn't entering the wood" {
  expect entry_line("Z5\nZ0", 2) is none
  expect entry_line("Z5\nZ0\nZ-0.000001", 3) == 3
  expect entry_line("Z-1\nZ0\nZ-1", 3) == 3
}

test "ramps, helixes and rapids enter the wood too" {
  expect entry_line("Z1 F9\n" + each("G1 X9 Z-1", "G2 I3 Z-1", "G0 Z-1", "G91 Z-2"), 2) == 2
}

test "the surface is on the table, and offsets don't move it" {
  expect entry_line("Z5\nG52 Z-3\nZ2", 3) == 3
  expect entry_line("Z5\nG52 Z3\nZ-2", 3) is none
  expect entry_line("Z25\nZ17\nZ-1", 3, surface: 18 * one) == 2
}

fn cut_line(job: [u8], reached: LineNumber, surface: Length = 0) -> Int? {
  survey(job, reached, surface, in_cut: true).entry(back: 0)?.line.number
}

test "with in_cut, the entry is the latest move that ends in the wood" {
  expected: List<Int?> = [none, 2, 3, 4, 4, 4, 7, 8]
  for index, line in expected { expect cut_line(two_cuts, index + 1) == line }
}

test "a move of any kind is a cut, even if it ends where it starts" {
  move = each("X1", "G0 Y1", "G53 Z-2", "G2 I5", "G3 J1 Z-0.5", "Z-1", "G91 X0", "Z-0.000001")
  expect cut_line("G1 F9 Z-1\n{move}", 2) == 2
}

test "a line isn't a cut if it holds no move, or its move leaves the wood" {
  settings = ["", "(X1)", "G2 F5 M3", "G53", "G4 P1", "G10 P1 Z-1", "G52 Z-1", "G92 Z-1"]
  for line in settings[..] + ["Z0", "X1 Z1"] { expect cut_line("G1 F9 Z-1\n{line}\n", 2) == 1 }
}

test "no move is a cut before the first entry point" {
  job = "X1\nZ5\nZ18\nZ17\nX2"
  expect cut_line(job, each(1..=3), surface: 18 * one) is none
  expect cut_line(job, 5, surface: 18 * one) == 5
}

test "LINE has to be one that the machine could have reached" {
  expect survey("", 1) fails :ends_early(0)
  expect survey(each("X1\nX2", "X1\nX2\n", "X1\r\n\r\n"), 3) fails :ends_early(2)
  expect survey("Z-1\nM2\nX1\n", 3) fails :ends_early(2)
  expect entry_line("Z-1\nM0\nM2\nX1\n", 3) == 1
}

test "a mistake stops the scan at its line, and nothing past LINE is read" {
  expect survey("Z-1\nG81\nX1\n", 3) fails :mistake(2, :unknown_code)
  expect survey("Z-1\nG1 X1\n", 2) fails :mistake(2, :no_feed)
  expect survey("Z-1\n(oops", 2) fails :mistake(2, :open_comment)
  expect entry_line("Z-1\nG81\nX1\n", 1) == 1
}
