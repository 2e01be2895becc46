// The answers that tests expect of the command. Nothing here uses the code that writes a program.
import server/scenarios { CommandResult }

pub fn printed(program: Str) -> CommandResult { CommandResult { stdout: program } }

pub fn refused(exit_code: u8, message: Str) -> CommandResult {
  CommandResult { exit_code, stderr: "restart: {message}\n" }
}

pub fn refused_for_clearance(highest: Str) -> CommandResult {
  refused(
    1,
    "the job has been up to Z{highest}, so --clearance can't be lower "
      + "(it's in millimetres on the table)",
  )
}

pub fn refused_for_spindle(line: Int) -> CommandResult {
  refused(
    1,
    "the spindle isn't turning at line {line}, so the new bit can't come down into the cut",
  )
}

pub fn refused_for_pause(line: Int) -> CommandResult {
  refused(
    1,
    "this goes back past the pause at line {line}, so put the work and the clamps back as they "
      + "were for that cut, and give --past-pause",
  )
}

// The words of an opening that differ from one restart to another.
pub data Opening {
  line: Int,
  clearance: Text,
  bit: Text = "T1",
  spindle: Text,
  wait: Text = "P5",
  travel: Text = "X0 Y0",
  quick_move: Text? = none,
  descent: Text,
  is_into_cut: Bool = false,
  restored_feed: Text? = none,
  origins: List<Text> = [],  // These are the first fixtures', and the others are at zero.
  shift: Text = zero,
  modes: Text = "G21 G90 G54 G1 T1",
}

pub const zero = "X0 Y0 Z0"

// The whole of a run that prints this opening, and then the job from the opening's line on.
pub fn restarted(job: Str, opening: Opening) -> CommandResult {
  rest = job.lines()[opening.line - 1..].join("\n")
  printed("{opening.text()}{rest}\n")
}

pub fn Opening.text(self) -> Text {
  var text = "(Restart from line {@line})\n"
  text += step("G21 G53 G0 {@clearance}", "rise to clearance height")
  text += step("{@bit} M6", "load and measure the new bit")
  text += step(@spindle, "restore the spindle and the extractor")
  text += step("G4 {@wait}", "let the spindle reach its speed")
  text += step("G53 G0 {@travel}", "travel to the entry point")
  if @quick_move is some(z) { text += step("G53 G0 {z}", "come down quickly") }
  place = if @is_into_cut { "into the cut" } else { "to where the entry starts" }
  text += step("G53 {@descent}", "come down {place}")
  if @restored_feed is some(feed) { text += step(feed, "restore the feed") }
  for at, fixture in ["G54", "G55", "G56", "G57", "G58", "G59"] {
    text += step("G10 P{at + 1} {@origins.get(at) else zero}", "restore the origin of {fixture}")
  }

  text += step("G52 {@shift}", "restore the shift")
  text += step(@modes, "restore the modes and the next bit")
  text + "(The job goes on from its line {@line})\n"
}

pub fn step(words: Str, comment: Str) -> Text { "{words.pad_end(32)}({comment})\n" }
