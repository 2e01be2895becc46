// The answers that tests expect of the command. Nothing here uses the code that writes a program.
import server/scenarios { CommandResult }

pub fn printed(program: Str) -> CommandResult { CommandResult { stdout: program } }

pub fn refused(exit_code: u8, message: Str) -> CommandResult {
  CommandResult { exit_code, stderr: "restart: {message}\n" }
}

pub fn refused_for_clearance(highest: Str) -> CommandResult {
  refused(
    1,
    "the job has been up to Z{highest}, so --clearance can't be lower "
      + "(it's in millimetres on the table)",
  )
}

pub fn refused_for_spindle(line: Int) -> CommandResult {
  refused(
    1,
    "the spindle isn't turning at line {line}, so the new bit can't come down into the cut",
  )
}

pub fn refused_for_pause(line: Int) -> CommandResult {
  refused(
    1,
    "this goes back past the pause at line {line}, so put the work and the clamps back as they "
      + "were for that cut, and give --past-pause",
  )
}
