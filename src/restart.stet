// Decides where a surveyed job restarts, and at what height the tool travels there.
import ./entries { Entry, Tracker }
import ./numbers { Length }
import ./preamble

pub data Restart { entry: Entry, clearance: Length }

pub table Refusal | message: LogLine {
  no_entry        | "the tool hasn't entered the wood by that line (if it should have, check --surface)"
  no_clearance    | "the clearance height isn't above the wood's surface, so give a --clearance that is"
}

// The job has already cleared its clamps at its highest, so that's the default clearance.
pub fn plan(tracker: Tracker, chosen_clearance: Length?) -> Restart fails Refusal {
  entry = tracker.latest else fail :no_entry
  clearance = chosen_clearance else tracker.highest
  if clearance <= tracker.surface { fail :no_clearance }
  Restart { entry, clearance }
}

// Returns all that goes before the rest of the job.
pub fn Restart.opening(self) -> Text {
  line = @entry.line.number
  steps = preamble.text(@entry.machine, @clearance)
  "(Restart from line {line})\n{steps}(The job goes on from its line {line})\n"
}
