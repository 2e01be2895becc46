// Decides where a surveyed job restarts, and at what height the tool travels there.
import ./entries { Back, Entry, Tracker }
import ./numbers { Length, format }
import ./preamble

pub data Restart { entry: Entry, clearance: Length }

pub table Refusal | message: LogLine {
  no_entry        | "the tool hasn't entered the wood by that line (is --surface right?)"
  too_far_back    | "the tool hasn't entered the wood that many times (see --list)"
  no_clearance    | "the clearance height isn't above the wood, so give a --clearance that is"
}

// The job has already cleared its clamps at its highest, so that's the default clearance.
pub fn plan(tracker: Tracker, back: Back, chosen_clearance: Length?) -> Restart fails Refusal {
  claim succeeds
    == (tracker.entry(0) is not none
      and tracker.entry(back) is not none
      and (chosen_clearance else tracker.highest) > tracker.surface)
  claim if succeeds { result.clearance == (chosen_clearance else tracker.highest) }
  claim if succeeds { tracker.entry(back) == result.entry }

  claim if succeeds { result.entry.machine.settings.can_move() }

  // The tool travels above the wood, and stops before it's in the wood.
  claim if succeeds {
    result.clearance > tracker.surface and result.entry.machine.position.z >= tracker.surface
  }

  if tracker.entry(back: 0) is none { fail :no_entry }
  entry = tracker.entry(back) else fail :too_far_back
  clearance = chosen_clearance else tracker.highest
  if clearance <= tracker.surface { fail :no_clearance }
  Restart { entry, clearance }
}

// Returns a line for each entry that a restart could use, with the latest first.
pub fn list_choices(tracker: Tracker) -> Text fails Refusal {
  if tracker.entry(back: 0) is none { fail :no_entry }

  var choices = ""
  for back in 0..entries.remembered {
    Entry { line, machine } = tracker.entry(back) else break
    place = "X{format(machine.position.x)} Y{format(machine.position.y)}"
    choices.add("--back {back}: line {line.number}, at {place}, with T{machine.settings.bit}\n")
  }

  choices
}

// Returns all that goes before the rest of the job.
pub fn Restart.opening(self) -> Text {
  line = @entry.line.number
  steps = preamble.text(@entry.machine, @clearance)
  "(Restart from line {line})\n{steps}(The job goes on from its line {line})\n"
}
