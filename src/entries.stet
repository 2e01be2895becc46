// Follows the tool through a job, and remembers where it entered the wood.
import ./blocks { Block }
import ./machine { Machine }
import ./mistakes { Mistake }
import ./numbers { Length }

// A line of the job, by its number from 1 and the offset of its first byte.
pub data Line { number: Size, offset: Size }

// A line whose move begins at or above the wood's surface, and ends below it.
pub data Entry {
  line: Line,

  // The position is from before the line, but the settings are from after it. Running the line
  // again then changes no setting, and a restart already has its feed and its spindle speed.
  machine: Machine,
}

pub type Tracker {
  pub readonly surface: Length,
  pub readonly machine: Machine = Machine {},
  pub readonly highest: Length = 0,
  pub readonly latest: Entry? = none,
}

pub fn Tracker.new(surface: Length) -> Tracker { Tracker { surface } }

pub fn Tracker.run(edit self, block: Block, line: Line) fails Mistake {
  start = @machine.position
  @machine.run(block)
  @highest = max(@highest, @machine.position.z)
  if start.z >= @surface and @machine.position.z < @surface {
    @latest = Entry { line, machine: Machine { position: start, settings: @machine.settings } }
  }
}
