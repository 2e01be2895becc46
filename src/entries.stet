// Follows the tool through a job, and remembers the latest lines that it could restart from.
import ./blocks { Block }
import ./machine { Machine, holds_move }
import ./mistakes { Mistake }
import ./numbers { Amount, Length }
import ./request { Request }

pub const remembered = 16

// How many entries before the latest one.
pub type Back = Int where 0 <= it < remembered

pub type LineNumber = Size where it >= 1

// A line of the job, with the offset of its first byte.
pub data Line { number: LineNumber, offset: Size }

// A line that a restart can begin with. That's an entry point, whose move begins at or above the
// wood's surface and ends below it, or with --in-cut any cut.
pub data Entry {
  line: Line,

  // The position is from before the line, but the settings are from after it. Running the line
  // again then changes no setting, and a restart already has its feed and its spindle speed.
  machine: Machine,

  // This is the longest single G4 on any earlier line, or 0 if there's none.
  longest_wait: Amount,
}

pub type Tracker {
  pub readonly request: Request,
  pub readonly machine: Machine = Machine {},
  pub readonly highest: Length = 0,
  pub readonly latest_pause: LineNumber? = none,
  pub readonly longest_wait: Amount = 0,

  // This is a ring, in which each new entry replaces the oldest.
  recent: [Entry?; remembered] = [none; remembered],
  newest: Back = 0,
}
  // No entry starts in the wood unless that was asked for, or cuts without a feed.
  claim every slot in @recent {
    if slot is some(entry) {
      (@request.in_cut or entry.machine.position.z >= @request.surface)
        and entry.machine.settings.can_move()
    }
  }

  // The tool isn't above its highest point, and nor is the start of any entry.
  claim @machine.position.z <= @highest
  claim every slot in @recent {
    if slot is some(entry) { entry.machine.position.z <= @highest }
  }

pub fn Tracker.new(request: Request) -> Tracker { Tracker { request } }

pub fn Tracker.run(edit self, block: Block, line: Line) fails Mistake {
  // Up to the break, a line that takes the tool into the wood becomes the latest entry. With
  // `in_cut`, so does each later move that ends there. No other line does.
  claim if succeeds {
    if line.number <= @request.broke_at
        and @machine.position.z < @request.surface
        and (old @machine.position.z >= @request.surface
          or (@request.in_cut and holds_move(block) and (old self).entry(0) is not none)) {
      @entry(0) == Entry {
        line,
        machine: Machine { position: old @machine.position, settings: @machine.settings },
        longest_wait: old @longest_wait,
      } and every back in 1..remembered { @entry(back) == (old self).entry(back - 1) }
    } else {
      every back in 0..remembered { @entry(back) == (old self).entry(back) }
    }
  }

  // It takes every line that the machine does, and leaves the machine as that line does.
  claim if (old @machine).after(block) returns machine { succeeds and @machine == machine }

  claim @request == old @request
  claim if succeeds { @highest == max(old @highest, @machine.position.z) }

  start = @machine.position
  @machine.run(block)
  @highest = max(@highest, @machine.position.z)
  if block.stop is some(:pause) { @latest_pause = line.number }
  surface = @request.surface
  is_entry = @machine.position.z < surface and (start.z >= surface or @goes_on_cutting(block))
  if is_entry and line.number <= @request.broke_at {
    @newest = (@newest + 1) % remembered
    @recent[@newest] = Entry {
      line,
      machine: Machine { position: start, settings: @machine.settings },
      longest_wait: @longest_wait,
    }
  }

  if block.action is some(:dwell) and block.p is some(wait) {
    @longest_wait = max(@longest_wait, wait)
  }
}

// A job may start below the surface, but it isn't cutting until its first entry point.
fn Tracker.goes_on_cutting(self, block: Block) -> Bool {
  @request.in_cut and holds_move(block) and @recent[@newest] is not none
}

// Returns none if there haven't been that many entries.
pub fn Tracker.entry(self, back: Back) -> Entry? {
  @recent[(@newest + remembered - back) % remembered]
}

// Whether the entry starts in the wood, with a spindle that isn't turning.
pub fn Tracker.is_stalled(self, entry: Entry) -> Bool {
  entry.machine.position.z < @request.surface and not entry.machine.settings.is_turning()
}

// Returns the latest pause that a restart from this entry would go back past, even on its own line.
pub fn Tracker.pause_since(self, entry: Entry) -> LineNumber? {
  pause = try @latest_pause
  if pause >= entry.line.number { pause } else { none }
}
