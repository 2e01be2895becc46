// What it means for some lines to take a stopped machine safely to an entry's start. This is only
// for claims. It names the harms, and doesn't say which lines a preamble should have.
import ./blocks { Block }
import ./goal { Goal }
import ./lines { blocks_in }
import ./machine { Machine, Point }
import ./mistakes { Mistake }
import ./numbers { Amount, Feed, Length, one }

// The machine partway through the lines, with what it doesn't itself remember.
pub spec data Progress {
  machine: Machine,
  has_new_bit: Bool = false,
  waited: Amount = 0,  // This is its longest wait since the spindle was last touched.
}

pub spec fn Progress.after(self, block: Block) -> Progress fails Mistake {
  machine = @machine.after(block)
  wait = if block.action is some(:dwell) { block.p else 0 } else { 0 }
  touches_spindle = block.changes_bit or block.spindle is not none or block.rpm is not none
  Progress {
    machine,
    has_new_bit: @has_new_bit or block.changes_bit,
    waited: if touches_spindle { 0 } else { max(@waited, wait) },
  }
}

// The broken bit has been replaced, and the new one is turning as it will for the cut.
pub spec fn Progress.is_ready_to_cut(self, goal: Goal) -> Bool {
  now = @machine.settings
  wanted = goal.target.settings
  @has_new_bit
    and @waited >= needed_wait(goal)
    and (now.bit, now.rpm, now.spindle) == (wanted.bit, wanted.rpm, wanted.spindle)
    and now.extractor_on == wanted.extractor_on
}

// A feed doesn't limit a rapid move.
spec fn is_no_faster(machine: Machine, target: Machine) -> Bool {
  target.settings.motion == :rapid
    or (machine.settings.motion != :rapid and machine.settings.feed <= target.settings.feed)
}

// A plunge feed only limits a G1.
spec fn is_within(machine: Machine, plunge_feed: Feed) -> Bool {
  machine.settings.motion == :straight and machine.settings.feed <= plunge_feed
}

// The spindle needs 5 seconds, or the job's longest wait before the entry if that's longer.
pub spec fn needed_wait(goal: Goal) -> Int { max(5 * one, goal.longest_wait) }

// The last stretch of the way down begins here. Only an approach puts that below clearance height,
// and then it's the lowest place that's at least that far above both the target and the wood.
spec fn last_stretch_from(goal: Goal) -> Int {
  gap = goal.approach else return goal.clearance
  min(goal.clearance, max(goal.surface + gap, goal.target.position.z + gap))
}

// Whether an approach was asked for, and this is at least that far above the wood and the target.
spec fn allows_speed_at(goal: Goal, z: Length) -> Bool {
  goal.approach is some(gap) and z - goal.surface >= gap and z - goal.target.position.z >= gap
}

// The new bit is turning and at the target. If it has just moved, it came straight down the whole
// of the last stretch, within a plunge feed.
spec fn allows_in_wood(goal: Goal, before: Progress, after: Progress) -> Bool {
  from = before.machine.position
  Machine { position, settings } = after.machine
  position == goal.target.position
    and after.is_ready_to_cut(goal)
    and settings.spindle is :forward | :backward
    and settings.rpm > 0
    and (if from != position {
      from == Point { ..position, z: last_stretch_from(goal) }
        and goal.plunge_feed is some(feed)
        and is_within(after.machine, feed)
    })
}

pub spec fn allows(goal: Goal, before: Progress, block: Block, after: Progress) -> Bool {
  from = before.machine.position
  to = after.machine.position
  stays_clear = from.z >= goal.clearance and to.z >= goal.clearance
  drops_below_clearance = to.z < from.z and to.z < goal.clearance

  // Every move is straight, since even an arc that ends where it starts goes sideways.
  (block.i is none and block.j is none)
    // The tool only moves sideways, or has its bit changed, at clearance height or above.
    and (if from.x != to.x or from.y != to.y or block.changes_bit { stays_clear })
    // It may start in the wood, but no line leaves it lower than the target.
    and (if block != Block {} { to.z >= goal.target.position.z })
    // So it only goes into the wood if the target is there, and then with care.
    and (if block != Block {} and to.z < goal.surface { allows_in_wood(goal, before, after) })
    // No line leaves it higher than it has to go, where it could hit the top of its travel.
    and (if block != Block {} { to.z <= goal.clearance })
    // The spindle is never started, or given a speed, while it holds the broken bit.
    and (if block.spindle is some(:forward | :backward) or block.rpm is not none {
      after.has_new_bit
    })
    // The tool only drops below clearance when it's ready to cut.
    and (if drops_below_clearance { before.is_ready_to_cut(goal) and after.is_ready_to_cut(goal) })
    // It's then no faster than the entry or the plunge feed, unless it stops short for an approach.
    and (if drops_below_clearance and not allows_speed_at(goal, to.z) {
      is_no_faster(after.machine, goal.target)
        and (if goal.plunge_feed is some(feed) { is_within(after.machine, feed) })
    })
    // The last stretch is one move, so no quick move ends within it, even before a rapid entry.
    and (if to.z < from.z and to.z < last_stretch_from(goal) {
      from.z == last_stretch_from(goal) and to == goal.target.position
    })
    // No line waits longer than the spindle needs.
    and (if block.action is some(:dwell) { (block.p else 0) <= needed_wait(goal) })
    // Nothing pauses or ends the job.
    and block.stop is none
}

// The machine accepts every line, each is allowed, and they leave it exactly as the target is.
pub spec fn is_reached(goal: Goal, from: Progress, all: [Block]) -> Bool {
  decreases all.size

  block = all.first() else return from.machine == goal.target and from.is_ready_to_cut(goal)
  next = from.after(block) catch _ { return false }
  allows(goal, from, block, next) and is_reached(goal, next, all[1..])
}

// The text is safe and exact, whatever state the machine was stopped in.
pub spec fn is_safe_way_to(goal: Goal, text: [u8]) -> Bool {
  blocks_in(text) is some(all)
    and every stopped: Machine { is_reached(goal, Progress { machine: stopped }, all) }
}
