// Proves what the preamble's blocks do to the machine.
part of preamble

// What the steps need of their goal.
spec fn is_reachable(goal: Goal) -> Bool {
  Machine { position, settings } = goal.target
  settings.can_move()
    and goal.clearance > goal.surface
    and goal.clearance >= position.z
    and (position.z >= goal.surface or (goal.plunge_feed is not none and settings.is_turning()))
}

// Each of these is how many steps are done once the step that it names is.
const after_rise = 1
const after_bit_change = after_rise + 1
const after_spindle = after_bit_change + 1
const after_wait = after_spindle + 1
const after_travel = after_wait + 1

spec fn after_quick_move(goal: Goal) -> Int { after_travel + Int(quick_stop(goal) is not none) }

spec fn after_descent(goal: Goal) -> Int { after_quick_move(goal) + 1 }

// The feed only needs a step of its own after a plunge.
spec fn after_feed(goal: Goal) -> Int { after_descent(goal) + Int(goal.plunge_feed is not none) }

spec fn after_origin(goal: Goal, fixture: Int) -> Int { after_feed(goal) + fixture + 1 }

spec fn after_shift(goal: Goal) -> Int { after_origin(goal, fixture_count - 1) + 1 }

spec fn after_modes(goal: Goal) -> Int { after_shift(goal) + 1 }

// What the first `done` steps have achieved.
spec fn is_ready_for(done: Int, progress: Progress, goal: Goal) -> Bool {
  Machine { position, settings } = progress.machine
  target = goal.target
  wanted = target.settings
  (if after_rise <= done < after_modes(goal) { settings.units == :millimetres })
    and (if after_rise <= done <= after_travel { position.z == goal.clearance })
    and (if done >= after_bit_change { settings.bit == wanted.bit and progress.has_new_bit })
    and (if done >= after_spindle {
      settings.rpm == wanted.rpm
        and settings.spindle == wanted.spindle
        and settings.extractor_on == wanted.extractor_on
    })
    and (if done >= after_wait { progress.waited >= needed_wait(goal) })
    and (if done >= after_travel {
      position.x == target.position.x and position.y == target.position.y
    })
    and (if after_travel < done <= after_quick_move(goal) { quick_stop(goal) == position.z })
    and (if done >= after_descent(goal) { position.z == target.position.z })
    and (if done >= after_feed(goal) { settings.feed == wanted.feed })
    and (every fixture in 0..fixture_count {
      if done >= after_origin(goal, fixture) {
        settings.origins[fixture] == wanted.origins[fixture]
      }
    })
    and (if done >= after_shift(goal) { settings.shift == wanted.shift })
    and (if done >= after_modes(goal) { progress.machine == target })
}

proof fn step_is_safe(goal: Goal, all: [Step], done: Int, progress: Progress) {
  require is_reachable(goal)
  require steps(goal) returns _
  require all == steps(goal)
  require 0 <= done < all.size and is_ready_for(done, progress, goal)
  claim all.size == after_modes(goal)
  claim progress.after(all[done].block) returns next
    and allows(goal, progress, all[done].block, next)
    and is_ready_for(done + 1, next, goal)
}

proof fn rest_is_safe(goal: Goal, all: [Step], done: Int, progress: Progress) {
  require is_reachable(goal)
  require steps(goal) returns _
  require all == steps(goal)
  require 0 <= done <= all.size and is_ready_for(done, progress, goal)
  decreases all.size - done
  claim is_reached(goal, progress, blocks_of(all)[done..])

  if done < all.size {
    step_is_safe(goal, all, done, progress)
    rest_is_safe(goal, all, done + 1, progress.after(all[done].block))
  }
}

// Whatever state the machine was stopped in, the steps take it safely to the target.
pub proof fn is_safe_and_exact(stopped: Machine, goal: Goal) {
  require is_reachable(goal)
  claim is_reached(goal, Progress { machine: stopped }, blocks_of(steps(goal)))

  rest_is_safe(goal, steps(goal), 0, Progress { machine: stopped })
}

pub spec fn blocks_of(all: [Step]) -> [Block] { all.map(each_step => each_step.block) }

// A line that's only a comment does nothing, so one can go before the steps and one after them.
pub proof fn is_safe_between_comments(goal: Goal) {
  require is_reachable(goal)

  spec all = blocks_of(steps(goal))
  claim every stopped: Machine {
    is_reached(goal, Progress { machine: stopped }, [Block {}] + all + [Block {}])
  } by {
    is_safe_and_exact(stopped, goal)
    ends_with_comment(goal, Progress { machine: stopped }, all)
    comment_does_nothing(goal, Progress { machine: stopped })
  }
}

proof fn comment_does_nothing(goal: Goal, progress: Progress) {
  claim progress.after(Block {}) == progress and allows(goal, progress, Block {}, progress)
}

proof fn ends_with_comment(goal: Goal, progress: Progress, all: [Block]) {
  require is_reached(goal, progress, all)
  decreases all.size
  claim is_reached(goal, progress, all + [Block {}])

  if all.size > 0 { ends_with_comment(goal, progress.after(all[0]), all[1..]) }
}
