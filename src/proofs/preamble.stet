// Proves what the preamble's blocks do to the machine.
part of preamble

// What the first `done` steps have achieved.
spec fn is_ready_for(done: Int, progress: Progress, goal: Goal) -> Bool {
  Machine { position, settings } = progress.machine
  target = goal.target
  wanted = target.settings
  (if 1 <= done < 14 { settings.units == :millimetres })
    and (if 1 <= done < 6 { position.z == max(goal.clearance, target.position.z) })
    and (if done >= 2 { settings.bit == wanted.bit and progress.has_new_bit })
    and (if done >= 3 {
      settings.rpm == wanted.rpm
        and settings.spindle == wanted.spindle
        and settings.extractor_on == wanted.extractor_on
    })
    and (if done >= 4 { progress.waited >= goal.wait() })
    and (if done >= 5 {
      position.x == target.position.x and position.y == target.position.y
    })
    and (if done >= 6 {
      position.z == target.position.z and settings.feed == wanted.feed
    })
    and (every fixture in 0..fixture_count {
      if done >= 7 + fixture { settings.origins[fixture] == wanted.origins[fixture] }
    })
    and (if done >= 13 { settings.shift == wanted.shift })
    and (if done >= 14 { progress.machine == target })
}

proof fn step_is_safe(goal: Goal, all: [Step], done: Int, progress: Progress) {
  require goal.target.settings.can_move() and goal.target.position.z >= goal.surface
  require steps(goal) returns _
  require all == steps(goal)
  require 0 <= done < all.size and is_ready_for(done, progress, goal)
  claim all.size == 14
  claim progress.after(all[done].block) returns next
    and goal.allows(progress, all[done].block, next)
    and is_ready_for(done + 1, next, goal)
}

proof fn rest_is_safe(goal: Goal, all: [Step], done: Int, progress: Progress) {
  require goal.target.settings.can_move() and goal.target.position.z >= goal.surface
  require steps(goal) returns _
  require all == steps(goal)
  require 0 <= done <= all.size and is_ready_for(done, progress, goal)
  decreases all.size - done
  claim goal.is_reached(progress, blocks_of(all)[done..])

  if done < all.size {
    step_is_safe(goal, all, done, progress)
    rest_is_safe(goal, all, done + 1, progress.after(all[done].block))
  }
}

// Whatever state the machine was stopped in, the steps take it safely to the target.
pub proof fn is_safe_and_exact(stopped: Machine, goal: Goal) {
  require goal.target.settings.can_move() and goal.target.position.z >= goal.surface
  claim goal.is_reached(Progress { machine: stopped }, blocks_of(steps(goal)))

  rest_is_safe(goal, steps(goal), 0, Progress { machine: stopped })
}

pub spec fn blocks_of(all: [Step]) -> [Block] { all.map(each_step => each_step.block) }

// A line that's only a comment does nothing, so one can go before the steps and one after them.
pub proof fn is_safe_between_comments(goal: Goal) {
  require goal.target.settings.can_move() and goal.target.position.z >= goal.surface

  spec all = blocks_of(steps(goal))
  claim every stopped: Machine {
    goal.is_reached(Progress { machine: stopped }, [Block {}] + all + [Block {}])
  } by {
    is_safe_and_exact(stopped, goal)
    ends_with_comment(goal, Progress { machine: stopped }, all)
    comment_does_nothing(goal, Progress { machine: stopped })
  }
}

proof fn comment_does_nothing(goal: Goal, progress: Progress) {
  claim progress.after(Block {}) == progress and goal.allows(progress, Block {}, progress)
}

proof fn ends_with_comment(goal: Goal, progress: Progress, all: [Block]) {
  require goal.is_reached(progress, all)
  decreases all.size
  claim goal.is_reached(progress, all + [Block {}])

  if all.size > 0 { ends_with_comment(goal, progress.after(all[0]), all[1..]) }
}
