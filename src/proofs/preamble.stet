// Proves what the preamble's blocks do to the machine.
part of preamble

// What the steps need of their goal.
spec fn is_reachable(goal: Goal) -> Bool {
  Machine { position, settings } = goal.target
  settings.can_move()
    and goal.clearance > goal.surface
    and goal.clearance >= position.z
    and (position.z >= goal.surface or (goal.plunge_feed is not none and settings.is_turning()))
}

// This many steps take the tool to the target. A quick move is one more.
spec fn arrival(goal: Goal) -> Int {
  if quick_stop(goal) is none { 6 } else { 7 }
}

// This many steps come before the offsets. After a plunge, one more restores the feed.
spec fn first_offset(goal: Goal) -> Int {
  arrival(goal) + if goal.plunge_feed is none { 0 } else { 1 }
}

// What the first `done` steps have achieved.
spec fn is_ready_for(done: Int, progress: Progress, goal: Goal) -> Bool {
  Machine { position, settings } = progress.machine
  target = goal.target
  wanted = target.settings
  offsets_done = done - first_offset(goal)
  (if done >= 1 and offsets_done < 8 { settings.units == :millimetres })
    and (if 1 <= done < 6 { position.z == goal.clearance })
    and (if done >= 2 { settings.bit == wanted.bit and progress.has_new_bit })
    and (if done >= 3 {
      settings.rpm == wanted.rpm
        and settings.spindle == wanted.spindle
        and settings.extractor_on == wanted.extractor_on
    })
    and (if done >= 4 { progress.waited >= needed_wait(goal) })
    and (if done >= 5 {
      position.x == target.position.x and position.y == target.position.y
    })
    and (if 6 <= done < arrival(goal) { quick_stop(goal) == position.z })
    and (if done >= arrival(goal) { position.z == target.position.z })
    and (if offsets_done >= 0 { settings.feed == wanted.feed })
    and (every fixture in 0..fixture_count {
      if offsets_done > fixture { settings.origins[fixture] == wanted.origins[fixture] }
    })
    and (if offsets_done >= 7 { settings.shift == wanted.shift })
    and (if offsets_done >= 8 { progress.machine == target })
}

proof fn step_is_safe(goal: Goal, all: [Step], done: Int, progress: Progress) {
  require is_reachable(goal)
  require steps(goal) returns _
  require all == steps(goal)
  require 0 <= done < all.size and is_ready_for(done, progress, goal)
  claim all.size == first_offset(goal) + 8
  claim progress.after(all[done].block) returns next
    and allows(goal, progress, all[done].block, next)
    and is_ready_for(done + 1, next, goal)
}

proof fn rest_is_safe(goal: Goal, all: [Step], done: Int, progress: Progress) {
  require is_reachable(goal)
  require steps(goal) returns _
  require all == steps(goal)
  require 0 <= done <= all.size and is_ready_for(done, progress, goal)
  decreases all.size - done
  claim is_reached(goal, progress, blocks_of(all)[done..])

  if done < all.size {
    step_is_safe(goal, all, done, progress)
    rest_is_safe(goal, all, done + 1, progress.after(all[done].block))
  }
}

// Whatever state the machine was stopped in, the steps take it safely to the target.
pub proof fn is_safe_and_exact(stopped: Machine, goal: Goal) {
  require is_reachable(goal)
  claim is_reached(goal, Progress { machine: stopped }, blocks_of(steps(goal)))

  rest_is_safe(goal, steps(goal), 0, Progress { machine: stopped })
}

pub spec fn blocks_of(all: [Step]) -> [Block] { all.map(each_step => each_step.block) }

// A line that's only a comment does nothing, so one can go before the steps and one after them.
pub proof fn is_safe_between_comments(goal: Goal) {
  require is_reachable(goal)

  spec all = blocks_of(steps(goal))
  claim every stopped: Machine {
    is_reached(goal, Progress { machine: stopped }, [Block {}] + all + [Block {}])
  } by {
    is_safe_and_exact(stopped, goal)
    ends_with_comment(goal, Progress { machine: stopped }, all)
    comment_does_nothing(goal, Progress { machine: stopped })
  }
}

proof fn comment_does_nothing(goal: Goal, progress: Progress) {
  claim progress.after(Block {}) == progress and allows(goal, progress, Block {}, progress)
}

proof fn ends_with_comment(goal: Goal, progress: Progress, all: [Block]) {
  require is_reached(goal, progress, all)
  decreases all.size
  claim is_reached(goal, progress, all + [Block {}])

  if all.size > 0 { ends_with_comment(goal, progress.after(all[0]), all[1..]) }
}
