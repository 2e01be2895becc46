// Proves what the preamble's blocks do to the machine. Nothing calls these functions.
part of preamble

// Whatever state the machine was stopped in, it accepts every step and ends up exactly as the
// target is. On the way it only moves sideways at clearance height or above, and it never goes
// lower than the target.
pub fn is_safe_and_exact(stopped: Machine, target: Machine, clearance: Length) -> Bool {
  require target.settings.can_move()
  claim succeeds and result

  var machine = stopped
  for at, next in steps(target, clearance) {
    invariant is_ready_for(at, machine, target, clearance)

    from = machine.position
    machine.run(next.block)
    to = machine.position
    is_sideways = from.x != to.x or from.y != to.y
    if is_sideways and (from.z < clearance or to.z < clearance) { return false }
    if to.z < target.position.z { return false }
    if machine.settings.motion is :clockwise | :counterclockwise and from != to { return false }
  }

  machine == target
}

// What the first `done` steps have achieved.
spec fn is_ready_for(done: Int, machine: Machine, target: Machine, clearance: Length) -> Bool {
  now = machine.settings
  wanted = target.settings
  (if 1 <= done < 14 { now.units == :millimetres })
    and (if 1 <= done < 6 { machine.position.z == max(clearance, target.position.z) })
    and (if done >= 2 { now.bit == wanted.bit })
    and (if done >= 3 {
      now.rpm == wanted.rpm
        and now.spindle == wanted.spindle
        and now.extractor_on == wanted.extractor_on
    })
    and (if done >= 5 {
      machine.position.x == target.position.x and machine.position.y == target.position.y
    })
    and (if done >= 6 {
      machine.position.z == target.position.z and now.feed == wanted.feed
    })
    and (every fixture in 0..fixture_count {
      if done >= 7 + fixture { now.origins[fixture] == wanted.origins[fixture] }
    })
    and (if done >= 13 { now.shift == wanted.shift })
    and (if done >= 14 { machine == target })
}
