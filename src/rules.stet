// The rules of a restart, in terms of the job's bytes and the machine alone. This is only for
// claims, and uses nothing of how the command finds or remembers entries.
import ./blocks { Block }
import ./entries { Entry, Tracker }
import ./goal { Goal }
import ./lines { block_at, start_of }
import ./machine { Machine }
import ./mistakes { Mistake }
import ./numbers { Amount, Length }
import ./request { Request }
import ./restart { Refusal }
import ./safety { is_safe_way_to }
import ./survey { first_lines, plain_survey }

part proofs/rules

// Whether it's right to restart with `opening`, followed by the job's bytes from `rest_offset`.
pub spec fn is_met_by(request: Request, job: [u8], opening: [u8], rest_offset: Int) -> Bool {
  line = chosen_line(request, job) else return false
  target = entry_machine(job, line) catch _ { return false }
  highest = highest_by(job, request.reached) catch _ { return false }
  clearance = request.clearance else highest
  longest_wait = longest_wait_by(job, line - 1)
  goal = Goal {
    target,
    clearance,
    surface: request.surface,
    longest_wait,
    plunge_feed: request.plunge_feed,
    approach: request.approach,
  }

  // The job goes on from the first byte of the entry that was asked for.
  rest_offset == start_of(job, line)
    // It only goes back past a pause if that's allowed.
    and may_go_back_to(request, job, line)
    // The opening gets there safely. It travels above the wood, and no lower than the job has been.
    and clearance > request.surface
    and is_never_above(job, request.reached, clearance)
    and is_safe_way_to(goal, opening)
    // It goes no lower than its target, which is only in the wood with --in-cut.
    and (request.in_cut or target.position.z >= request.surface)
    // That line then leaves all that lingers as it first did, so each later one does too.
    and after_line(target, job, line) returns resumed
    and after_lines(job, line) returns original
    and resumed == original
}

// Whether the restart isn't possible, and this is the reason to give. Every other refusal comes
// before the spindle's, which names the chosen line. A pause's comes last, and names the latest.
pub spec fn is_right_refusal(request: Request, job: [u8], refusal: Refusal) -> Bool {
  not is_possible(request, job)
    and (if refusal is :not_turning(line) { is_stalled_at(request, job, line) })
    and (if refusal is :past_pause(pause) { is_only_barred_by(request, job, pause) })
}

// Whether the job has the entry that was asked for, neither a pause nor the spindle bars it, and
// the clearance is high enough.
pub spec fn is_possible(request: Request, job: [u8]) -> Bool {
  line = chosen_line(request, job) else return false
  may_go_back_to(request, job, line)
    and not starts_stalled(job, line, request.surface)
    and has_clearance(request, job)
}

// Whether the clearance is above the wood, and no lower than the default.
spec fn has_clearance(request: Request, job: [u8]) -> Bool {
  highest = highest_by(job, request.reached) catch _ { return false }
  clearance = request.clearance else highest
  clearance > request.surface and clearance >= highest
}

spec fn chosen_line(request: Request, job: [u8]) -> Int? {
  entry_lines(job, min(request.broke_at, request.reached), request.surface, request.in_cut)
    .get(request.back)
}

// Whether this is the chosen line, its spindle bars it, and nothing else does but perhaps a pause.
pub spec fn is_stalled_at(request: Request, job: [u8], line: Int) -> Bool {
  chosen_line(request, job) == line
    and starts_stalled(job, line, request.surface)
    and has_clearance(request, job)
}

// Whether the line's move starts in the wood, with the spindle stopped or at S0.
spec fn starts_stalled(job: [u8], line: Int, surface: Length) -> Bool {
  entry_machine(job, line) returns machine
    and machine.position.z < surface
    and (machine.settings.spindle == :stopped or machine.settings.rpm == 0)
}

spec fn may_go_back_to(request: Request, job: [u8], entry_line: Int) -> Bool {
  request.may_pass_pause or every line in entry_line..=request.reached { not pauses(job, line) }
}

// Whether the job's bytes from this offset on all come after each pause that the machine reached.
pub spec fn is_after_pauses(job: [u8], offset: Int, reached: Int) -> Bool {
  every line in 1..=reached {
    if pauses(job, line) { offset >= start_of(job, line + 1) }
  }
}

// Whether this is the latest pause, and allowing it would make the restart possible.
pub spec fn is_only_barred_by(request: Request, job: [u8], pause: Int) -> Bool {
  latest_pause_by(job, request.reached) == pause
    and is_possible(Request { ..request, may_pass_pause: true }, job)
}

spec fn after_line(before: Machine, job: [u8], line: Int) -> Machine fails Mistake {
  before.after(block_at(job, start_of(job, line)))
}

spec fn after_lines(job: [u8], count: Int) -> Machine fails Mistake {
  if count <= 0 { Machine {} } else { after_line(after_lines(job, count - 1), job, count) }
}

spec fn highest_by(job: [u8], count: Int) -> Length fails Mistake {
  claim if succeeds { is_never_above(job, count, result) }

  if count <= 0 {
    0
  } else {
    max(highest_by(job, count - 1), after_lines(job, count).position.z)
  }
}

// Whether the tool stays at or below this height, from the job's start through the line it reached.
spec fn is_never_above(job: [u8], reached: Int, height: Length) -> Bool {
  every line in 0..=reached {
    after_lines(job, line) returns machine and machine.position.z <= height
  }
}

spec fn pauses(job: [u8], line: Int) -> Bool {
  block_at(job, start_of(job, line)) returns block and block.stop is some(:pause)
}

// This is 0 if none of the first `count` lines has an M0.
spec fn latest_pause_by(job: [u8], count: Int) -> Int {
  claim result == 0 or (1 <= result <= count and pauses(job, result))
  claim every line in result + 1..=count { not pauses(job, line) }

  if count <= 0 { return 0 }
  if pauses(job, count) { count } else { latest_pause_by(job, count - 1) }
}

// This is 0 unless the line has a G4.
spec fn wait_on(job: [u8], line: Int) -> Amount {
  block = block_at(job, start_of(job, line)) catch _ { return 0 }
  if block.action is some(:dwell) { block.p else 0 } else { 0 }
}

spec fn longest_wait_by(job: [u8], count: Int) -> Amount {
  claim every line in 1..=count { wait_on(job, line) <= result }

  if count <= 0 { 0 } else { max(longest_wait_by(job, count - 1), wait_on(job, count)) }
}

spec fn enters_wood(job: [u8], line: Int, surface: Length) -> Bool {
  after_lines(job, line - 1) returns before
    and after_lines(job, line) returns after
    and before.position.z >= surface
    and after.position.z < surface
}

spec fn has_entered_by(job: [u8], count: Int, surface: Length) -> Bool {
  count > 0 and (enters_wood(job, count, surface) or has_entered_by(job, count - 1, surface))
}

// With G10, G52 or G92, a line's X, Y and Z aren't a move.
spec fn moves(job: [u8], line: Int) -> Bool {
  block = block_at(job, start_of(job, line)) catch _ { return false }
  (block.x, block.y, block.z, block.i, block.j) is not (none, none, none, none, none)
    and block.action is not some(:set_origin | :set_shift | :declare_position)
}

spec fn is_cut(job: [u8], line: Int, surface: Length) -> Bool {
  moves(job, line)
    and after_lines(job, line) returns after
    and after.position.z < surface
    and has_entered_by(job, line, surface)
}

spec fn is_entry(job: [u8], line: Int, surface: Length, in_cut: Bool) -> Bool {
  if in_cut { is_cut(job, line, surface) } else { enters_wood(job, line, surface) }
}

// The numbers of the entry points or the cuts among the first `count` lines, with the latest first.
spec fn entry_lines(job: [u8], count: Int, surface: Length, in_cut: Bool) -> [Int] {
  claim every line in result { 1 <= line <= count and is_entry(job, line, surface, in_cut) }
  claim (result.size > 0) == has_entered_by(job, count, surface)

  if count <= 0 { return [] }
  earlier = entry_lines(job, count - 1, surface, in_cut)
  if is_entry(job, count, surface, in_cut) { [count] + earlier } else { earlier }
}

// The tool is where the line's move starts, with the settings that the move has.
spec fn entry_machine(job: [u8], line: Int) -> Machine fails Mistake {
  Machine {
    position: after_lines(job, line - 1).position,
    settings: after_lines(job, line).settings,
  }
}
