// The rules of a restart, in terms of the job's bytes and the machine alone. This is only for
// claims, and uses nothing of how the command finds or remembers entries.
import ./blocks { Block }
import ./entries { Back, Entry, LineNumber, Tracker }
import ./lines { block_at, start_of }
import ./machine { Machine }
import ./mistakes { Mistake }
import ./numbers { Amount, Length }
import ./safety { Goal }
import ./survey { first_lines, plain_survey }

part proofs/rules

pub spec data Request { line: LineNumber, back: Back, surface: Length, clearance: Length? }

// Whether it's right to restart with `opening`, followed by the job's bytes from `rest_offset`.
pub spec fn Request.is_met_by(self, job: [u8], opening: [u8], rest_offset: Int) -> Bool {
  line = entry_lines(job, @line, @surface).get(@back) else return false
  target = entry_machine(job, line) catch _ { return false }
  highest = highest_by(job, @line) catch _ { return false }
  clearance = @clearance else highest
  longest_wait = longest_wait_by(job, line - 1)

  // The job goes on from the first byte of the entry that was asked for.
  rest_offset == start_of(job, line)
    // The opening gets there safely, and travels above the wood.
    and clearance > @surface
    and Goal { target, clearance, surface: @surface, longest_wait }.is_met_by(opening)
    // That line then leaves all that lingers as it first did, so each later one does too.
    and after_line(target, job, line) returns resumed
    and after_lines(job, line) returns original
    and resumed == original
}

// Whether the job has the entry that was asked for, and the clearance is above the wood.
pub spec fn Request.is_possible(self, job: [u8]) -> Bool {
  highest = highest_by(job, @line) catch _ { return false }
  @back < entry_lines(job, @line, @surface).size and (@clearance else highest) > @surface
}

spec fn after_line(before: Machine, job: [u8], line: Int) -> Machine fails Mistake {
  var machine = before
  machine.run(block_at(job, start_of(job, line)))
  machine
}

spec fn after_lines(job: [u8], count: Int) -> Machine fails Mistake {
  if count <= 0 { Machine {} } else { after_line(after_lines(job, count - 1), job, count) }
}

spec fn highest_by(job: [u8], count: Int) -> Length fails Mistake {
  if count <= 0 {
    0
  } else {
    max(highest_by(job, count - 1), after_lines(job, count).position.z)
  }
}

// This is 0 unless the line has a G4.
spec fn wait_on(job: [u8], line: Int) -> Amount {
  block = block_at(job, start_of(job, line)) catch _ { return 0 }
  if block.action is some(:dwell) { block.p else 0 } else { 0 }
}

spec fn longest_wait_by(job: [u8], count: Int) -> Amount {
  claim every line in 1..=count { wait_on(job, line) <= result }

  if count <= 0 { 0 } else { max(longest_wait_by(job, count - 1), wait_on(job, count)) }
}

spec fn enters_wood(job: [u8], line: Int, surface: Length) -> Bool {
  after_lines(job, line - 1) returns before
    and after_lines(job, line) returns after
    and before.position.z >= surface
    and after.position.z < surface
}

// The numbers of the lines that enter the wood, among the first `count`, with the latest first.
spec fn entry_lines(job: [u8], count: Int, surface: Length) -> [Int] {
  claim every line in result { 1 <= line <= count and enters_wood(job, line, surface) }

  if count <= 0 { return [] }
  earlier = entry_lines(job, count - 1, surface)
  if enters_wood(job, count, surface) { [count] + earlier } else { earlier }
}

// The tool is where the line's move starts, with the settings that the move has.
spec fn entry_machine(job: [u8], line: Int) -> Machine fails Mistake {
  Machine {
    position: after_lines(job, line - 1).position,
    settings: after_lines(job, line).settings,
  }
}
