// Proves that a survey's tracker holds what the rules ask for.
part of rules

spec fn is_entry_at(slot: Entry?, job: [u8], line: Int) -> Bool {
  slot is some(entry)
    and entry.line.number == line
    and entry.line.offset == start_of(job, line)
    and entry_machine(job, line) returns machine
    and entry.machine == machine
    and entry.longest_wait == longest_wait_by(job, line - 1)
}

spec fn has_tracked(tracker: Tracker, job: [u8], count: Int) -> Bool {
  found = entry_lines(job, count, tracker.surface)
  after_lines(job, count) returns machine
    and tracker.machine == machine
    and highest_by(job, count) returns highest
    and tracker.highest == highest
    and (tracker.latest_pause else 0) == latest_pause_by(job, count)
    and tracker.longest_wait == longest_wait_by(job, count)
    and every back in 0..entries.remembered {
      if back < found.size {
        is_entry_at(tracker.entry(back), job, found[back])
      } else {
        tracker.entry(back) is none
      }
    }
}

proof fn tracks_lines(job: [u8], count: Int, requested: LineNumber, surface: Length) {
  require job.size <= Size.max_items() and 0 <= count <= requested
  decreases count
  claim if first_lines(job, count, requested, surface, false) returns tracker {
    tracker.surface == surface and has_tracked(tracker, job, count)
  }

  if count > 0 { tracks_lines(job, count - 1, requested, surface) }
}

proof fn runs_again(job: [u8], line: Int, surface: Length) {
  require line >= 1 and enters_wood(job, line, surface)
  claim after_line(entry_machine(job, line), job, line) == after_lines(job, line)
}

proof fn starts_in_order(job: [u8], last: Int) {
  decreases last
  claim every line in 1..=last { start_of(job, line) <= start_of(job, last) }

  if last > 1 { starts_in_order(job, last - 1) }
}

// Any safe opening for the tracker's entry meets the request.
pub proof fn is_met(request: Request, job: [u8], tracker: Tracker, entry: Entry, opening: [u8]) {
  require job.size <= Size.max_items()
  require plain_survey(job, request.line, request.surface, false) returns found and found == tracker

  spec clearance = request.clearance else tracker.highest
  spec goal = Goal {
    target: entry.machine,
    clearance,
    surface: tracker.surface,
    longest_wait: entry.longest_wait,
  }

  require tracker.entry(request.back) == entry and clearance > tracker.surface
  require request.may_pass_pause or tracker.pause_since(entry) is none
  require goal.is_met_by(opening)

  claim request.is_met_by(job, opening, entry.line.offset)
  claim request.may_pass_pause or is_after_pauses(job, entry.line.offset, request.line)

  tracks_lines(job, request.line, request.line, request.surface)
  prove entry_lines(job, request.line, request.surface).get(request.back) == entry.line.number
  runs_again(job, entry.line.number, request.surface)
  starts_in_order(job, entry.line.number)
}

// The tracker shows whether a request is possible, and which pause is the latest.
pub proof fn can_plan(request: Request, job: [u8], tracker: Tracker) {
  require job.size <= Size.max_items()
  require plain_survey(job, request.line, request.surface, false) returns found and found == tracker
  claim request.is_possible(job)
    == (tracker.entry(0) is not none
      and tracker.entry(request.back) is some(entry)
      and (request.clearance else tracker.highest) > tracker.surface
      and (request.may_pass_pause or tracker.pause_since(entry) is none))
  claim (tracker.latest_pause else 0) == latest_pause_by(job, request.line)

  tracks_lines(job, request.line, request.line, request.surface)
}
