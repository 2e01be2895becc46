// Proves that a survey's tracker holds what the rules ask for.
part of rules

spec fn is_entry_at(slot: Entry?, job: [u8], line: Int) -> Bool {
  slot is some(entry)
    and entry.line.number == line
    and entry.line.offset == start_of(job, line)
    and entry_machine(job, line) returns machine
    and entry.machine == machine
    and entry.longest_wait == longest_wait_by(job, line - 1)
}

spec fn has_tracked(tracker: Tracker, job: [u8], count: Int) -> Bool {
  request = tracker.request
  found = entry_lines(job, min(request.broke_at, count), request.surface, request.in_cut)
  after_lines(job, count) returns machine
    and tracker.machine == machine
    and highest_by(job, count) returns highest
    and tracker.highest == highest
    and (tracker.latest_pause else 0) == latest_pause_by(job, count)
    and tracker.longest_wait == longest_wait_by(job, count)
    and every back in 0..entries.remembered {
      if back < found.size {
        is_entry_at(tracker.entry(back), job, found[back])
      } else {
        tracker.entry(back) is none
      }
    }
}

proof fn tracks_lines(job: [u8], count: Int, request: Request) {
  require job.size <= Size.max_items() and 0 <= count <= request.reached
  decreases count
  claim if first_lines(job, count, request) returns tracker {
    tracker.request == request and has_tracked(tracker, job, count)
  }

  if count > 0 { tracks_lines(job, count - 1, request) }
}

proof fn runs_again(job: [u8], line: Int, surface: Length, in_cut: Bool) {
  require line >= 1 and is_entry(job, line, surface, in_cut)
  claim after_line(entry_machine(job, line), job, line) == after_lines(job, line)
}

proof fn starts_in_order(job: [u8], last: Int) {
  decreases last
  claim every line in 1..=last { start_of(job, line) <= start_of(job, last) }

  if last > 1 { starts_in_order(job, last - 1) }
}

// Any safe opening for the tracker's entry meets the request.
pub proof fn is_met(request: Request, job: [u8], tracker: Tracker, entry: Entry, opening: [u8]) {
  require job.size <= Size.max_items()
  require plain_survey(job, request) returns found and found == tracker

  spec clearance = request.clearance else tracker.highest
  spec goal = Goal {
    target: entry.machine,
    clearance,
    surface: request.surface,
    longest_wait: entry.longest_wait,
    plunge_feed: request.plunge_feed,
    approach: request.approach,
  }

  require tracker.entry(request.back) == entry
  require clearance > request.surface and clearance >= tracker.highest
  require request.may_pass_pause or tracker.pause_since(entry) is none
  require is_safe_way_to(goal, opening)

  claim is_met_by(request, job, opening, entry.line.offset)
  claim request.may_pass_pause or is_after_pauses(job, entry.line.offset, request.reached)

  tracks_lines(job, request.reached, request)
  prove chosen_line(request, job) == entry.line.number
  runs_again(job, entry.line.number, request.surface, request.in_cut)
  starts_in_order(job, entry.line.number)
}

// The tracker shows whether a request is possible, and what bars it if it isn't.
pub proof fn can_plan(request: Request, job: [u8], tracker: Tracker) {
  require job.size <= Size.max_items()
  require plain_survey(job, request) returns found and found == tracker

  spec clearance = request.clearance else tracker.highest
  spec has_clearance = clearance > request.surface and clearance >= tracker.highest
  claim is_possible(request, job)
    == (tracker.entry(0) is not none
      and tracker.entry(request.back) is some(entry)
      and has_clearance
      and not tracker.is_stalled(entry)
      and (request.may_pass_pause or tracker.pause_since(entry) is none))
  claim (tracker.latest_pause else 0) == latest_pause_by(job, request.reached)
  claim if tracker.entry(request.back) is some(entry)
      and tracker.pause_since(entry) is some(pause) {
    is_only_barred_by(request, job, pause) == (has_clearance and not tracker.is_stalled(entry))
  }

  claim if tracker.entry(request.back) is some(entry) and tracker.is_stalled(entry) {
    is_stalled_at(request, job, entry.line.number) == has_clearance
  }

  tracks_lines(job, request.reached, request)
}
