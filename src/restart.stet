// Decides where a surveyed job restarts, and at what height the tool travels there.
import system
import ./blocks { Block }
import ./entries { Entry, Line, LineNumber, Tracker }
import ./goal { Goal }
import ./lines { blocks_in, is_comment, is_one_line, joins_lines }
import ./numbers { Length, format }
import ./preamble
import ./safety { is_safe_way_to }

// The preamble takes the machine to the goal, and the job then goes on from this line.
pub type Restart { pub readonly line: Line, pub readonly goal: Goal }
  // The tool travels above the wood, and down to an entry that has a feed if it cuts.
  claim @goal.clearance > @goal.surface and @goal.clearance >= @goal.target.position.z
  claim @goal.target.settings.can_move()

  // It only comes down into the wood at a plunge feed, with the spindle turning.
  claim if @goal.target.position.z < @goal.surface {
    @goal.plunge_feed is not none and @goal.target.settings.is_turning()
  }

pub type Refusal =
  | no_entry
  | too_far_back
  | no_clearance
  | low_clearance(highest: Length)
  | not_turning(line: LineNumber)
  | past_pause(line: LineNumber)

pub Refusal is Shown {
  fn text(self) -> LogLine {
    match self {
      :no_entry => "the tool hasn't entered the wood by that line (is --surface right?)"
      :too_far_back => "the tool hasn't entered the wood that many times (see --list)"
      :no_clearance => "the clearance height isn't above the wood, so give a --clearance that is"
      :low_clearance(highest) => {
        z = system.unquoted_line(format(highest))
        hint: LogLine = "it's in millimetres on the table"
        "the job has been up to Z{z}, so --clearance can't be lower ({hint})"
      }
      :not_turning(line) =>
        "the spindle isn't turning at line {line}, so the new bit can't come down into the cut"
      :past_pause(line) => {
        advice: LogLine = "put the work and the clamps back as they were for that cut"
        "this goes back past the pause at line {line}, so {advice}, and give --past-pause"
      }
    }
  }
}

// The job has already cleared its clamps at its highest, so that's the default clearance, and the
// lowest that can be chosen.
pub fn plan(tracker: Tracker) -> Restart fails Refusal {
  proved require tracker.request.has_needed_feed()

  spec asked = tracker.request
  spec height = asked.clearance else tracker.highest
  claim succeeds
    == (tracker.entry(0) is not none
      and tracker.entry(asked.back) is some(entry)
      and height > asked.surface
      and height >= tracker.highest
      and not tracker.is_stalled(entry)
      and (asked.may_pass_pause or tracker.pause_since(entry) is none))
  claim if succeeds {
    result.goal.clearance == height and result.goal.surface == asked.surface
  }

  claim if succeeds {
    tracker.entry(asked.back) == Entry {
      line: result.line,
      machine: result.goal.target,
      longest_wait: result.goal.longest_wait,
    }
  }

  request = tracker.request
  if tracker.entry(back: 0) is none { fail :no_entry }
  entry = tracker.entry(request.back) else fail :too_far_back
  clearance = request.clearance else tracker.highest
  if clearance <= request.surface { fail :no_clearance }
  if clearance < tracker.highest { fail :low_clearance(tracker.highest) }
  if tracker.is_stalled(entry) { fail :not_turning(entry.line.number) }
  if not request.may_pass_pause and tracker.pause_since(entry) is some(line) {
    fail :past_pause(line)
  }

  goal = Goal {
    target: entry.machine,
    clearance,
    surface: request.surface,
    longest_wait: entry.longest_wait,
    plunge_feed: request.plunge_feed,
    approach: request.approach,
  }

  Restart { line: entry.line, goal }
}

// Returns a line for each entry that a restart could use, with the latest first.
pub fn list_choices(tracker: Tracker) -> Text fails Refusal {
  if tracker.entry(back: 0) is none { fail :no_entry }

  var choices = ""
  for back in 0..entries.remembered {
    entry = tracker.entry(back) else break
    Entry { line, machine, longest_wait: _ } = entry
    var place = "X{format(machine.position.x)} Y{format(machine.position.y)}"
    if tracker.request.in_cut { place.add(" Z{format(machine.position.z)}") }
    choices.add("--back {back}: line {line.number}, at {place}, with T{machine.settings.bit}")
    if tracker.pause_since(entry) is some(pause) {
      choices.add(", before the pause at line {pause}")
    }

    choices.add("\n")
  }

  choices
}

// Returns all that goes before the rest of the job.
pub fn Restart.opening(self) -> Text {
  // This very text takes any stopped machine safely to the entry.
  claim is_safe_way_to(@goal, result)

  line = @line.number
  heading = comment_line("Restart from line {line}")
  steps = preamble.text(@goal)
  handover = comment_line("The job goes on from its line {line}")
  proof {
    // The text is a comment, then the steps, and then another comment.
    joins_lines(heading, steps)
    joins_lines(heading.bytes + steps.bytes, handover)
    preamble.is_safe_between_comments(@goal)
  }

  "{heading}{steps}{handover}"
}

fn comment_line(comment: Str) -> Text {
  claim if is_comment(comment) { blocks_in(result) == [Block {}] }

  proof if is_comment(comment) { is_one_line([], Block {}, comment) }
  "({comment})\n"
}
