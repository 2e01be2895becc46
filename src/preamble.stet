// The lines that take the machine, from whatever state it was stopped in, to an entry's start.
//
// Every move is a G53 in millimetres, so it doesn't depend on the offsets or modes that the stopped
// job left behind. The job's own are restored last.
import ./blocks { Block, Fixture, Motion, fixture_count }
import ./goal { Goal }
import ./lines { blocks_in, is_comment, is_one_line, joins_lines, skips_spaces }
import ./machine { Machine, Settings }
import ./numbers { Amount, Feed, Length, one }
import ./safety { Progress, allows, is_reached, needed_wait }

part proofs/preamble

const min_spin_up_seconds: Amount = 5 * one

// A line of the preamble, with a comment for the person at the machine.
pub data Step { block: Block, comment: Text }

pub fn steps(goal: Goal) -> List<Step> {
  claim every each_step in result { is_comment(each_step.comment) }

  var all = go_to_entry(goal)
  if goal.plunge_feed is not none {
    all.push(step("restore the feed", Block { feed: goal.target.settings.feed }))
  }

  all.append(restore(goal.target.settings))
  all
}

fn go_to_entry(goal: Goal) -> List<Step> {
  Machine { position, settings } = goal.target

  // Any of the job's waits may have been for the spindle.
  spin_up_seconds = max(min_spin_up_seconds, goal.longest_wait)

  (motion, feed) = descent_speed(settings, goal.plunge_feed)
  descent_comment = if position.z < goal.surface {
    "come down into the cut"
  } else {
    "come down to where the entry starts"
  }

  var all: List<Step> = [
    step("rise to clearance height", Block {
      units: :millimetres,
      action: :table_move,
      motion: :rapid,
      z: goal.clearance,
    }),
    step("load and measure the new bit", Block { next_bit: settings.bit, changes_bit: true }),
    step("restore the spindle and the extractor", Block {
      rpm: settings.rpm,
      spindle: settings.spindle,
      extractor_on: settings.extractor_on,
    }),
    step("let the spindle reach its speed", Block { action: :dwell, p: spin_up_seconds }),
    step("travel to the entry point", Block {
      action: :table_move,
      motion: :rapid,
      x: position.x,
      y: position.y,
    }),
  ]

  if quick_stop(goal) is some(z) {
    all.push(step("come down quickly", Block { action: :table_move, motion: :rapid, z }))
  }

  all.push(step(descent_comment, Block { action: :table_move, motion, z: position.z, feed }))
  all
}

// Returns the height at which the quick move ends, or none if there's no such move. It's only for
// the air, so above a cut that starts in the wood, its gap is measured from the surface.
fn quick_stop(goal: Goal) -> Length? {
  approach = try goal.approach
  z = max(goal.target.position.z, goal.surface) + approach
  if z < goal.clearance { z } else { none }
}

// The tool comes down at the speed of the entry's own move, or at the plunge feed if that's slower.
fn descent_speed(settings: Settings, plunge_feed: Feed?) -> (Motion, Amount) {
  is_rapid = settings.motion == :rapid
  limit = plunge_feed else return (if is_rapid { :rapid } else { :straight }, settings.feed)
  (:straight, if is_rapid { limit } else { min(limit, settings.feed) })
}

// The units come last, since the feed and the offsets are written in millimetres.
fn restore(settings: Settings) -> List<Step> {
  var all = List.filled_by(fixture_count, fixture => restore_origin(settings, fixture))
  shift = settings.shift
  all.push(step("restore the shift", Block {
    action: :set_shift,
    x: shift.x,
    y: shift.y,
    z: shift.z,
  }))

  all.push(step("restore the modes and the next bit", Block {
    units: settings.units,
    coordinates: settings.coordinates,
    fixture: settings.fixture,
    motion: settings.motion,
    next_bit: settings.next_bit,
  }))

  all
}

fn restore_origin(settings: Settings, fixture: Fixture) -> Step {
  origin = settings.origins[fixture]
  step("restore the origin of G{54 + fixture}", Block {
    action: :set_origin,
    p: (fixture + 1) * one,
    x: origin.x,
    y: origin.y,
    z: origin.z,
  })
}

fn step(take comment: Text, block: Block) -> Step { Step { block, comment } }

// Writes the steps as lines of a job.
pub fn text(goal: Goal) -> Text {
  // The scanner reads the lines back as exactly the steps' blocks.
  claim blocks_in(result) == blocks_of(steps(goal))

  all = steps(goal)
  var written = ""
  for at, each_step in all {
    // Each line so far reads back as its step.
    invariant blocks_in(written) == blocks_of(all[..at])

    line = each_step.line()
    proof joins_lines(written, line)
    written.add(line)
  }

  written
}

fn Step.line(self) -> Text {
  claim if is_comment(@comment) { blocks_in(result) == [@block] }

  words = @block.text()
  spec spaces = max(31 - words.char_count(), 0) + 1
  proof skips_spaces(words, @block, spaces)
  proof if is_comment(@comment) {
    is_one_line(words.bytes + repeated_byte(' ', spaces), @block, @comment)
  }

  "{words.pad_end(31)} ({@comment})\n"
}
