// Restarts generated jobs, and compares each with what the plain model of the router says.
import random
import server/scenarios { CommandResult, run_command, write_file }
import ../main { with_tool }
import ../model { Move, Router, millimetre }
import ../restart { Refusal }
import ../sample_jobs
import ./answers { refused, refused_for_clearance, refused_for_pause, refused_for_spindle }

// What's asked of the command. The lengths and the feed are in whole millimetres.
pub data Asked {
  reached: Int,
  surface: Int,
  clearance: Int? = none,
  back: Int = 0,
  plunge: Int? = none,
  in_cut: Bool = false,
  approach: Int? = none,
  broke_at: Int? = none,
}

fn Asked.arguments(self) -> Text {
  var arguments = "job {@reached} --surface {@surface}"
  if @clearance is some(height) { arguments.add(" --clearance {height}") }
  if @back > 0 { arguments.add(" --back {@back}") }
  if @plunge is some(feed) { arguments.add(" --plunge {feed}") }
  if @in_cut { arguments.add(" --in-cut") }
  if @approach is some(gap) { arguments.add(" --approach {gap}") }
  if @broke_at is some(line) { arguments.add(" --broke-at {line}") }
  arguments
}

// What a restart has to do. Heights, the feed and the wait are in the model's units.
data RightRestart {
  entry: Int,  // This is the index of the chosen line.
  chosen: Move,
  starts_in_wood: Bool,
  pause: Int?,  // Without --past-pause, it's refused for the pause on this line.
  clearance: Int,
  wait: Int,
  quick_stop: Int?,
  plunge_feed: Int?,
}

// The right answer when --past-pause is given.
type Answer = refusal(CommandResult) | restart(RightRestart)

// Returns the job's highest point, and each entry's index and move, with the latest first.
fn follow_job(job: [Text], asked: Asked) -> (Int, List<(Int, Move)>) {
  surface = asked.surface * millimetre
  var original = Router(), highest = 0, entries = List<(Int, Move)>()
  for index, line in job[..asked.reached] {
    move = original.run_line(line) else continue
    highest = max(highest, move.to[2])
    if index >= (asked.broke_at else asked.reached) { continue }
    is_entry_point = move.from[2] >= surface and move.to[2] < surface
    is_cut = move.to[2] < surface and (is_entry_point or not entries.is_empty())
    if is_entry_point or (asked.in_cut and is_cut) { entries.insert(0, (index, move)) }
  }

  (highest, entries)
}

// Works out the answer from the model alone.
fn right_answer(job: [Text], asked: Asked) -> Answer {
  (highest, entries) = follow_job(job, asked)
  surface = asked.surface * millimetre
  clearance = if asked.clearance is some(height) { height * millimetre } else { highest }
  if entries.is_empty() { return :refusal(refused(1, "{Refusal.no_entry}")) }
  if asked.back >= entries.size { return :refusal(refused(1, "{Refusal.too_far_back}")) }
  if clearance <= surface { return :refusal(refused(1, "{Refusal.no_clearance}")) }
  if clearance < highest {
    z = "{highest / millimetre}.{(highest % millimetre).zero_pad(7)}".without_trailing_zeros()
    return :refusal(refused_for_clearance(z))
  }

  (entry, chosen) = entries[asked.back]
  starts_in_wood = chosen.from[2] < surface
  if starts_in_wood and (chosen.spindle == "M5" or chosen.rpm == 0) {
    return :refusal(refused_for_spindle(entry + 1))
  }

  to_pause = job[entry..asked.reached].find_last_where(line => model.pauses(line))
  longest_wait = job[..entry].filter_map(line => model.wait_of(line)).max() else 0
  stay_above = if starts_in_wood { surface } else { chosen.from[2] }
  :restart(RightRestart {
    entry,
    chosen,
    starts_in_wood,
    pause: to_pause.map(distance => entry + distance + 1),
    clearance,
    wait: max(longest_wait, 5_000_000),
    quick_stop: right_quick_stop(asked, stay_above, clearance),
    plunge_feed: right_plunge_feed(asked, chosen),
  })
}

fn right_quick_stop(asked: Asked, stay_above: Int, clearance: Int) -> Int? {
  z = stay_above + (try asked.approach) * millimetre
  if z < clearance { z } else { none }
}

fn right_plunge_feed(asked: Asked, chosen: Move) -> Int? {
  feed = (try asked.plunge) * millimetre
  if chosen.motion != "G0" and chosen.feed < feed { chosen.feed } else { feed }
}

// Checks the real answer against the model's, on a router that another job has left in any state.
pub fn check_restart(job: [Text], asked: Asked, take stopped: Router) {
  without_flag = run_command(asked.arguments())
  result = run_command("{asked.arguments()} --past-pause")
  match right_answer(job, asked) {
    :refusal(refusal) => expect result == refusal and without_flag == refusal
    :restart(right) => {
      expect result.exit_code == 0
      expect without_flag
        == if right.pause is some(line) { refused_for_pause(line) } else { result }
      check_program(result.stdout, job, asked, right, stopped)
    }
  }
}

fn check_program(
  program: Str,
  job: [Text],
  asked: Asked,
  right: RightRestart,
  take stopped: Router,
) {
  rest = job[right.entry..]
  copied = rest.join("\n") + "\n"
  expect program.starts_with("(Restart from line {right.entry + 1})\n")
  expect program.ends_with("\n" + copied)

  opening = program.trim_suffix(copied).lines().map(line => "{line}")
  expect opening.filter_map(line => model.wait_of(line)) == [right.wait]
  expect opening.any(line => line.ends_with("(come down into the cut)")) == right.starts_in_wood

  var router = stopped
  moves = router.run(opening)
  check_travel(moves, asked, right.clearance)
  check_descent(moves, right)

  var uninterrupted = Router()
  _ = uninterrupted.run(job[..right.entry])
  expect router.run(rest) == uninterrupted.run(rest)
  expect router == uninterrupted
}

// The tool rises first, only goes sideways up there, and only enters the wood with its last move.
fn check_travel(moves: [Move], asked: Asked, clearance: Int) {
  expect moves[0].to[2] == clearance
  for index, move in moves {
    expect move.motion is "G0" | "G1"
    if move.to[2] < asked.surface * millimetre {
      expect asked.in_cut and index == moves.size - 1 and move.spindle != "M5" and move.rpm > 0
    }

    if move.from[..2] != move.to[..2] {
      expect move.from[2] == clearance and move.to[2] == clearance
    }
  }
}

fn check_descent(moves: [Move], right: RightRestart) {
  chosen = right.chosen
  expect moves.size == if right.quick_stop is none { 3 } else { 4 }
  if right.quick_stop is some(z) {
    quick = moves[2]
    expect quick.motion == "G0" and quick.to == [chosen.from[0], chosen.from[1], z]
    expect (quick.bit, quick.spindle, quick.rpm) == (chosen.bit, chosen.spindle, chosen.rpm)
  }

  descent = moves.last() else panic("a preamble moves the tool")
  expect descent.from[2] == (right.quick_stop else right.clearance) and descent.to == chosen.from
  if right.plunge_feed is some(feed) { expect descent.motion == "G1" and descent.feed == feed }
}

type SampleSurface = Int where -1 <= it <= 1

fn check_every_line(seed: u64, surface: SampleSurface) {
  job = sample_jobs.lines(seed, 40)
  var stopped = Router(), rng = random.new(seed)
  _ = stopped.run(sample_jobs.lines(~seed, 20))
  write_file("job", job.join("\n") + "\n")
  for reached in 1..=40 {
    check_restart(job, Asked { reached, surface }, stopped)

    // These are below, at and above the surface, and below and above the job's highest point.
    clearances: List<Int?> = [none, none, -1, 0, 1, 2, 30, 100, 500, 9000]
    clearance = clearances[rng.below(clearances.size)]
    asked = Asked { reached, surface, clearance, back: rng.below(3) }
    check_restart(job, asked, stopped)

    // These are below, among and above the job's own feeds.
    plunge = [1, 100, 762, 99_999][rng.below(4)]
    check_restart(job, Asked { ..asked, plunge }, stopped)
    check_restart(job, Asked { ..asked, plunge, in_cut: true }, stopped)
    check_restart(job, Asked { reached, surface, plunge, in_cut: true }, stopped)

    // These end below, at and above the clearance.
    approach = [1, 2, 30][rng.below(3)]
    quickly = Asked { ..asked, approach }
    choices = [quickly, Asked { ..quickly, plunge }, Asked { ..quickly, plunge, in_cut: true }]
    check_restart(job, choices[rng.below(choices.size)], stopped)

    // The bit may have broken at any line that the machine had reached.
    broke_at = 1 + rng.below(reached)
    check_restart(job, Asked { ..choices[rng.below(choices.size)], broke_at }, stopped)
  }
}

test "a restart from any line makes the same moves as the original" (
  seed: u64,
  surface_mm: SampleSurface,
) with scenarios {
  set_time_limit(120s)
  with_tool(() => check_every_line(seed, surface_mm))
}

// A quick run gives the test above only a few jobs.
test "a restart from any line of thirty fixed jobs does too" with scenarios {
  set_time_limit(480s)
  with_tool(() => for seed in 0..30 { check_every_line(u64(seed), seed % 3 - 1) })
}

test "any of the last 16 entries of a long job can be chosen" with scenarios {
  with_tool(() => {
    job = sample_jobs.lines(7, 600)
    write_file("job", job.join("\n") + "\n")
    expect run_command("job 600 --list").stdout.lines().size == 16
    for back in 0..16 {
      check_restart(job, Asked { reached: 600, surface: 0, back }, Router())
      check_restart(job, Asked { reached: 600, surface: 0, back, broke_at: 300 }, Router())
    }
  })
}

test "any of the last 16 cuts of a long relief can be chosen" with scenarios {
  with_tool(() => {
    var job: List<Text> = ["S9000 M3 Z5", "G91 G1 Z-6 F600"]
    job.append(List.filled_by(40, row => "X1 Z-0.{row} F{100 * (row + 1)}"))
    write_file("job", job.join("\n") + "\n")
    expect run_command("job 42 --in-cut --list").stdout.lines().size == 16
    for back in 0..16 {
      asked = Asked { reached: 42, surface: 0, back, plunge: 3000, in_cut: true }
      check_restart(job, asked, Router())
      check_restart(job, Asked { ..asked, broke_at: 20 }, Router())

      // The deeper cuts start more than this far below the surface, and the others less.
      check_restart(job, Asked { ..asked, approach: 10 }, Router())
    }
  })
}
