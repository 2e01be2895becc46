// These tests run the real main on a simulated machine. So do those in tests/, which has a file for
// each rule.
import random
import tasks
import server/scenarios { CommandResult, run_command, write_file }
import ./mistakes { Mistake }
import ./model { Move, Router, millimetre }
import ./restart { Refusal }
import ./sample_jobs
import ./tests/answers { refused, refused_for_clearance, refused_for_pause, refused_for_spindle }
import ./tests/jobs { panel, panel_from_11 }

pub fn with_tool(scene: fn()) {
  scenarios.run(main, autostart: false, files: [("panel", panel)], scene)
}

test "a restart, worked by hand" with scenarios {
  with_tool(() => {
    expect run_command("panel 12") == CommandResult { stdout: panel_from_11 }
    expect run_command("panel 11") == CommandResult { stdout: panel_from_11 }
    expect run_command("panel 10").stdout.starts_with("(Restart from line 7)\n")
  })
}

test "an earlier entry can be listed and chosen" with scenarios {
  with_tool(() => {
    expect run_command("panel 12 --list").stdout == """
      --back 0: line 11, at X279.4 Y279.4, with T2
      --back 1: line 7, at X127 Y228.6, with T2

      """
    expect run_command("panel 12 --back 1") == run_command("panel 7")
    expect run_command("panel 12 --back 2") == refused(1, "{Refusal.too_far_back}")
    expect run_command("panel 6 --list") == refused(1, "{Refusal.no_entry}")
    expect run_command("panel 12 --back 16").exit_code == 2
    expect run_command("panel 12 --list -o new").exit_code == 2
  })
}

test "the rest of the job is copied byte for byte" with scenarios {
  with_tool(() => {
    write_file("odd", "Z5\r\nz-1 (é)\r\n\r\nnot a line of any job")
    expect run_command("odd 2").stdout.ends_with("2)\nz-1 (é)\r\n\r\nnot a line of any job")
  })
}

test "a job that can't be restarted gets a reason and no program" with scenarios {
  with_tool(() => {
    no_clearance = refused(1, "{Refusal.no_clearance}")
    expect run_command("panel 6") == refused(1, "{Refusal.no_entry}")
    expect run_command("panel 15") == refused(1, "the job ends at line 14")
    expect run_command("panel 12 --clearance 0") == no_clearance

    write_file("empty", "")
    expect run_command("empty 1") == refused(1, "the job is empty")
    write_file("short", "Z5\nZ-1")
    expect run_command("short 3") == refused(1, "the job ends at line 2")
    write_file("low", "X5\nZ-1\n")
    expect run_command("low 2") == no_clearance
    write_file("bad", "Z5\nZ-1\nG81\n")
    expect run_command("bad 3")
      == refused(1, "line 3: there's a G or M code that the language doesn't have")
  })
}

test "a wrong command line or a missing job exits with 2" with scenarios {
  with_tool(() => {
    expect run_command("gone 1") == refused(2, `"gone": no such file or folder`)
    for arguments in ["panel", "panel 0", "panel x", "panel 12 --clearance 1.0000001"] {
      result = run_command(arguments)
      expect result.exit_code == 2 and result.stdout == ""
    }
  })
}

// What's asked of the command. The lengths and the feed are in whole millimetres.
data Asked {
  line: Int,
  surface: Int,
  clearance: Int? = none,
  back: Int = 0,
  plunge: Int? = none,
  in_cut: Bool = false,
  approach: Int? = none,
  broke_at: Int? = none,
}

fn Asked.arguments(self) -> Text {
  var arguments = "job {@line} --surface {@surface}"
  if @clearance is some(height) { arguments.add(" --clearance {height}") }
  if @back > 0 { arguments.add(" --back {@back}") }
  if @plunge is some(feed) { arguments.add(" --plunge {feed}") }
  if @in_cut { arguments.add(" --in-cut") }
  if @approach is some(gap) { arguments.add(" --approach {gap}") }
  if @broke_at is some(line) { arguments.add(" --broke-at {line}") }
  arguments
}

// Works out from the model what a restart for this line has to do, and checks the real one on a
// router that another job has left in any state.
fn check_restart(job: [Text], asked: Asked, take stopped: Router) {
  surface = asked.surface * millimetre
  var original = Router(), highest = 0, entries = List<(Int, Move)>()
  for index, line in job[..asked.line] {
    move = original.run_line(line) else continue
    highest = max(highest, move.to[2])
    if index >= (asked.broke_at else asked.line) { continue }
    is_entry_point = move.from[2] >= surface and move.to[2] < surface
    is_cut = move.to[2] < surface and (is_entry_point or not entries.is_empty())
    if is_entry_point or (asked.in_cut and is_cut) { entries.insert(0, (index, move)) }
  }

  without_flag = run_command(asked.arguments())
  result = run_command("{asked.arguments()} --past-pause")
  clearance = if asked.clearance is some(height) { height * millimetre } else { highest }
  refusal: Refusal? = if entries.is_empty() {
    :no_entry
  } else if asked.back >= entries.size {
    :too_far_back
  } else if clearance <= surface {
    :no_clearance
  } else {
    none
  }

  if refusal is some(reason) {
    expect result == refused(1, "{reason}") and without_flag == result
    return
  }

  if clearance < highest {
    z = "{highest / millimetre}.{(highest % millimetre).zero_pad(7)}".without_trailing_zeros()
    expect result == refused_for_clearance(z) and without_flag == result
    return
  }

  (entry, chosen) = entries[asked.back]
  starts_in_wood = chosen.from[2] < surface
  if starts_in_wood and (chosen.spindle == "M5" or chosen.rpm == 0) {
    expect result == refused_for_spindle(entry + 1) and without_flag == result
    return
  }

  if job[entry..asked.line].find_last_where(line => model.pauses(line)) is some(distance) {
    expect without_flag == refused_for_pause(entry + distance + 1)
  } else {
    expect without_flag == result
  }

  rest = job[entry..]
  copied = rest.join("\n") + "\n"
  expect result.exit_code == 0 and result.stdout.ends_with("\n" + copied)
  expect result.stdout.starts_with("(Restart from line {entry + 1})\n")

  opening = result.stdout.trim_suffix(copied).lines().map(line => "{line}")
  longest_wait = job[..entry].filter_map(line => model.wait_of(line)).max() else 0
  expect opening.filter_map(line => model.wait_of(line)) == [max(longest_wait, 5_000_000)]

  var router = stopped
  moves = router.run(opening)
  expect moves[0].to[2] == clearance
  for index, move in moves {
    expect move.motion is "G0" | "G1"
    if move.to[2] < surface {
      expect asked.in_cut and index == moves.size - 1 and move.spindle != "M5" and move.rpm > 0
    }

    if move.from[..2] != move.to[..2] {
      expect move.from[2] == clearance and move.to[2] == clearance
    }
  }

  var slow_from = clearance
  stay_above = if starts_in_wood { surface } else { chosen.from[2] }
  if asked.approach is some(gap) and stay_above + gap * millimetre < clearance {
    slow_from = stay_above + gap * millimetre
    quick = moves[2]
    expect quick.motion == "G0" and quick.to == [chosen.from[0], chosen.from[1], slow_from]
    expect (quick.bit, quick.spindle, quick.rpm) == (chosen.bit, chosen.spindle, chosen.rpm)
  }

  expect moves.size == if slow_from < clearance { 4 } else { 3 }
  descent = moves.last() else panic("a preamble moves the tool")
  expect descent.from[2] == slow_from and descent.to == chosen.from
  expect opening.any(line => line.ends_with("(come down into the cut)")) == starts_in_wood
  if asked.plunge is some(feed) {
    is_own_slower = chosen.motion != "G0" and chosen.feed < feed * millimetre
    expect descent.motion == "G1"
    expect descent.feed == if is_own_slower { chosen.feed } else { feed * millimetre }
  }

  var uninterrupted = Router()
  _ = uninterrupted.run(job[..entry])
  expect router.run(rest) == uninterrupted.run(rest)
  expect router == uninterrupted
}

type SampleSurface = Int where -1 <= it <= 1

fn check_every_line(seed: u64, surface: SampleSurface) {
  job = sample_jobs.lines(seed, 40)
  var stopped = Router(), rng = random.new(seed)
  _ = stopped.run(sample_jobs.lines(~seed, 20))
  write_file("job", job.join("\n") + "\n")
  for line in 1..=40 {
    check_restart(job, Asked { line, surface }, stopped)

    // These are below, at and above the surface, and below and above the job's highest point.
    clearances: List<Int?> = [none, none, -1, 0, 1, 2, 30, 100, 500, 9000]
    clearance = clearances[rng.below(clearances.size)]
    asked = Asked { line, surface, clearance, back: rng.below(3) }
    check_restart(job, asked, stopped)

    // These are below, among and above the job's own feeds.
    plunge = [1, 100, 762, 99_999][rng.below(4)]
    check_restart(job, Asked { ..asked, plunge }, stopped)
    check_restart(job, Asked { ..asked, plunge, in_cut: true }, stopped)
    check_restart(job, Asked { line, surface, plunge, in_cut: true }, stopped)

    // These end below, at and above the clearance.
    approach = [1, 2, 30][rng.below(3)]
    quickly = Asked { ..asked, approach }
    choices = [quickly, Asked { ..quickly, plunge }, Asked { ..quickly, plunge, in_cut: true }]
    check_restart(job, choices[rng.below(choices.size)], stopped)

    // The bit may have broken at any line that the machine had reached.
    broke_at = 1 + rng.below(line)
    check_restart(job, Asked { ..choices[rng.below(choices.size)], broke_at }, stopped)
  }
}

test "a restart from any line makes the same moves as the original" (
  seed: u64,
  surface_mm: SampleSurface,
) with scenarios {
  set_time_limit(120s)
  with_tool(() => check_every_line(seed, surface_mm))
}

// A quick run gives the test above only a few jobs.
test "a restart from any line of thirty fixed jobs does too" with scenarios {
  set_time_limit(480s)
  with_tool(() => for seed in 0..30 { check_every_line(u64(seed), seed % 3 - 1) })
}

test "any of the last 16 entries of a long job can be chosen" with scenarios {
  with_tool(() => {
    job = sample_jobs.lines(7, 600)
    write_file("job", job.join("\n") + "\n")
    expect run_command("job 600 --list").stdout.lines().size == 16
    for back in 0..16 {
      check_restart(job, Asked { line: 600, surface: 0, back }, Router())
      check_restart(job, Asked { line: 600, surface: 0, back, broke_at: 300 }, Router())
    }
  })
}

test "any of the last 16 cuts of a long relief can be chosen" with scenarios {
  with_tool(() => {
    var job: List<Text> = ["S9000 M3 Z5", "G91 G1 Z-6 F600"]
    job.append(List.filled_by(40, row => "X1 Z-0.{row} F{100 * (row + 1)}"))
    write_file("job", job.join("\n") + "\n")
    expect run_command("job 42 --in-cut --list").stdout.lines().size == 16
    for back in 0..16 {
      asked = Asked { line: 42, surface: 0, back, plunge: 3000, in_cut: true }
      check_restart(job, asked, Router())
      check_restart(job, Asked { ..asked, broke_at: 20 }, Router())

      // The deeper cuts start more than this far below the surface, and the others less.
      check_restart(job, Asked { ..asked, approach: 10 }, Router())
    }
  })
}

// The mistake follows the job's first `at` lines.
fn check_mistake(seed: u64, at: Int, mistake: Mistake) {
  job = sample_jobs.lines(seed, 40)
  first = job[..at].join("\n") + "\n"
  later = job[at..].join("\n") + "\n"
  planted = sample_jobs.lines_with(mistake)
  write_file("good", first + later)
  write_file("bad", "{first}{planted}\n{later}")

  bad_line = at + planted.count("\n") + 1
  for line in [bad_line, bad_line + 1, 99] {
    expect run_command("bad {line}") == refused(1, "line {bad_line}: {mistake.message}")
  }

  // Past LINE, it's only copied.
  var expected = run_command("good {at} --past-pause")
  if expected.exit_code == 0 {
    expected.stdout = "{expected.stdout.trim_suffix(later)}{planted}\n{later}"
  }

  expect run_command("bad {at} --past-pause") == expected
}

type SampleLine = Int where 1 <= it < 40

test "a mistake in any job stops a restart from its line or a later one" (
  seed: u64,
  at: SampleLine,
  mistake: Mistake,
) with scenarios {
  with_tool(() => check_mistake(seed, at, mistake))
}

test "each kind of mistake does, in a fixed job" with scenarios {
  with_tool(() => for mistake in Mistake.all { check_mistake(u64(Int(mistake)), 30, mistake) })
}

// The ending is on a line of its own, or on one that enters the wood.
fn check_ending(seed: u64, at: SampleLine) {
  for ending in ["M2", "m30 (done)\r", "G21 G53 G0 Z-1 M02"] {
    var job = sample_jobs.lines(seed, 40)
    job.insert(at, "G21 G53 G0 Z9")
    job.insert(at + 1, ending)
    write_file("job", job.join("\n") + "\n")
    for line in [at, at + 1, at + 2] { check_restart(job, Asked { line, surface: 0 }, Router()) }
    for line in [at + 3, 99] {
      expect run_command("job {line}") == refused(1, "the job ends at line {at + 2}")
    }
  }
}

test "any job can be restarted up to its ending, and not past it" (seed: u64, at: SampleLine)
    with scenarios {
  with_tool(() => check_ending(seed, at))
}

test "a restart can itself be restarted" with scenarios {
  with_tool(() => {
    write_file("again", panel_from_11)
    expect run_command("again 18").stdout == panel_from_11.replace("line 11", "line 17")
  })
}

fn main_in_a_megabyte() -> u8 {
  tasks.isolated(limits: tasks.Limits { memory: 1 << 20 }, () => main()) catch report {
    panic("the command was stopped: {report}")
  }
}

// /dev/null keeps nothing, so the fake disk's memory isn't counted as the command's.
test "a job that's far larger than the memory allowed is scanned and copied" with scenarios {
  set_time_limit(120s)
  job = "Z5 S9000 M3\nZ-1\n" + "X1 ({"a long comment ".repeat(20)})\n".repeat(20_000)
  scenarios.run(main_in_a_megabyte, autostart: false, files: [("long", job)], () => {
    for options in ["", " --plunge 100", " --plunge 100 --in-cut", " --approach 1"] {
      expect run_command("long 20002 -o /dev/null{options}") == CommandResult {}
    }
  })
}
