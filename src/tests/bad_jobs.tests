// A job with a mistake by LINE, or one that ends before it, gets a reason and no program.
import server/scenarios { run_command, write_file }
import ../main { with_tool }
import ../mistakes { Mistake }
import ../model { Router }
import ../restart { Refusal }
import ../sample_jobs
import ./against_model { Asked, check_restart }
import ./answers { refused }

test "a job that can't be restarted gets a reason and no program" with scenarios {
  with_tool(() => {
    no_clearance = refused(1, "{Refusal.no_clearance}")
    expect run_command("panel 6") == refused(1, "{Refusal.no_entry}")
    expect run_command("panel 15") == refused(1, "the job ends at line 14")
    expect run_command("panel 12 --clearance 0") == no_clearance

    write_file("empty", "")
    expect run_command("empty 1") == refused(1, "the job is empty")
    write_file("short", "Z5\nZ-1")
    expect run_command("short 3") == refused(1, "the job ends at line 2")
    write_file("low", "X5\nZ-1\n")
    expect run_command("low 2") == no_clearance
    write_file("bad", "Z5\nZ-1\nG81\n")
    expect run_command("bad 3")
      == refused(1, "line 3: there's a G or M code that the language doesn't have")
  })
}

test "a mistake or an ending between the entry and LINE is refused too" with scenarios {
  with_tool(() => {
    write_file("bad", "S12000 M3\nG0 Z10\nG1 Z-2 F300\nG41 X40\nY40\nG0 Z10\nM2\n")
    expect run_command("bad 5") == refused(1, "line 4: {Mistake.unknown_code.message}")
    write_file("ended", "S12000 M3\nG0 Z10\nG1 Z-2 F300\nX40\nG0 Z10 M30\nG1 Z-2\n")
    expect run_command("ended 6") == refused(1, "the job ends at line 5")
  })
}

type SampleLine = Int where 1 <= it < 40

// The mistake follows the job's first `at` lines.
fn check_mistake(seed: u64, at: Int, mistake: Mistake) {
  job = sample_jobs.lines(seed, 40)
  first = job[..at].join("\n") + "\n"
  later = job[at..].join("\n") + "\n"
  planted = sample_jobs.lines_with(mistake)
  write_file("good", first + later)
  write_file("bad", "{first}{planted}\n{later}")

  bad_line = at + planted.count("\n") + 1
  for line in [bad_line, bad_line + 1, 99] {
    expect run_command("bad {line}") == refused(1, "line {bad_line}: {mistake.message}")
  }

  // Past LINE, it's only copied.
  var expected = run_command("good {at} --past-pause")
  if expected.exit_code == 0 {
    expected.stdout = "{expected.stdout.trim_suffix(later)}{planted}\n{later}"
  }

  expect run_command("bad {at} --past-pause") == expected
}

test "a mistake in any job stops a restart from its line or a later one" (
  seed: u64,
  at: SampleLine,
  mistake: Mistake,
) with scenarios {
  with_tool(() => check_mistake(seed, at, mistake))
}

test "each kind of mistake does, in a fixed job" with scenarios {
  with_tool(() => for mistake in Mistake.all { check_mistake(u64(Int(mistake)), 30, mistake) })
}

// The ending is on a line of its own, or on one that enters the wood.
fn check_ending(seed: u64, at: SampleLine) {
  for ending in ["M2", "m30 (done)\r", "G21 G53 G0 Z-1 M02"] {
    var job = sample_jobs.lines(seed, 40)
    job.insert(at, "G21 G53 G0 Z9")
    job.insert(at + 1, ending)
    write_file("job", job.join("\n") + "\n")
    for reached in [at, at + 1, at + 2] {
      check_restart(job, Asked { reached, surface: 0 }, Router())
    }

    for line in [at + 3, 99] {
      expect run_command("job {line}") == refused(1, "the job ends at line {at + 2}")
    }
  }
}

test "any job can be restarted up to its ending, and not past it" (seed: u64, at: SampleLine)
    with scenarios {
  with_tool(() => check_ending(seed, at))
}
