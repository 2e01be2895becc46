// No restart goes back past a pause without --past-pause.
import server/scenarios { CommandResult, read_file, run_command, write_file }
import ../main { with_tool }
import ../mistakes { Mistake }
import ../restart { Refusal }
import ../sample_jobs
import ./answers { refused, refused_for_clearance, refused_for_pause }
import ./jobs { two_faces }

// The second pause is on an entry's own line.
const two_pauses = """
  S12000 M3
  G0 Z10
  G1 Z-2 F300
  G0 Z10
  M0
  X50
  G1 Z-2 m00
  G0 Z10
  X100
  G1 Z-2
  Y40
  G0 Z10
  M2

  """

test "going back past a pause is refused, even if it's on LINE" with scenarios {
  with_tool(() => {
    write_file("job", two_faces)
    for arguments in ["job 8", "job 10", "job 12 --back 1", "job 10 -o new"] {
      expect run_command(arguments) == refused_for_pause(8)
    }

    expect read_file("new") is none
    expect run_command("job 13 --back 1") == refused_for_pause(13)
  })
}

test "a pause on the entry's own line counts, and the latest is named" with scenarios {
  with_tool(() => {
    write_file("job", two_pauses)
    for arguments in ["job 7", "job 11 --back 1", "job 11 --back 2"] {
      expect run_command(arguments) == refused_for_pause(7)
    }
  })
}

test "a pause before the entry, after LINE or in a comment doesn't count" with scenarios {
  with_tool(() => {
    write_file("job", "Z5\nM0\nZ-1 (M0)\nX1 ; M0\nM0\n")
    expect run_command("job 4").stdout.starts_with("(Restart from line 3)\n")
    expect run_command("job 4 --past-pause") == run_command("job 4")
  })
}

test "--past-pause gives the usual program, which still has its pause" with scenarios {
  with_tool(() => {
    write_file("job", two_faces)
    result = run_command("job 10 --past-pause")
    expect result == run_command("job 7")
    expect result.stdout.contains("\nM5 M0 (turn the panel over)\n")
  })
}

test "every other refusal comes before a pause's, and --past-pause lifts none" with scenarios {
  with_tool(() => {
    write_file("job", "Z5 M0\nZ-1\nM0\nG81\n")
    write_file("short", "Z5\nZ-1\nM0\n")
    for flag in ["", " --past-pause"] {
      expect run_command("job 1{flag}") == refused(1, "{Refusal.no_entry}")
      expect run_command("job 3 --back 1{flag}") == refused(1, "{Refusal.too_far_back}")
      expect run_command("job 3 --clearance 0{flag}") == refused(1, "{Refusal.no_clearance}")
      expect run_command("job 3 --clearance 4{flag}") == refused_for_clearance("5")
      expect run_command("job 4{flag}") == refused(1, "line 4: {Mistake.unknown_code.message}")
      expect run_command("short 4{flag}") == refused(1, "the job ends at line 3")
    }
  })
}

test "--list marks each entry that needs --past-pause, even if it's given" with scenarios {
  with_tool(() => {
    write_file("job", two_pauses)
    listed = """
      --back 0: line 10, at X100 Y0, with T1
      --back 1: line 7, at X50 Y0, with T1, before the pause at line 7
      --back 2: line 3, at X0 Y0, with T1, before the pause at line 7

      """
    expect run_command("job 11 --list") == CommandResult { stdout: listed }
    expect run_command("job 11 --list --past-pause") == CommandResult { stdout: listed }
  })
}

test "--list names a pause just when a restart from that entry is refused for it" with scenarios {
  with_tool(() => {
    write_file("job", sample_jobs.lines(7, 600).join("\n") + "\n")
    line = each(100, 200, 300, 400, 500, 600)
    listed = run_command("job {line} --list")
    expect listed.exit_code == 0
    for back, choice in listed.stdout.lines() {
      result = run_command("job {line} --back {back}")
      if choice.cut_text(", before the pause at line ") is (_, some(digits)) {
        expect digits.to_int() is some(pause) and result == refused_for_pause(pause)
      } else {
        expect result.exit_code == 0
      }
    }
  })
}
