// --broke-at chooses the entry, and all else still goes by LINE.
import server/scenarios { run_command, write_file }
import ../main { with_tool }
import ../mistakes { Mistake }
import ../restart { Refusal }
import ./answers { Opening, printed, refused, refused_for_clearance, refused_for_pause, restarted }

// The panel is turned at the pause, and its clamps then need Z60.
const turned_panel = """
  S9000 M3
  G0 Z15
  G1 Z-5 F300
  X50
  G0 Z60
  M0
  X200
  G1 Z-5
  X250

  """

test "a break that's noticed late doesn't hide a pause or a higher clearance" with scenarios {
  with_tool(() => {
    write_file("job", turned_panel)
    arguments = "job 9 --broke-at 4 --in-cut --plunge 100"
    expect run_command(arguments) == refused_for_pause(6)
    at_break = Opening {
      line: 4,
      clearance: "Z15",
      spindle: "S9000 M3 M9",
      descent: "G1 Z-5 F100",
      is_into_cut: true,
      restored_feed: "F300",
    }

    expect run_command("{arguments} --past-pause")
      == restarted(turned_panel, Opening { ..at_break, clearance: "Z60" })
  })
}

test "entries after the break don't count, even if there are more than 16" with scenarios {
  with_tool(() => {
    two_cuts = "G20 S18000 M3\nG0 Z0.5\nG1 Z-0.1 F20\nX1\nG0 Z0.5\nX2\nG1 Z-0.1\nX3\nG0 Z2\nM0\n"
    write_file("job", two_cuts + "G1 Z-0.1\nG0 Z0.5\n".repeat(17))
    expect run_command("job 44 --broke-at 7 --list --clearance 3") == printed("""
      --back 0: line 7, at X50.8 Y0, with T1, before the pause at line 10
      --back 1: line 3, at X0 Y0, with T1, before the pause at line 10

      """)
    expect run_command("job 44 --broke-at 8 --clearance 50.799999") == refused_for_clearance("50.8")
    expect run_command("job 44 --broke-at 8 --back 2") == refused(1, "{Refusal.too_far_back}")
    expect run_command("job 44 --broke-at 2") == refused(1, "{Refusal.no_entry}")
  })
}

test "the job's mistakes and its end go by LINE, wherever the bit broke" with scenarios {
  with_tool(() => {
    write_file("bad", "Z5\nZ-1\nG81\n")
    write_file("ended", "Z5\nZ-1\nM2\nX1\n")
    flags = "--broke-at 2" + each("", " --list")
    expect run_command("bad 3 {flags}") == refused(1, "line 3: {Mistake.unknown_code.message}")
    expect run_command("ended 4 {flags}") == refused(1, "the job ends at line 3")
    expect run_command("panel 15 {flags}") == refused(1, "the job ends at line 14")
  })
}

test "--broke-at is from 1 to LINE, and the help advises it" with scenarios {
  with_tool(() => {
    write_file("job", turned_panel)
    flag = each("", " --list")
    for line in ["10", "0", "-1", "4.5", "early", "99999999999999999999", ""] {
      result = run_command("job 9{flag} --broke-at {line}")
      expect result.exit_code == 2 and result.stdout == "" and result.stderr.contains("--broke-at")
    }

    expect run_command("job 9{flag} --broke-at -1")
      == refused(2, "--broke-at must be at least 1 (see --help)")
    expect run_command("job 9{flag} --broke-at 9") == printed(run_command("job 9{flag}").stdout)
    expect run_command("job 9{flag} --broke-at 1") == refused(1, "{Refusal.no_entry}")

    help = run_command("--help").stdout
    expect help.contains("--broke-at N") and help.contains("the machine had reached")
  })
}
