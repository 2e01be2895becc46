// These tests run the real main on a simulated machine. So do those in tests/, which has a file for
// each rule.
import tasks
import server/scenarios { CommandResult, read_file, run_command, write_file }
import ./restart { Refusal }
import ./tests/answers { Opening, printed, refused, restarted, zero }
import ./tests/jobs { panel, panel_from_11, two_grooves }

pub fn with_tool(scene: fn()) {
  scenarios.run(main, autostart: false, files: [("panel", panel)], scene)
}

test "a restart, worked by hand" with scenarios {
  with_tool(() => {
    expect run_command("panel 12") == CommandResult { stdout: panel_from_11 }
    expect run_command("panel 11") == CommandResult { stdout: panel_from_11 }
    expect run_command("panel 10").stdout.starts_with("(Restart from line 7)\n")
  })
}

test "a fixture, a shift, the bit that's chosen and an arc's mode are restored" with scenarios {
  with_tool(() => {
    job = """
      G10 P6 X200 Y50 Z-2
      T4 M6
      T7 S9000 M4 M8
      G59 G0 X10 Y10 Z22
      G92 X0 Y0
      G52 Z0.5
      G53 Z4
      G2 Z-3.5 I6 F500
      I6
      G0 Z22
      M30

      """
    write_file("job", job)
    expect run_command("job 9") == restarted(job, Opening {
      line: 8,
      clearance: "Z20",
      bit: "T4",
      spindle: "S9000 M4 M8",
      travel: "X210 Y60",
      descent: "G1 Z4 F500",
      origins: [zero, zero, zero, zero, zero, "X200 Y50 Z-2"],
      shift: "X10 Y10 Z0.5",
      modes: "G21 G90 G59 G2 T7",
    })
  })
}

test "an earlier entry can be listed and chosen" with scenarios {
  with_tool(() => {
    expect run_command("panel 12 --list").stdout == """
      --back 0: line 11, at X279.4 Y279.4, with T2
      --back 1: line 7, at X127 Y228.6, with T2

      """
    expect run_command("panel 12 --back 1") == run_command("panel 7")
    expect run_command("panel 12 --back 2") == refused(1, "{Refusal.too_far_back}")
    expect run_command("panel 6 --list") == refused(1, "{Refusal.no_entry}")
    expect run_command("panel 12 --back 16").exit_code == 2
    expect run_command("panel 12 --list -o new").exit_code == 2
  })
}

test "the rest of the job is copied byte for byte" with scenarios {
  with_tool(() => {
    write_file("odd", "Z5\r\nz-1 (é)\r\n\r\nnot a line of any job")
    expect run_command("odd 2").stdout.ends_with("2)\nz-1 (é)\r\n\r\nnot a line of any job")
  })
}

test "a job may be spelled in any way, and its spelling is kept" with scenarios {
  with_tool(() => {
    first = "n10 g21 s16000 m3 ; spindle on\r\nn20 g00z+12.50\r\n"
      + "n30 x.5\ty-20. (over the first hole)\r\n\r\n"
    rest = "n50 g01 z-003 f450\r\nn60 x80\r\nG81 isn't read, since it comes after LINE"
    write_file("job", first + rest)
    opening = Opening {
      line: 5,
      clearance: "Z12.5",
      spindle: "S16000 M3 M9",
      travel: "X0.5 Y-20",
      descent: "G1 Z12.5 F450",
    }

    expect run_command("job 6") == printed(opening.text() + rest)
  })
}

test "a wrong command line or a missing job exits with 2" with scenarios {
  with_tool(() => {
    expect run_command("gone 1") == refused(2, `"gone": no such file or folder`)
    for arguments in ["panel", "panel 0", "panel x", "panel 12 --clearance 1.0000001"] {
      result = run_command(arguments)
      expect result.exit_code == 2 and result.stdout == ""
    }
  })
}

test "a restart can itself be restarted" with scenarios {
  with_tool(() => {
    write_file("again", panel_from_11)
    expect run_command("again 18").stdout == panel_from_11.replace("line 11", "line 17")
  })
}

test "a saved restart can be restarted from a later entry" with scenarios {
  with_tool(() => {
    write_file("job", two_grooves)
    expect run_command("job 5 --out rest") == CommandResult {}
    rest = read_file("rest") else panic("the restart was saved")
    expect run_command("job 5") == printed(rest)
    expect run_command("rest 23") == restarted(rest, Opening {
      line: 22,
      clearance: "Z15",
      spindle: "S18000 M3 M8",
      travel: "X10 Y60",
      descent: "G1 Z2 F600",
    })
  })
}

fn main_in_a_megabyte() -> u8 {
  tasks.isolated(limits: tasks.Limits { memory: 1 << 20 }, () => main()) catch report {
    panic("the command was stopped: {report}")
  }
}

// /dev/null keeps nothing, so the fake disk's memory isn't counted as the command's.
test "a job that's far larger than the memory allowed is scanned and copied" with scenarios {
  set_time_limit(120s)
  job = "Z5 S9000 M3\nZ-1\n" + "X1 ({"a long comment ".repeat(20)})\n".repeat(20_000)
  scenarios.run(main_in_a_megabyte, autostart: false, files: [("long", job)], () => {
    for options in ["", " --plunge 100", " --plunge 100 --in-cut", " --approach 1"] {
      expect run_command("long 20002 -o /dev/null{options}") == CommandResult {}
    }
  })
}
