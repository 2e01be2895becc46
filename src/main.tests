// These tests run the real main on a simulated machine. So do those in tests/, which has a file for
// each rule.
import tasks
import server/scenarios { CommandResult, run_command, write_file }
import ./restart { Refusal }
import ./tests/answers { refused }
import ./tests/jobs { panel, panel_from_11 }

pub fn with_tool(scene: fn()) {
  scenarios.run(main, autostart: false, files: [("panel", panel)], scene)
}

test "a restart, worked by hand" with scenarios {
  with_tool(() => {
    expect run_command("panel 12") == CommandResult { stdout: panel_from_11 }
    expect run_command("panel 11") == CommandResult { stdout: panel_from_11 }
    expect run_command("panel 10").stdout.starts_with("(Restart from line 7)\n")
  })
}

test "an earlier entry can be listed and chosen" with scenarios {
  with_tool(() => {
    expect run_command("panel 12 --list").stdout == """
      --back 0: line 11, at X279.4 Y279.4, with T2
      --back 1: line 7, at X127 Y228.6, with T2

      """
    expect run_command("panel 12 --back 1") == run_command("panel 7")
    expect run_command("panel 12 --back 2") == refused(1, "{Refusal.too_far_back}")
    expect run_command("panel 6 --list") == refused(1, "{Refusal.no_entry}")
    expect run_command("panel 12 --back 16").exit_code == 2
    expect run_command("panel 12 --list -o new").exit_code == 2
  })
}

test "the rest of the job is copied byte for byte" with scenarios {
  with_tool(() => {
    write_file("odd", "Z5\r\nz-1 (é)\r\n\r\nnot a line of any job")
    expect run_command("odd 2").stdout.ends_with("2)\nz-1 (é)\r\n\r\nnot a line of any job")
  })
}

test "a wrong command line or a missing job exits with 2" with scenarios {
  with_tool(() => {
    expect run_command("gone 1") == refused(2, `"gone": no such file or folder`)
    for arguments in ["panel", "panel 0", "panel x", "panel 12 --clearance 1.0000001"] {
      result = run_command(arguments)
      expect result.exit_code == 2 and result.stdout == ""
    }
  })
}

test "a restart can itself be restarted" with scenarios {
  with_tool(() => {
    write_file("again", panel_from_11)
    expect run_command("again 18").stdout == panel_from_11.replace("line 11", "line 17")
  })
}

fn main_in_a_megabyte() -> u8 {
  tasks.isolated(limits: tasks.Limits { memory: 1 << 20 }, () => main()) catch report {
    panic("the command was stopped: {report}")
  }
}

// /dev/null keeps nothing, so the fake disk's memory isn't counted as the command's.
test "a job that's far larger than the memory allowed is scanned and copied" with scenarios {
  set_time_limit(120s)
  job = "Z5 S9000 M3\nZ-1\n" + "X1 ({"a long comment ".repeat(20)})\n".repeat(20_000)
  scenarios.run(main_in_a_megabyte, autostart: false, files: [("long", job)], () => {
    for options in ["", " --plunge 100", " --plunge 100 --in-cut", " --approach 1"] {
      expect run_command("long 20002 -o /dev/null{options}") == CommandResult {}
    }
  })
}
