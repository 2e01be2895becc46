// With --plunge, the tool comes down no faster than FEED.
import server/scenarios { run_command, write_file }
import ../main { with_tool }
import ./answers { Opening, restarted }
import ./jobs { fast_ramp }

test "--plunge slows the way down to a fast ramp, and the job gets its feed back" with scenarios {
  with_tool(() => {
    write_file("job", fast_ramp)
    usual = Opening {
      line: 6,
      clearance: "Z15",
      spindle: "S18000 M3 M9",
      travel: "X10 Y10",
      descent: "G1 Z0 F6000",
    }

    expect run_command("job 7 --plunge 250")
      == restarted(fast_ramp, Opening { ..usual, descent: "G1 Z0 F250", restored_feed: "F6000" })
  })
}

test "the plunge is a G1 in millimetres, at FEED or a cutting move's slower feed" with scenarios {
  with_tool(() => {
    (entry, plunge, restored) = each(
      ("G1 Z-1 F100.000001", "F100", "F100.000001"),
      ("G1 Z-1 F100", "F100", "F100"),
      ("G2 Z-1 I1 F99.999999", "F99.999999", "F99.999999"),
      ("G20 G1 Z-1 F4", "F100", "F101.6"),
      ("G20 G1 Z-1 F3", "F76.2", "F76.2"),
      ("G0 Z-1 F20", "F100", "F20"),
      ("G0 Z-1", "F100", "F0"),
    )
    write_file("job", "Z5\nZ1\n{entry}\n")
    lines = run_command("job 3 --plunge 100").stdout.lines()
    expect lines[6].starts_with("G53 G1 Z1 {plunge} ") and lines[7].starts_with("{restored} ")
  })
}

test "a plunge feed has to be above 0, and written as a clearance is" with scenarios {
  with_tool(() => {
    flag = each("", " --list")
    for feed in ["0", "-1", "0.0000001", "1000000000", "fast"] {
      result = run_command("panel 12 --plunge {feed}{flag}")
      expect result.exit_code == 2 and result.stdout == "" and result.stderr.contains("--plunge")
    }

    for feed in ["0.000001", "999999999.999999"] {
      expect run_command("panel 12 --plunge {feed}{flag}").exit_code == 0
    }

    expect run_command("panel 12 --list --plunge 5") == run_command("panel 12 --list")
  })
}
