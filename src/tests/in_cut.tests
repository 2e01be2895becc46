// With --in-cut, a restart picks up at the latest cut.
import server/scenarios { run_command, write_file }
import ../main { with_tool }
import ../restart { Refusal }
import ./answers { Opening, printed, refused, restarted }
import ./jobs { fast_ramp }

const relief = """
  G10 P1 X100 Y100 Z0
  S18000 M3 M8
  G0 Z15
  X0 Y0
  G1 Z-1 F600
  X10 Z-2 F3000
  X20 Z-3.5
  (next row)
  Y1
  X10 Z-2.25
  G0 Z15
  M30

  """

test "--in-cut lowers the new bit to the start of the latest cut" with scenarios {
  with_tool(() => {
    write_file("job", relief)
    at_entry = Opening {
      line: 5,
      clearance: "Z15",
      spindle: "S18000 M3 M8",
      travel: "X100 Y100",
      descent: "G1 Z15 F600",
      origins: ["X100 Y100 Z0"],
    }

    expect run_command("job 9 --in-cut --plunge 300") == restarted(relief, Opening {
      ..at_entry,
      line: 9,
      travel: "X120 Y100",
      descent: "G1 Z-3.5 F300",
      is_into_cut: true,
      restored_feed: "F3000",
    })
  })
}

test "--back counts cuts, and a rapid one is approached at the plunge feed" with scenarios {
  with_tool(() => {
    job = """
      S12000 M3
      G0 Z10
      X5
      Z-2
      X30
      G1 Z-6 F400
      G0 Z10
      M2

      """
    write_file("job", job)
    at_entry = Opening {
      line: 4,
      clearance: "Z40",
      spindle: "S12000 M3 M9",
      travel: "X5 Y0",
      descent: "G0 Z10 F0",
      modes: "G21 G90 G54 G0 T1",
    }

    expect run_command("job 7 --in-cut --plunge 150.5 --back 1 --clearance 40")
      == restarted(job, Opening {
        ..at_entry,
        line: 5,
        descent: "G1 Z-2 F150.5",
        is_into_cut: true,
        restored_feed: "F0",
      })
  })
}

test "a cut that's an entry point gets the program that --plunge alone gives" with scenarios {
  with_tool(() => {
    write_file("job", fast_ramp)
    expect run_command("job 7 --in-cut --plunge 250 --back 1") == run_command("job 7 --plunge 250")
  })
}

test "--in-cut needs --plunge" with scenarios {
  with_tool(() => {
    write_file("job", relief)
    expect run_command("job 9 --in-cut")
      == refused(2, "--in-cut needs --plunge, unless --list is given (see --help)")
  })
}

test "--list gives the cuts from the first entry point on, with their Z and pauses" with scenarios {
  with_tool(() => {
    write_file(
      "job",
      """
        S12000 M3
        G0 Z5
        Z30
        X50 Y20
        G1 Z12 F300
        X90 M0
        F900
        G2 I5
        G0 Z18
        Z30
        M2

        """,
    )
    expect run_command("job 10 --in-cut --list --surface 18") == printed("""
      --back 0: line 8, at X90 Y20 Z12, with T1
      --back 1: line 6, at X50 Y20 Z12, with T1, before the pause at line 6
      --back 2: line 5, at X50 Y20 Z30, with T1, before the pause at line 6

      """)
    expect run_command("job 4 --in-cut --list --surface 18") == refused(1, "{Refusal.no_entry}")
  })
}

test "a list of cuts takes no notice of the spindle or of --plunge" with scenarios {
  with_tool(() => {
    write_file("job", "Z5\nZ-3.5\nX20\n")
    expect run_command("job 3 --in-cut --list" + each("", " --plunge 1")) == printed("""
      --back 0: line 3, at X0 Y0 Z-3.5, with T1
      --back 1: line 2, at X0 Y0 Z5, with T1

      """)
  })
}
