// The spindle gets its wait, and has to be turning for the bit to come down into a cut.
import server/scenarios { run_command, write_file }
import ../main { with_tool }
import ../restart { Refusal }
import ./answers {
  Opening, refused, refused_for_clearance, refused_for_pause, refused_for_spindle, restarted,
}
import ./jobs { two_faces }

test "the spindle gets the job's own wait, on either side of a pause" with scenarios {
  with_tool(() => {
    write_file("job", two_faces)
    usual = Opening {
      line: 5,
      clearance: "Z15",
      spindle: "S18000 M3 M8",
      travel: "X10 Y10",
      descent: "G1 Z15 F600",
    }

    expect run_command("job 12 --back 1 --past-pause")
      == restarted(two_faces, Opening { ..usual, wait: "P30" })
    expect run_command("job 12")
      == restarted(two_faces, Opening { ..usual, line: 11, travel: "X10 Y50", wait: "P30" })
  })
}

test "the longest wait before the chosen entry is used, in any units" with scenarios {
  with_tool(() => {
    job = """
      G20 S9000 M3
      G4 P7.50
      G4 P6
      G0 Z0.5
      X1 Y1
      Z0.1
      G1 Z-0.25 F20
      G0 Z0.5
      G4 P60
      X2
      G1 Z-0.25
      G0 Z0.5
      M2

      """
    write_file("job", job)
    usual = Opening {
      line: 7,
      clearance: "Z12.7",
      spindle: "S9000 M3 M9",
      travel: "X25.4 Y25.4",
      descent: "G1 Z2.54 F508",
      modes: "G20 G90 G54 G1 T1",
    }

    expect run_command("job 11 --back 1") == restarted(job, Opening { ..usual, wait: "P7.5" })
  })
}

test "short waits aren't added up, and a later one doesn't count" with scenarios {
  with_tool(() => {
    job = """
      S12000 M3
      G4 P3
      G4 P4
      G0 Z10
      G1 Z-2 F300
      G4 P20
      X40
      G0 Z10
      M2

      """
    write_file("job", job)
    usual = Opening { line: 5, clearance: "Z10", spindle: "S12000 M3 M9", descent: "G1 Z10 F300" }
    expect run_command("job 7 --past-pause") == restarted(job, Opening { ..usual, wait: "P5" })
  })
}

test "any G4 of over 5 seconds lengthens the wait, and nothing else does" with scenarios {
  with_tool(() => {
    (line, wait) = each(
      ("G4 P4.999999", "P5"),
      ("G4 P5.000001", "P5.000001"),
      ("G4 P999999999.999999", "P999999999.999999"),
      ("p09.0 M5 M0 g04", "P9"),
      ("G10 P6 X1", "P5"),
      ("(G4 P30) ; G4 P30", "P5"),
    )
    write_file("job", "Z5\n{line}\nZ-1\n")
    expect run_command("job 3").stdout.contains("\nG4 {wait} ")
  })
}

test "a pause before the chosen cut bars nothing, and a wait there counts" with scenarios {
  with_tool(() => {
    job = """
      G20 T2 M6
      S16000 M3
      G0 Z0.5
      X1 Y1
      G1 Z-0.25 F20
      G91 X2 M0 (clear the chips)
      G4 P12
      G92 X0 T3
      G3 X1 Y1 J1 F10
      G4 P40
      G1 Y2 F80
      G0 Z0.75
      M2

      """
    write_file("job", job)
    usual = Opening {
      line: 9,
      clearance: "Z12.7",
      bit: "T2",
      spindle: "S16000 M3 M9",
      travel: "X76.2 Y25.4",
      descent: "G1 Z-6.35 F254",
      is_into_cut: true,
      restored_feed: "F254",
      shift: "X76.2 Y0 Z0",
      modes: "G20 G91 G54 G3 T3",
    }

    expect run_command("job 10 --in-cut --plunge 300")
      == restarted(job, Opening { ..usual, wait: "P12" })
  })
}

test "a spindle that isn't turning is refused before a pause, and after all else" with scenarios {
  with_tool(() => {
    write_file(
      "job",
      """
        S12000 M3
        G0 Z10
        G1 Z-4 F300
        X40
        S0
        X20
        M0
        G0 Z10
        M2

        """,
    )
    for flag in ["", " --past-pause"] {
      arguments = "--in-cut --plunge 100{flag}"
      expect run_command("job 7 {arguments}") == refused_for_spindle(6)
      expect run_command("job 2 {arguments}") == refused(1, "{Refusal.no_entry}")
      expect run_command("job 7 {arguments} --back 3") == refused(1, "{Refusal.too_far_back}")
      expect run_command("job 7 {arguments} --clearance 0") == refused(1, "{Refusal.no_clearance}")
      expect run_command("job 7 {arguments} --clearance 9") == refused_for_clearance("10")
    }

    expect run_command("job 7 --in-cut --plunge 100 --back 1") == refused_for_pause(7)
  })
}

test "it's the chosen move's spindle that has to turn, and only in the wood" with scenarios {
  with_tool(() => {
    for stop in ["M5", "S0", "M6"] {
      write_file("job", "S9000 M3 Z5\nZ-1\nX1 {stop}\nX2 S9000 M4\nZ0 {stop}\nZ-1\n")
      expect run_command("job 3 --in-cut --plunge 100") == refused_for_spindle(3)
      expect run_command("job 4 --in-cut --plunge 100").stdout.contains("\nS9000 M4 M9 ")
      expect run_command("job 6 --in-cut --plunge 100").exit_code == 0
    }
  })
}
