// With --approach, a quick move covers the part of the way down that's well above the wood.
import server/scenarios { run_command, write_file }
import ../main { with_tool }
import ./answers { Opening, printed, restarted, step, zero }
import ./jobs { thick_board }

const two_slots = """
  G10 P1 X100 Y100 Z0
  S18000 M3 M8
  G0 Z15
  X0 Y0
  Z2
  G1 Z-6 F600
  X250 F3000
  G0 Z15
  X300
  Z3
  G1 Z-6 F600
  X550 F3000
  G0 Z15
  M30

  """

// Checks that the approach adds a quick move to this height, and changes nothing else.
fn check_quick_move(arguments: Str, approach: Str, z: Str) {
  travel = "(travel to the entry point)\n"
  quick_move = step("G53 G0 Z{z}", "come down quickly")
  usual = run_command(arguments).stdout
  expect usual.contains(travel)
  expect run_command("{arguments} --approach {approach}")
    == printed(usual.replace(travel, travel + quick_move))
}

test "--approach comes down quickly, and leaves the last of the way to the plunge" with scenarios {
  with_tool(() => {
    write_file("job", two_slots)
    usual = Opening {
      line: 6,
      clearance: "Z120",
      spindle: "S18000 M3 M8",
      travel: "X100 Y100",
      descent: "G1 Z2 F100",
      restored_feed: "F600",
      origins: ["X100 Y100 Z0"],
    }

    expect run_command("job 7 --clearance 120 --plunge 100 --approach 5")
      == restarted(two_slots, Opening { ..usual, quick_move: "Z7" })
  })
}

test "the approach is in millimetres, even if the job is in inches" with scenarios {
  with_tool(() => {
    job = """
      G20 G10 P2 X4 Y8 Z0.75
      G55 T2 M6
      S16000 M3 M8
      G4 P8
      G0 Z1
      X1 Y1
      G91 Z-0.9
      G1 Z-0.35 F20
      X6 F80
      G0 Z1.25
      M2

      """
    write_file("job", job)
    usual = Opening {
      line: 8,
      clearance: "Z44.45",
      bit: "T2",
      spindle: "S16000 M3 M8",
      wait: "P8",
      travel: "X127 Y228.6",
      descent: "G1 Z21.59 F508",
      origins: [zero, "X101.6 Y203.2 Z19.05"],
      modes: "G20 G91 G55 G1 T2",
    }

    expect run_command("job 9 --surface 19.05 --approach 1.5")
      == restarted(job, Opening { ..usual, quick_move: "Z23.09" })
  })
}

test "the quick move is written even if the rest of the way is rapid too" with scenarios {
  with_tool(() => {
    job = "S12000 M3\nG0 Z20\nX40 Y10\nZ4\nZ-1\nG1 X90 F1500\nG0 Z20\nM30\n"
    write_file("job", job)
    usual = Opening {
      line: 5,
      clearance: "Z20",
      spindle: "S12000 M3 M9",
      travel: "X40 Y10",
      descent: "G0 Z4 F0",
      modes: "G21 G90 G54 G0 T1",
    }

    expect run_command("job 6 --approach 2")
      == restarted(job, Opening { ..usual, quick_move: "Z6" })
  })
}

test "with --in-cut, the quick move stops above a cut that starts in the air" with scenarios {
  with_tool(() => {
    write_file("job", two_slots)
    check_quick_move("job 11 --in-cut --plunge 300 --clearance 60", approach: "0.5", z: "3.5")
  })
}

test "the quick move leaves a gap above the wood, over a cut that starts in it" with scenarios {
  with_tool(() => {
    job = "S18000 M3\nG0 Z15\nG1 Z-6 F600\nX100\nX200\n"
    write_file("job", job)
    usual = Opening {
      line: 5,
      clearance: "Z120",
      spindle: "S18000 M3 M9",
      travel: "X100 Y0",
      descent: "G1 Z-6 F100",
      is_into_cut: true,
      restored_feed: "F600",
    }

    expect run_command("job 5 --in-cut --plunge 100 --clearance 120 --approach 5")
      == restarted(job, Opening { ..usual, quick_move: "Z5" })
  })
}

test "the quick move stops MM above the surface, however deep the cut starts" with scenarios {
  with_tool(() => {
    // This cut starts at Z-6.
    write_file("job", two_slots)
    for (approach, raised) in [
      ("0.000001", "2.500001"),
      ("2", "4.5"),
      ("5.999999", "8.499999"),
      ("6", "8.5"),
      ("6.000001", "8.500001"),
      ("8", "10.5"),
    ] {
      check_quick_move("job 12 --in-cut --plunge 300", approach, z: approach)
      check_quick_move("job 12 --in-cut --plunge 300 --surface 2.5", approach, z: raised)
    }

    check_quick_move("job 12 --in-cut --plunge 300 --surface -1", approach: "2", z: "1")
  })
}

test "the quick move is left out unless it ends below the height of travel" with scenarios {
  with_tool(() => {
    write_file("job", two_slots)
    check_quick_move("job 12 --back 1", approach: "12.999999", z: "14.999999")
    for (arguments, approach) in [
      ("job 12 --plunge 100", "12"),
      ("job 12 --surface 4", "0.000001"),  // This entry starts at the height of travel.
      ("job 12 --clearance 999999999.999999", "999999999.999999"),
    ] {
      usual = run_command(arguments).stdout
      expect run_command("{arguments} --approach {approach}") == printed(usual)
    }
  })
}

test "the quick move is left out if that gap reaches up to clearance height" with scenarios {
  with_tool(() => {
    write_file("job", thick_board)
    arguments = "job 9 --surface 18 --in-cut --plunge 100 --clearance 33"
    usual = Opening {
      line: 9,
      clearance: "Z33",
      spindle: "S18000 M3 M9",
      travel: "X100 Y0",
      descent: "G1 Z6 F100",
      is_into_cut: true,
      restored_feed: "F600",
      origins: ["X0 Y0 Z18"],
    }

    expect run_command("{arguments} --approach 15")
      == restarted(thick_board, Opening { ..usual, quick_move: none })
    check_quick_move(arguments, approach: "14.999999", z: "32.999999")
  })
}

test "an approach has to be above 0, and written as a clearance is" with scenarios {
  with_tool(() => {
    write_file("job", two_slots)
    flag = each("", " --list")
    for approach in ["0", "-1", "0.0000001", "1000000000", "near", ""] {
      result = run_command("job 7{flag} --approach {approach}")
      expect result.exit_code == 2 and result.stdout == "" and result.stderr.contains("--approach")
    }
  })
}

test "--list takes no notice of a valid approach" with scenarios {
  with_tool(() => {
    write_file("job", two_slots)
    expect run_command("job 12 --list --approach 5") == printed("""
      --back 0: line 11, at X400 Y100, with T1
      --back 1: line 6, at X100 Y100, with T1

      """)
  })
}
