// The tool travels above the wood, and no lower than the job has been.
import server/scenarios { run_command, write_file }
import ../main { with_tool }
import ./answers { printed, refused, refused_for_clearance }
import ./jobs { thick_board }

test "the clearance and the surface can be given" with scenarios {
  with_tool(() => {
    expect run_command("panel 12 --clearance 40.5").stdout.contains("\nG21 G53 G0 Z40.5 ")
    expect run_command("panel 12 --surface 3").stdout.starts_with("(Restart from line 7)\n")

    // This is lower than the entry's start.
    expect run_command("panel 12 --clearance 1") == refused_for_clearance("12.7")
  })
}

test "a clearance can't be lower than the job has been, though a list ignores it" with scenarios {
  with_tool(() => {
    write_file("job", thick_board)
    expect run_command("job 11 --clearance 15") == refused_for_clearance("33")
    expect run_command("job 11 --clearance 32.999999") == refused_for_clearance("33")
    expect run_command("job 11 --clearance 33") == printed(run_command("job 11").stdout)
    expect run_command("job 11 --clearance 15 --list")
      == printed(run_command("job 11 --list").stdout)
  })
}

test "a clearance that's in the wood is refused for that, though it's low too" with scenarios {
  with_tool(() => {
    write_file("job", "G10 P1 Z18\nS18000 M3\nG0 Z15\nX50\nG1 Z-6 F600\nX100\nG0 Z15\nM2\n")
    expect run_command("job 6 --surface 18 --clearance 15")
      == refused(1, "the clearance height isn't above the wood, so give a --clearance that is")
  })
}
