// Nothing is written into the job, and a saved restart is never half written.
import file_details
import io
import server/scenarios { CommandResult, check_all_or_nothing, read_file, run_command, write_file }
import ../main { with_tool }
import ./answers { refused }
import ./disk { on_disk }
import ./jobs { panel, panel_from_11, two_grooves }

test "--out saves the restart, but never over the job or after a refusal" with scenarios {
  with_tool(() => {
    expect run_command("panel 12 -o new") == CommandResult {}
    expect run_command("panel 6 -o new").exit_code == 1
    expect read_file("new") == panel_from_11
    expect run_command("panel 12 -o ./panel").exit_code == 2
    expect read_file("panel") == panel
  })
}

test "an --out that's the job under another name is refused for that" with scenarios {
  with_tool(() => {
    write_file("job", two_grooves)
    expect run_command("job 10 --out ./job") == refused(2, "--out is the job itself (see --help)")
    expect read_file("job") == two_grooves
  })
}

test "whatever fails, a saved restart is whole or isn't there" with scenarios {
  with_tool(() => check_all_or_nothing("panel 12 -o new"))
}

// On the simulated machine, this only changes what the command finds when it looks.
fn send_errors_to_unreadable_panel() {
  io.make_folders("/dev")
  file_details.make_symlink("/here/panel", "/dev/stderr")
  file_details.chmod("panel", 0o200)
}

test "nothing is said into the job, even if it can't be read" with scenarios {
  with_tool(() => {
    on_disk(() => send_errors_to_unreadable_panel())
    expect run_command("panel 12") == CommandResult { exit_code: 2 }
  })
}
