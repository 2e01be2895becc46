// A run fails if its job is edited or replaced meanwhile.
import file_details
import io
import sim
import server/scenarios { CommandResult, read_file, remove_file, run_command, write_file }
import ../main { with_tool }
import ./answers { printed, refused }
import ./disk { on_disk }
import ./jobs { panel }

// The units and the move are too far apart to be read at once.
fn long_job(units: Str, x: Int) -> Text { "{units}\n({"-".repeat(70_000)})\nX{x} Z5\nZ-1\n" }

// Writes over the file and puts its modification time back, as `cp -p` or `touch -r` can.
fn overwrite_keeping_time(path: Path, contents: Str) {
  file = io.open_to_write(path)
  modified = file.stat().modified
  file.write_at(0, contents)
  file_details.set_metadata(file, modified: modified)
}

// Runs the command, and returns all that it printed and saved.
fn outcome_of(arguments: Str) -> (CommandResult, Text?) {
  remove_file("new")
  result = run_command(arguments)
  (result, read_file("new"))
}

// Makes the edit at each of the run's file operations.
fn check_edit(arguments: Str, original: Str, edited: Str, keeps_time: Bool) {
  write_file("job", edited)
  from_edited = outcome_of(arguments)
  write_file("job", original)
  from_original = outcome_of(arguments)

  operation = each(1..=30)
  ((result, saved), edit_made) = sim.pause_at_file_operation(
    operation,
    1m,
    () => outcome_of(arguments),
    _ => if keeps_time {
      on_disk(() => overwrite_keeping_time("job", edited))
    } else {
      write_file("job", edited)
    },
  )

  // This shows that no operation was left out.
  if operation == 30 { expect edit_made is none and result.exit_code == 0 }
  if result.exit_code == 0 {
    expect (result, saved) == from_original or (result, saved) == from_edited
  } else {
    expect result.exit_code == 2 and saved is none
    expect result.stderr == "restart: \"job\": it has changed since it was read\n"
  }
}

test "whenever the job is edited, a run gives one version's answer or fails" with scenarios {
  with_tool(() => {
    arguments = each("job 4", "job 4 --list", "job 4 -o new")
    edited = long_job("G21", each(2, 10))  // The first has the original's size.
    check_edit(arguments, long_job("G20", 1), edited, keeps_time: each(false, true))
  })
}

test "so does a save, if the edit shortens the job and moves every later line" with scenarios {
  with_tool(() => {
    check_edit("job 12 -o new", panel, panel.replace("G20 T2", "T2"), keeps_time: false)
  })
}

test "each version of the long job has its own answer, so a mixture would show" with scenarios {
  with_tool(() => {
    (units, x, on_table) = each(("G20", 1, "X25.4"), ("G21", 2, "X2"), ("G21", 10, "X10"))
    write_file("job", long_job(units, x))
    expect run_command("job 4").stdout.contains("G53 G0 {on_table} Y0")
    expect run_command("job 4 --list") == printed("--back 0: line 4, at {on_table} Y0, with T1\n")
  })
}

// The ways in which JOB, a link to folder/job, can come to name another file or none.
type Swap = replace_file | remove_file | repoint_link | remove_link | loop_link | replace_folder

fn lay_out_jobs() {
  for name in ["link", "folder", "other", "old"] { io.remove_tree("./{name}") }
  for (folder, job) in [("folder", "X1 Z5\nZ-1\n"), ("other", "X2 Z6\nZ-1\nG81\n")] {
    io.make_folders("./{folder}")
    io.save("./{folder}/job", job)
  }

  file_details.make_symlink("folder/job", "link")
  io.save("new", "an earlier restart")
}

fn swap_job(swap: Swap) {
  match swap {
    :replace_file => io.rename("other/job", "folder/job")
    :remove_file => io.remove("folder/job")
    :repoint_link | :remove_link | :loop_link => {
      io.remove("link")
      if swap == :repoint_link { file_details.make_symlink("other/job", "link") }
      if swap == :loop_link { file_details.make_symlink("link", "link") }
    }
    :replace_folder => {
      io.rename("folder", "old")
      io.rename("other", "folder")
    }
  }
}

test "whenever JOB comes to name another file or none, the run says so" with scenarios {
  with_tool(() => {
    // Each has the number of file operations that follow its last look at the job. A save still has
    // to put its synced draft in place or drop it, and a refusal has to see where it would be said.
    (arguments, too_late) = each(
      ("link 2", 0),
      ("link 2 --list", 0),
      ("link 2 -o new", 5),
      ("link 2 --clearance 1", 1),
      ("link 3 --list", 1),
      ("link 3 -o new", 3),
    )
    swap = each(Swap.all)
    on_disk(() => lay_out_jobs())
    changed = (refused(2, `"link": it has changed since it was read`), read_file("new"))
    from_original = (run_command(arguments), read_file("new"))
    on_disk(() => lay_out_jobs())
    on_disk(() => swap_job(swap))
    from_swapped = (run_command(arguments), read_file("new"))

    var missed = 0
    for operation in 1..=50 {
      on_disk(() => lay_out_jobs())
      (result, swapped) = sim.pause_at_file_operation(
        operation,
        1m,
        () => run_command(arguments),
        _ => on_disk(() => swap_job(swap)),
      )

      outcome = (result, read_file("new"))
      if operation == 50 { expect swapped is none }  // So no operation was left out.
      if swapped is none {
        expect outcome == from_original
      } else if outcome == from_original {
        missed += 1
      } else if outcome != from_swapped {
        // What has already been printed can't be taken back.
        expect (CommandResult { ..result, stdout: "" }, read_file("new")) == changed
      }
    }

    expect missed == too_late
  })
}
