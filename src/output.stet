// The three ways of writing: a list is printed, and a program is either saved or streamed. They
// differ in where the run's last look at the job has to come.
import file_changes
import io
import ./job_file { WatchedJob }
import ./program
import ./request { Request }
import ./restart

pub fn print_list(job: WatchedJob, request: Request) {
  job.with_last_look(() => io.write_stdout(restart.list_choices(program.scan(job, request))))
}

// Prints the program if `out` is none.
pub fn write_program(job: WatchedJob, request: Request, out: Path?) {
  proved require request.has_needed_feed()

  if out is some(path) and is_saved_whole(path) {
    save(job, request, path)
  } else {
    stream(job, request, out)
  }
}

// Whether this is a file that's replaced whole, and not a pipe, a device or an open descriptor.
fn is_saved_whole(out: Path) -> Bool {
  found = if Disk.save_target(out) is :other(_) { io.stat(out) } else { io.stat_no_follow(out) }
  found?.kind is none | some(:file)
}

// A failure has to leave the earlier file, so the last look comes before the draft replaces it. The
// sync can be slow, so that comes first.
fn save(job: WatchedJob, request: Request, out: Path) {
  proved require request.has_needed_feed()

  file_changes.save_by_writer(out, (edit draft) => job.with_last_look(() => {
    program.write(job, request, bytes => draft.add(bytes))
    draft.sync()
  }))
}

// A pipe can hold up its opening and its last write for any length of time, so the last look comes
// after both.
fn stream(job: WatchedJob, request: Request, out: Path?) {
  proved require request.has_needed_feed()

  job.with_last_look(() => io.save_or_print(out, add => program.write(job, request, add)))
}
