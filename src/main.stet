// restart JOB LINE
//
// Scans the job as far as the line, and then writes a preamble and copies the rest of the job.
import cli
import file_changes { Writer }
import file_details
import io
import ./job_file { WatchedJob, may_lead_to }
import ./options { Options }
import ./program
import ./restart { Refusal }
import ./survey { BadJob }

must only panic explicitly

const standard_output: Path = "/dev/stdout"
const standard_error: Path = "/dev/stderr"

// The limits let any file be read, because of wrong command lines, but only the job is opened.
claim before io.open(path) {
  any cli.read<Options>(_, _, _, _, _) returned options {
    path.display() == options.job.path().display()
  }
}

claim never uses files except [
  io.open,
  io.File.stat,
  io.File.read_at,
  io.File.read_with,
  io.stat,
  io.stat_no_follow,
  io.is_same_file,
  file_details.metadata,
  file_details.metadata_of,
  Disk.save_target,
  io.save_or_print,
  file_changes.save_by_writer,
  Writer.add,
  Writer.sync,
]

// A restart or a list only goes to a place that's known not to be the job.
claim never uses Stdout except [io.save_or_print, io.write_stdout, cli.read, cli.report]
claim before io.save_or_print(out, _) { is_known_not_to_be_job(out else standard_output) }
claim before file_changes.save_by_writer(out, _, _) { is_known_not_to_be_job(out) }
claim before io.write_stdout(_) { is_known_not_to_be_job(standard_output) }

// The help and the messages only go to a stream that has been looked at first.
claim never uses Log except [io.report, cli.report]
claim before cli.read(_, _, _, _, prints_help) { not prints_help }
claim before io.report(_, _) { has_passed(standard_error) }

claim before cli.report(e) {
  has_passed(if e.reason == :help { standard_output } else { standard_error })
}

spec fn has_passed(stream: Path) -> Bool {
  any may_lead_to(checked, _) returned false { checked.display() == stream.display() }
}

spec fn is_known_not_to_be_job(place: Path) -> Bool {
  any io.is_same_file(first, second) returned is_same {
    not is_same
      and first.display() == place.display()
      and any io.open(opened) returned _ { opened.display() == second.display() }
  }
}

// Whether this is a file that's replaced whole, and not a pipe, a device or an open descriptor.
fn is_saved_whole(out: Path) -> Bool {
  found = if Disk.save_target(out) is :other(_) { io.stat(out) } else { io.stat_no_follow(out) }
  found?.kind is none | some(:file)
}

// Standard error leads to the job, so even saying that would change it.
type NowhereToReport {}

// The shell can send either stream to the job, as in `restart job 4 >> job 2>&1`.
fn check_outputs(options: Options) {
  job = options.job.path()
  if io.is_same_file(standard_error, job) { fail NowhereToReport {} }
  if io.is_same_file(options.out?.path() else standard_output, job) {
    output: LogLine = if options.out is none { "standard output" } else { "--out" }
    fail cli.invalid("restart", "{output} is the job itself")
  }
}

fn run(options: Options) {
  file = io.open(options.job.path())
  if file.stat().kind != :file {
    fail cli.invalid("restart", "JOB has to be a regular file, since it's read twice")
  }

  check_outputs(options)
  job = WatchedJob(options.job.path(), file)
  request = options.request()
  if options.list {
    job.with_last_look(() => io.write_stdout(restart.list_choices(program.scan(job, request))))
  } else if options.out is some(out) and is_saved_whole(out.path()) {
    // A failure has to leave the earlier file, so the last look comes before the draft replaces it.
    // The sync can be slow, so that comes first.
    file_changes.save_by_writer(out.path(), (edit draft) => job.with_last_look(() => {
      program.write(job, request, bytes => draft.add(bytes))
      draft.sync()
    }))
  } else {
    // A pipe can hold up its opening and its last write for any length of time.
    job.with_last_look(() => {
      io.save_or_print(options.out?.path(), add => program.write(job, request, add))
    })
  }
}

// Gives the help, or says what's wrong. Either way, any of the words may name the job.
fn report_usage(usage: cli.Error) -> u8 {
  words: List<Path> = Env.args().map(word => "{word}")
  if may_lead_to(standard_error, words) { return 2 }
  if usage.reason == :help and may_lead_to(standard_output, words) {
    return cli.report(cli.invalid("restart", "standard output is the job itself"))
  }

  cli.report(usage)
}

fn main() -> u8 {
  options = cli.read<Options>("restart", prints_help: false) catch e { return report_usage(e) }
  run(options) catch e {
    // A run can fail before it has checked its outputs, as when the job can't be opened.
    if may_lead_to(standard_error, [options.job.path()]) { return 2 }
    return match e {
      BadJob(problem) => io.report(1, "restart: {problem}")
      Refusal(refusal) => io.report(1, "restart: {refusal}")
      cli.Error(usage) => cli.report(usage)
      io.Error(reason) => io.report(2, "restart: {reason}")
      NowhereToReport(_) => 2
    }
  }

  0
}
