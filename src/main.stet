// restart JOB LINE
//
// Joins the command's parts, and states what the whole of it may read and write.
import cli
import file_changes { Writer }
import file_details
import io
import ./job_file { WatchedJob }
import ./messages
import ./options { Options }
import ./output
import ./streams { may_lead_to, standard_error, standard_output }

must only panic explicitly

// The limits let any file be read, because of wrong command lines, but only the job is opened.
claim before io.open(path) {
  any cli.read<Options>(_, _, _, _, _) returned options {
    path.display() == options.job.path().display()
  }
}

claim never uses files except [
  io.open,
  io.File.stat,
  io.File.read_at,
  io.File.read_with,
  io.stat,
  io.stat_no_follow,
  io.is_same_file,
  file_details.metadata,
  file_details.metadata_of,
  Disk.save_target,
  io.save_or_print,
  file_changes.save_by_writer,
  Writer.add,
  Writer.sync,
]

// A restart or a list only goes to a place that's known not to be the job.
claim never uses Stdout except [io.save_or_print, io.write_stdout, cli.read, cli.report]
claim before io.save_or_print(out, _) { is_known_not_to_be_job(out else standard_output) }
claim before file_changes.save_by_writer(out, _, _) { is_known_not_to_be_job(out) }
claim before io.write_stdout(_) { is_known_not_to_be_job(standard_output) }

// The help and the messages only go to a stream that has been looked at first.
claim never uses Log except [io.report, cli.report]
claim before cli.read(_, _, _, _, prints_help) { not prints_help }
claim before io.report(_, _) { has_passed(standard_error) }

claim before cli.report(e) {
  has_passed(if e.reason == :help { standard_output } else { standard_error })
}

spec fn has_passed(stream: Path) -> Bool {
  any may_lead_to(checked, _) returned false { checked.display() == stream.display() }
}

spec fn is_known_not_to_be_job(place: Path) -> Bool {
  any io.is_same_file(first, second) returned is_same {
    not is_same
      and first.display() == place.display()
      and any io.open(opened) returned _ { opened.display() == second.display() }
  }
}

fn run(options: Options) {
  name = options.job.path()
  out = options.out?.path()
  file = io.open(name)
  if file.stat().kind != :file {
    fail cli.invalid("restart", "JOB has to be a regular file, since it's read twice")
  }

  streams.check_outputs(name, out)
  job = WatchedJob(name, file)
  if options.list {
    output.print_list(job, options.request())
  } else {
    output.write_program(job, options.request(), out)
  }
}

fn main() -> u8 {
  options = cli.read<Options>("restart", prints_help: false) catch e {
    return messages.report_usage(e)
  }

  messages.report_outcome(options.job.path(), () => run(options))
}
