// Keeps what the command writes out of the job. The shell can send either stream there, as in
// `restart job 4 >> job 2>&1`.
//
// io.is_same_file alone decides whether a stream leads to the job. The two checks below only differ
// in what they do when it can't tell.
import cli
import io
import ./job_file { look_up }

pub const standard_output: Path = "/dev/stdout"
pub const standard_error: Path = "/dev/stderr"

// Standard error leads to the job, so even saying that would change it.
pub type NowhereToReport {}

// This comes before a run writes, so a failure of the disk can still be reported.
pub fn check_outputs(job: Path, out: Path?) {
  if io.is_same_file(standard_error, job) { fail NowhereToReport {} }
  if io.is_same_file(out else standard_output, job) {
    output: LogLine = if out is none { "standard output" } else { "--out" }
    fail cli.invalid("restart", "{output} is the job itself")
  }
}

// Whether the stream leads to a regular file that has one of these names. This comes before a
// message, which couldn't report a failure of the disk, so the safe answer is then that it does.
pub fn may_lead_to(stream: Path, names: [Path]) -> Bool {
  {
    look_up(stream)?.kind is some(:file)
      and names.any(name => look_up(name) is not none and io.is_same_file(stream, name))
  } catch _ {
    true
  }
}
