// Keeps what the command writes out of the job. The shell can send either stream there, as in
// `restart job 4 >> job 2>&1`.
import cli
import io
import ./job_file { is_same, look_up }

pub const standard_output: Path = "/dev/stdout"
pub const standard_error: Path = "/dev/stderr"

// Standard error leads to the job, so even saying that would change it.
pub type NowhereToReport {}

pub fn check_outputs(job: Path, out: Path?) {
  if io.is_same_file(standard_error, job) { fail NowhereToReport {} }
  if io.is_same_file(out else standard_output, job) {
    output: LogLine = if out is none { "standard output" } else { "--out" }
    fail cli.invalid("restart", "{output} is the job itself")
  }
}

// Whether the stream leads to a regular file that has one of these names. If the disk fails
// to say, the safe answer is that it does.
pub fn may_lead_to(stream: Path, names: [Path]) -> Bool {
  {
    file = look_up(stream) else return false
    file.kind == :file and names.any(name => look_up(name) is some(found) and is_same(found, file))
  } catch _ {
    true
  }
}
