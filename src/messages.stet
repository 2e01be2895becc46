// Gives the help or says what went wrong, but never into the job. Each function returns the exit
// code.
import cli
import io
import ./restart { Refusal }
import ./streams { NowhereToReport, may_lead_to, standard_error, standard_output }
import ./survey { BadJob }

// The command line is wrong or asks for help. Either way, any of its words may name the job.
pub fn report_usage(usage: cli.Error) -> u8 {
  words: List<Path> = Env.args().map(word => "{word}")
  if may_lead_to(standard_error, words) { return 2 }
  if usage.reason == :help and may_lead_to(standard_output, words) {
    return cli.report(cli.invalid("restart", "standard output is the job itself"))
  }

  cli.report(usage)
}

// Calls `run`, and says why if it fails.
pub fn report_outcome(
  job: Path,
  run: fn() fails BadJob | Refusal | cli.Error | io.Error | NowhereToReport,
) -> u8 {
  run() catch e {
    // A run can fail before it has checked its outputs, as when the job can't be opened.
    if may_lead_to(standard_error, [job]) { return 2 }
    return match e {
      BadJob(problem) => io.report(1, "restart: {problem}")
      Refusal(refusal) => io.report(1, "restart: {refusal}")
      cli.Error(usage) => cli.report(usage)
      io.Error(reason) => io.report(2, "restart: {reason}")
      NowhereToReport(_) => 2
    }
  }

  0
}
