// Makes the new program from the job's file. It scans the job as far as LINE, and then writes an
// opening and copies the rest of the job.
import io
import system
import ./entries { Tracker }
import ./job_file { WatchedJob }
import ./request { Request }
import ./restart { Refusal }
import ./rules
import ./survey { BadJob, Survey, plain_survey }

part proofs/program

pub fn scan(job: WatchedJob, request: Request) -> Tracker {
  // If the file doesn't change meanwhile, this finds what a plain pass over its lines does.
  claim never uses files except [files.read]
  claim every contents: List<u8> {
    if io.holds(job.file.name, contents) {
      (if succeeds { plain_survey(contents, request) == result })
        and (if fails BadJob(problem) { plain_survey(contents, request) fails problem })
    }
  }

  claim if succeeds { result.request == request }

  var so_far = Survey(request)
  var buffer = List.filled(1 << 16, u8(0)), at = 0
  while not so_far.is_done() {
    invariant buffer.size > 0 and at == so_far.bytes_read
    invariant so_far.request() == request
    invariant every contents: List<u8> {
      if io.holds(job.file.name, contents) { so_far.has_read(contents) }
    }

    size = job.file.read_at(at, edit buffer)
    if size == 0 { break }
    so_far.read(buffer[..size])
    at += size
  }

  tracker = so_far.finish()

  // Nothing is written from a scan that may have seen two versions of the job.
  job.fail_if_changed()
  tracker
}

// A restart is its opening, followed by the job's bytes from this offset on.
data Program { opening: Text, rest_offset: Size }

fn prepare(job: WatchedJob, request: Request) -> Program {
  proved require request.has_needed_feed()

  // If the file doesn't change meanwhile, the program keeps the rules for what it holds.
  claim never uses files except [files.read]
  claim every contents: List<u8> {
    if succeeds and io.holds(job.file.name, contents) {
      rules.is_met_by(request, contents, result.opening, result.rest_offset)
    }
  }

  // Without --past-pause, nothing is repeated from before a pause that the machine had reached,
  // wherever the bit broke.
  claim every contents: List<u8> {
    if succeeds and io.holds(job.file.name, contents) and not request.may_pass_pause {
      rules.is_after_pauses(contents, result.rest_offset, request.reached)
    }
  }

  // It only refuses a job that has a problem, or a restart that isn't possible.
  claim every contents: List<u8> {
    if io.holds(job.file.name, contents) {
      (if fails Refusal(refusal) { rules.is_right_refusal(request, contents, refusal) })
        and (if fails BadJob(problem) { plain_survey(contents, request) fails problem })
    }
  }

  tracker = scan(job, request)
  proof plan_keeps_rules(tracker)
  planned = restart.plan(tracker)
  Program { opening: planned.opening(), rest_offset: planned.line.offset }
}

// The job is read twice, since the entry point can be any distance back.
pub fn write(job: WatchedJob, request: Request, add: fn([u8]) fails io.Error) {
  proved require request.has_needed_feed()

  // The copy reads the job from the program's offset, with no limit, and no failed read is ignored.
  claim before io.File.read_with(file, at, max_bytes, _) {
    file.name == job.file.name
      and max_bytes == system.no_limit
      and any prepare(_, _) returned program { at == program.rest_offset }
  }

  claim if succeeds { io.File.read_with returned _ }

  program = prepare(job, request)
  add(program.opening)
  job.file.read_with(at: program.rest_offset, chunk => add(chunk))

  // A preamble from one version of the job mustn't be joined to the rest of another. Failing here
  // tells the output so, before it's finished as if it were whole.
  job.fail_if_changed()
}
