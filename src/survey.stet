// Scans a job from its start through LINE, a chunk at a time.
import ./blocks { Block }
import ./entries { Line, Tracker }
import ./lines { block_at, next_start, start_of }
import ./mistakes { Mistake }
import ./request { Request }
import ./scanner { Scanner, between_words, line_end, reads_in_pieces, reads_last_byte }

part proofs/survey

pub type BadJob = mistake(line: Size, Mistake) | ends_early(last_line: Size)

BadJob is Shown {
  fn text(self) -> LogLine {
    match self {
      :mistake(line, mistake) => "line {line}: {mistake.message}"
      :ends_early(0) => "the job is empty"
      :ends_early(last_line) => "the job ends at line {last_line}"
    }
  }
}

// What a survey has to find: it runs each line that the machine had reached, once and in order, and
// stops at the first problem.
pub spec fn plain_survey(job: [u8], request: Request) -> Tracker fails BadJob {
  require job.size <= Size.max_items()

  first_lines(job, request.reached, request)
}

pub spec fn first_lines(job: [u8], count: Int, request: Request) -> Tracker fails BadJob {
  require job.size <= Size.max_items() and 0 <= count <= request.reached
  decreases count

  if count == 0 { return Tracker(request) }
  var tracker = first_lines(job, count - 1, request)
  offset = start_of(job, count)
  if offset == job.size { fail :ends_early(count - 1) }
  block = block_at(job, offset) catch mistake { fail :mistake(count, mistake) }
  tracker.run(block, Line { number: count, offset }) catch mistake { fail :mistake(count, mistake) }
  if block.stop is some(:end) and count < request.reached { fail :ends_early(count) }
  tracker
}

pub type Survey {
  tracker: Tracker,
  scanner: Scanner = Scanner(),
  line: Line = Line { number: 1, offset: 0 },  // This is the one that's being read.
  pub readonly bytes_read: Size = 0,
}

pub spec fn Survey.expected(self, job: [u8]) -> Tracker fails BadJob {
  require job.size <= Size.max_items()

  plain_survey(job, @request())
}

pub spec fn Survey.request(self) -> Request { @tracker.request }

// The survey has been given the job's first bytes, in chunks of any sizes.
pub spec fn Survey.has_read(self, job: [u8]) -> Bool {
  require job.size <= Size.max_items()

  @bytes_read <= job.size and @is_at(job, @bytes_read)
}

pub fn Survey.new(request: Request) -> Survey {
  claim every job: List<u8> { result.has_read(job) }

  Survey { tracker: Tracker(request) }
}

// Once this is true, the survey needs no more of the job.
pub fn Survey.is_done(self) -> Bool { @line.number > @tracker.request.reached }

pub fn Survey.read(edit self, chunk: [u8]) fails BadJob {
  // A job of any size is scanned in the survey's own few kilobytes.
  claim never allocates

  claim @request() == (old self).request()
  claim if succeeds { @bytes_read == old @bytes_read + chunk.size }

  // Given the job's next bytes, it keeps up with the plain survey, or fails as that does.
  claim every job: List<u8> {
    if (old self).has_read(job) and appears_at(job, chunk, old @bytes_read) {
      (if succeeds { @has_read(job) })
        and (if fails problem { (old self).expected(job) fails problem })
    }
  }

  var at: Size = 0
  while not @is_done() {
    invariant every job: List<u8> {
      if (old self).has_read(job) and appears_at(job, chunk, @bytes_read) {
        @is_at(job, @bytes_read + at)
      }
    }

    prove every job: List<u8> {
      if appears_at(job, chunk, @bytes_read) and @is_at(job, @bytes_read + at) {
        @reads_on(job, chunk, at)
      }
    } by {
      reads_on(self, job, chunk, at)
    }

    next = @scanner.read_line(chunk, at) catch mistake { fail :mistake(@line.number, mistake) }
    at = next else break
    @run_line(next_offset: advance(@bytes_read, at))
  }

  @bytes_read = advance(@bytes_read, chunk.size)
}

// Call this when the survey is done or the job has no more bytes.
pub fn Survey.finish(edit self) -> Tracker fails BadJob {
  claim every job: List<u8> {
    if (old self).has_read(job) and ((old self).is_done() or old @bytes_read == job.size) {
      (if succeeds { (old self).expected(job) == result })
        and (if fails problem { (old self).expected(job) fails problem })
    }
  }

  prove every job: List<u8> {
    if @has_run_lines(job) and not @is_done() { @stops_with_line(job, @line.number) }
  } by {
    stops(self, job, @line.number)
  }

  prove every job: List<u8> {
    if @line.number < @request().reached { @stops_with_line(job, @line.number + 1) }
  }

  if not @is_done() and @bytes_read > @line.offset {
    @scanner.end_line() catch mistake { fail :mistake(@line.number, mistake) }
    @run_line(next_offset: @bytes_read)
  }

  if not @is_done() { fail :ends_early(@line.number - 1) }
  @tracker
}

fn Survey.run_line(edit self, next_offset: Size) fails BadJob {
  claim @request() == (old self).request()
  claim every job: List<u8> {
    if (old self).has_whole_line(job, next_offset) {
      (if succeeds { @is_at(job, next_offset) })
        and (if fails problem { (old self).expected(job) fails problem })
    }
  }

  prove every job: List<u8> {
    if not @is_done() { @stops_with_line(job, @line.number) }
  } by {
    stops(self, job, @line.number)
  }

  @tracker.run(@scanner.block, @line) catch mistake { fail :mistake(@line.number, mistake) }

  // The machine never ran what comes after M2, so it can't have reached a line there.
  if @scanner.block.stop is some(:end) and @line.number < @tracker.request.reached {
    fail :ends_early(@line.number)
  }

  @scanner.begin_line()
  @line = Line { number: advance(@line.number, 1), offset: next_offset }
}

fn advance(count: Size, more: Size) -> Size {
  Size.of(count + more) else panic("no job has 2^56 bytes")
}
