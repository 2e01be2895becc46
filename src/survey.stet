// Scans a job from its start through the requested line, a chunk at a time.
import ./entries { Line, LineNumber, Tracker }
import ./mistakes { Mistake }
import ./numbers { Length }
import ./scanner { Scanner }

pub type BadJob = mistake(line: Size, Mistake) | ends_early(last_line: Size)

BadJob is Shown {
  fn text(self) -> LogLine {
    match self {
      :mistake(line, mistake) => "line {line}: {mistake.message}"
      :ends_early(0) => "the job is empty"
      :ends_early(last_line) => "the job ends at line {last_line}"
    }
  }
}

pub type Survey {
  requested: LineNumber,
  tracker: Tracker,
  scanner: Scanner = Scanner(),
  line: Line = Line { number: 1, offset: 0 },  // This is the one that's being read.
  bytes_read: Size = 0,
}

pub fn Survey.new(requested: LineNumber, surface: Length) -> Survey {
  Survey { requested, tracker: Tracker(surface) }
}

// Once this is true, the survey needs no more of the job.
pub fn Survey.is_done(self) -> Bool { @line.number > @requested }

pub fn Survey.read(edit self, chunk: [u8]) fails BadJob {
  // A job of any size is scanned in the survey's own few kilobytes.
  claim never allocates

  var at: Size = 0
  while not @is_done() {
    next = @scanner.read_line(chunk, at) catch mistake { fail :mistake(@line.number, mistake) }
    at = next else break
    @run_line(next_offset: advance(@bytes_read, at))
  }

  @bytes_read = advance(@bytes_read, chunk.size)
}

// Call this when the survey is done or the job has no more bytes.
pub fn Survey.finish(edit self) -> Tracker fails BadJob {
  if not @is_done() and @bytes_read > @line.offset {
    @scanner.end_line() catch mistake { fail :mistake(@line.number, mistake) }
    @run_line(next_offset: @bytes_read)
  }

  if not @is_done() { fail :ends_early(@line.number - 1) }
  @tracker
}

fn Survey.run_line(edit self, next_offset: Size) fails BadJob {
  @tracker.run(@scanner.block, @line) catch mistake { fail :mistake(@line.number, mistake) }

  // The machine never ran what comes after M2, so the bit can't have broken there.
  if @scanner.block.stop is some(:end) and @line.number < @requested {
    fail :ends_early(@line.number)
  }

  @scanner.begin_line()
  @line = Line { number: advance(@line.number, 1), offset: next_offset }
}

fn advance(count: Size, more: Size) -> Size {
  Size.of(count + more) else panic("no job has 2^56 bytes")
}
