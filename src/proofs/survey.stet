// Proves that a survey doesn't depend on how the job is cut into chunks.
part of survey

// The survey has run the lines before its current one, and has read that one up to `position`.
spec fn Survey.is_at(self, job: [u8], position: Int) -> Bool {
  require job.size <= Size.max_items()

  @has_run_lines(job)
    and (@is_done()
      or (@line.offset <= position <= line_end(job, @line.offset)
        and @scanner.reading() == between_words(Block {}).after(job[@line.offset..position])))
}

spec fn Survey.has_run_lines(self, job: [u8]) -> Bool {
  require job.size <= Size.max_items()

  @line.number <= @request().reached + 1
    and @line.offset == start_of(job, @line.number)
    and first_lines(job, @line.number - 1, @request()) returns tracker
    and tracker == @tracker
}

// The survey has read all of its current line, and is about to run it.
spec fn Survey.has_whole_line(self, job: [u8], next_offset: Int) -> Bool {
  require job.size <= Size.max_items()

  @has_run_lines(job)
    and not @is_done()
    and @line.offset < job.size
    and next_offset == next_start(job, @line.offset)
    and block_at(job, @line.offset) returns block
    and @scanner.reading() == between_words(block)
}

// A problem in this line is the whole survey's.
spec fn Survey.stops_with_line(self, job: [u8], number: Int) -> Bool {
  require job.size <= Size.max_items() and 0 <= number <= @request().reached

  if first_lines(job, number, @request()) fails problem { @expected(job) fails problem }
}

proof fn stops(survey: Survey, job: [u8], number: Int) {
  require job.size <= Size.max_items() and 0 <= number <= survey.request().reached
  decreases survey.request().reached - number
  claim survey.stops_with_line(job, number)

  if number < survey.request().reached { stops(survey, job, number + 1) }
}

// What it means for the job that the scanner reads on from `at` in this chunk.
spec fn Survey.reads_on(self, job: [u8], chunk: [u8], at: Int) -> Bool {
  require job.size <= Size.max_items() and 0 <= at <= chunk.size and @line.offset <= job.size

  end = line_end(chunk, at)
  position = @bytes_read + end
  plain = @scanner.reading().after(chunk[at..min(end + 1, chunk.size)])
  if plain is :refused(mistake) {
    problem = BadJob.mistake(@line.number, mistake)
    return @expected(job) fails problem
  }

  if end < chunk.size {
    position == line_end(job, @line.offset)
      and block_at(job, @line.offset) returns block
      and plain == between_words(block)
  } else {
    @line.offset <= position <= line_end(job, @line.offset)
      and plain == between_words(Block {}).after(job[@line.offset..position])
  }
}

proof fn reads_on(survey: Survey, job: [u8], chunk: [u8], at: Int) {
  require job.size <= Size.max_items() and 0 <= at <= chunk.size and not survey.is_done()

  spec base = survey.bytes_read

  require appears_at(job, chunk, base) and survey.is_at(job, base + at)

  claim survey.reads_on(job, chunk, at)

  end = line_end(chunk, at)
  plain = survey.scanner.reading().after(chunk[at..min(end + 1, chunk.size)])
  start = survey.line.offset
  fresh = between_words(Block {})
  job_end = line_end(job, start)
  prove base + end <= job_end
  prove job[start..base + end] == job[start..base + at] + chunk[at..end]
  reads_in_pieces(fresh, job[start..base + at], chunk[at..end])
  if end < chunk.size {
    prove job[base + end] == '\n'
    prove job_end == base + end
    reads_last_byte(survey.scanner.reading(), chunk[at..end + 1])
    prove plain == fresh.after(job[start..job_end]).after_byte('\n')
  } else {
    reads_in_pieces(fresh, job[start..base + end], job[base + end..job_end])
  }

  prove if plain is :refused(mistake) { start < job.size and block_at(job, start) fails mistake }
  stops(survey, job, survey.line.number)
}
