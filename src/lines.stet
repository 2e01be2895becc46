// A whole job as numbered lines, with no chunks. This is only for claims.
import ./blocks { Block }
import ./mistakes { Mistake }
import ./scanner { between_words, line_end, reads_comment, reads_in_pieces }

part proofs/lines

// The offset of the line's first byte, or the job's size if it has no such line.
pub spec fn start_of(job: [u8], number: Int) -> Int {
  decreases number
  claim 0 <= result <= job.size

  if number <= 1 { 0 } else { next_start(job, start_of(job, number - 1)) }
}

pub spec fn next_start(job: [u8], start: Int) -> Int {
  require 0 <= start <= job.size

  min(line_end(job, start) + 1, job.size)
}

// What the byte loop makes of the line that starts there. The last line needn't have its LF.
pub spec fn block_at(job: [u8], start: Int) -> Block fails Mistake {
  require 0 <= start <= job.size

  match between_words(Block {}).after(job[start..line_end(job, start)]).after_byte('\n') {
    :going(scanner) => scanner.block
    :refused(mistake) => fail mistake
  }
}

// The block of each line. It's none if a line has a mistake, or the last one has no LF.
pub spec fn blocks_in(text: [u8]) -> [Block]? {
  decreases text.size

  if text.size == 0 { return [] }
  end = line_end(text, 0)
  if end == text.size { return none }
  block = block_at(text, 0) catch _ { return none }
  [block] + try blocks_in(text[end + 1..])
}
