// Proves what the scanner finds in a text that's put together from lines.
part of lines

pub proof fn joins_lines(first: [u8], second: [u8]) {
  decreases first.size
  claim if blocks_in(first) is some(earlier) and blocks_in(second) is some(later) {
    blocks_in(first + second) == earlier + later
  }

  end = line_end(first, 0)
  if end < first.size { joins_lines(first[end + 1..], second) }
}

// A comment after a block's words leaves the block as it is.
pub proof fn is_one_line(words: [u8], block: Block, comment: [u8]) {
  require between_words(Block {}).after(words) == between_words(block) and not words.has('\n')
  require is_comment(comment)

  spec line = words + ['('] + comment + [')', '\n']
  claim blocks_in(line) == [block]

  reads_in_pieces(between_words(Block {}), words, ['('] + comment + [')'])
  reads_comment(block, comment)
}

pub spec fn is_comment(text: [u8]) -> Bool {
  every byte in text { byte != ')' and byte != '\n' }
}

// More spaces after the first one make no difference.
pub proof fn skips_spaces(words: [u8], block: Block, count: Int) {
  require between_words(Block {}).after(words + [' ']) == between_words(block) and count >= 1
  claim between_words(Block {}).after(words + repeated_byte(' ', count)) == between_words(block)

  if count > 1 {
    skips_spaces(words, block, count - 1)
    reads_in_pieces(between_words(Block {}), words + repeated_byte(' ', count - 1), [' '])
  }
}
