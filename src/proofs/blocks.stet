// Proves that a block's text reads back as the same block.
part of blocks

// The block with only the parts that are written first.
spec fn Block.first_parts(self, count: Int) -> Block {
  Block {
    units: if count > 0 { @units } else { none },
    coordinates: if count > 1 { @coordinates } else { none },
    fixture: if count > 2 { @fixture } else { none },
    action: if count > 3 { @action } else { none },
    motion: if count > 4 { @motion } else { none },
    p: if count > 5 { @p } else { none },
    x: if count > 6 { @x } else { none },
    y: if count > 7 { @y } else { none },
    z: if count > 8 { @z } else { none },
    i: if count > 9 { @i } else { none },
    j: if count > 10 { @j } else { none },
    feed: if count > 11 { @feed } else { none },
    rpm: if count > 12 { @rpm } else { none },
    next_bit: if count > 13 { @next_bit } else { none },
    changes_bit: count > 14 and @changes_bit,
    spindle: if count > 15 { @spindle } else { none },
    extractor_on: if count > 16 { @extractor_on } else { none },
    stop: if count > 17 { @stop } else { none },
  }
}

proof fn adds_next_part(block: Block, at: Int) {
  require 0 <= at < part_count
  claim if block.words()[at] is some(word) {
    with_word(block.first_parts(at), word.letter, word.number)
      == between_words(block.first_parts(at + 1))
  } else {
    block.first_parts(at) == block.first_parts(at + 1)
  }
}

spec fn says(text: [u8], block: Block) -> Bool {
  between_words(Block {}).after(text + [' ']) == between_words(block)
}

proof fn says_one_more(text: [u8], block: Block, word: Word, digits: [u8]) {
  require says(text, block) and spells(digits, word.number)

  spec spaced = if text.size == 0 { text } else { text + [' '] }
  claim between_words(Block {}).after(spaced + [word.letter] + digits + [' '])
    == with_word(block, word.letter, word.number)
  claim not digits.has('\n')

  has_no_line_end(digits, word.number)
  fresh = between_words(Block {})
  prove fresh.after(spaced) == between_words(block)
  reads_in_pieces(fresh, spaced, [word.letter] + digits + [' '])
  prove spaced + [word.letter] + digits + [' '] == spaced + ([word.letter] + digits + [' '])
  reads_word(block, word.letter, digits, word.number, [' '])
}
