import ./numbers { one }

// Makes a block from words whose numbers are whole.
fn block_of(words: [(u8, Int)]) -> Block {
  var block = Block {}
  for (letter, whole) in words { block.add(letter, whole * one) }
  block
}

test "words fill a block in any order" {
  block = block_of([('X', -2), ('N', 10), ('G', 1), ('M', 3), ('G', 91), ('F', 600), ('G', 55)])
  expect block.text() == "G91 G55 G1 X-2 F600 M3"
  expect block.motion == :straight and block.fixture == 1 and block.x == -2 * one
}

test "each code is written as it's read" {
  for code in [0, 1, 2, 3, 4, 10, 20, 21, 52, 53, 54, 55, 56, 57, 58, 59, 90, 91, 92] {
    expect block_of([('G', code)]).text() == "G{code}"
  }

  for code in [0, 2, 3, 4, 5, 6, 8, 9] { expect block_of([('M', code)]).text() == "M{code}" }
  expect block_of([('M', 30)]) == block_of([('M', 2)])
}

test "a line can't set one thing twice" {
  expect block_of([('X', 1), ('X', 1)]) fails :repeated
  expect block_of([('G', 20), ('G', 21)]) fails :repeated
  expect block_of([('G', 52), ('G', 92)]) fails :repeated
  expect block_of([('M', 6), ('M', 6)]) fails :repeated
}

test "words that the language doesn't have are refused" {
  expect block_of([('A', 1)]) fails :unknown_letter
  expect block_of([('G', 81)]) fails :unknown_code
  expect block_of([('M', 98)]) fails :unknown_code
  expect block_of([('F', -1)]) fails :negative
  expect block_of([('T', each(0, 1000))]) fails :bad_bit

  var block = Block {}
  expect block.add('G', 92_100_000) fails :unknown_code
  expect block.add('T', 1_500_000) fails :bad_bit
}
