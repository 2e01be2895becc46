// Scans one line, in chunks of the given size.
fn scan(line: [u8], chunk_size: Int = 4096) -> Block {
  var scanner = Scanner()
  for chunk in concat([line, "\n"]).chunks(chunk_size) {
    if scanner.read_line(chunk, 0) is not none { break }
  }

  scanner.block
}

test "words are read however the line is cut into chunks" {
  line = "n5 g01X-.5 (plunge; X9)\tY+012.250 z3. F1200 ; (slowly\r"
  expect scan(line, each(1..=60)).text() == "G1 X-0.5 Y12.25 Z3 F1200"
}

test "numbers are exact up to their limits" {
  expect scan("X999999999.999999").x == 999_999_999_999_999
  expect scan("X-0.000001").x == -1
  expect scan("X00000000000000000001.50000000000000000000").x == 1_500_000
  expect scan(each("X1000000000", "X0.0000001")) fails :too_many_digits
}

test "a line that's badly spelled is refused" {
  expect scan(each("X", "X 1", "X-", "X.", "XY1", "X--1")) fails :no_number
  expect scan(each("1", "X1 0", "X1.2.3", "X1-2", "X1,5", ")", "/X1", "é")) fails :stray_byte
  expect scan("X1 (oops") fails :open_comment
}

test "a comment can hold any bytes" { expect scan([u8('('), 0, 255, ')', ';', 0, 200]) == Block {} }

test "each line starts afresh" {
  var scanner = Scanner()
  job = "X1 ; one\nY2\nZ3"
  expect scanner.read_line(job, 0) == 9 and scanner.block.text() == "X1"
  scanner.begin_line()
  expect scanner.read_line(job, 9) == 12 and scanner.block.text() == "Y2"
  scanner.begin_line()
  expect scanner.read_line(job, 12) is none
  scanner.end_line()
  expect scanner.block.text() == "Z3"
}

test "any block reads back as it was written" (block: Block) { expect scan(block.text()) == block }

type Outcome = read(Block) | refused(Mistake)

// The padding lets every word take the quick path, while chunks of one byte never do.
fn expect_both_paths_agree(line: [u8]) {
  padded = concat([line, ";", " ".repeat(20)])
  quick = Outcome.read(scan(padded)) catch mistake { Outcome.refused(mistake) }
  plain = Outcome.read(scan(padded, chunk_size: 1)) catch mistake { Outcome.refused(mistake) }
  expect quick == plain
}

test "whole words and single bytes agree on numbers of every shape" {
  digits = each("98765432109", "00000000000", "99999999999", "10203040506")
  for sign in ["", "-", "+"] {
    for whole_size in 0..=10 {
      expect_both_paths_agree("X{sign}{digits[..whole_size]}Y1")
      for places in 0..=9 {
        expect_both_paths_agree("X{sign}{digits[..whole_size]}.{digits[1..1 + places]} Y1")
      }
    }
  }
}

test "whole words and single bytes agree whatever byte is changed" {
  for at in 0..14 {
    for byte in 0..=255 {
      var line = copy "G1 X-12.345Y6 ".bytes
      line[at] = u8(byte)
      expect_both_paths_agree(line)
    }
  }
}

test "whole words and single bytes agree on any block" (block: Block) {
  expect_both_paths_agree(block.text())
}
