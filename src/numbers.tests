test "inches convert exactly, or not at all" {
  expect to_length(one, :inches) == 25_400_000
  expect to_length(-10, :inches) == -254
  expect to_length(15_625, :inches) == 396_875  // This is 1/64 of an inch.
  expect to_length(1, :inches) is none
  expect to_length(40_000_000 * one, :inches) is none
}

test "a whole number has no fraction" {
  expect to_whole(3 * one) == 3
  expect to_whole(-3 * one) == -3
  expect to_whole(3 * one + 1) is none
}

test "a number is written with every digit that matters" {
  expect format(0) == "0"
  expect format(100 * one) == "100"
  expect format(10_500_000) == "10.5"
  expect format(-1) == "-0.000001"
  expect format(-250_000) == "-0.25"
  expect format(limit - 1) == "999999999.999999"
}
