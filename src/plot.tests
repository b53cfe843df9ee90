import ./helpers { at, coast, two_radars }

test "a line gives a radar, a time, a range and a bearing" {
  expect parse(two_radars, "coast 13.5 42000.4 271.25\r")
    == Plot { radar: coast, time: at(13.5s), range: 42_000, bearing: 271_250, period: 6s, turn: 2 }
}

test "turns are counted from the radar's offset" {
  expect parse(two_radars, "coast 0.999 1 0")?.turn == -1
  expect parse(two_radars, "coast 1 1 0")?.turn == 0
  expect parse(two_radars, "coast 6.999 1 0")?.turn == 0
  expect parse(two_radars, "coast 7 1 0")?.turn == 1
}

expect parse(two_radars, "hill 1 500 360") == parse(two_radars, "hill 1.000 500.0 0")

test "a line that isn't a plot is refused" {
  expect parse(two_radars, each("", "hill 1 500", "hill 1 500 90 7", "lake 1 500 90")) is none
}

test "a number that's out of bounds is refused" {
  bad = each("nan", "inf", "-inf", "1e300", "x")
  expect parse(two_radars, "hill {bad} 500 90") is none
  expect parse(two_radars, "hill 1 {each(bad, "-1", "1000001")} 90") is none
  expect parse(two_radars, "hill 1 500 {each(bad, "-0.1", "360.1")}") is none
}

test "any bytes and numbers are read without a panic" (bytes: [u8], numbers: (F64, F64, F64)) {
  _ = parse(two_radars, bytes)
  _ = parse(two_radars, "hill {numbers.0} {numbers.1} {numbers.2}")
}
