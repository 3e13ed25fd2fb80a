fn epoch(text: Str) -> Epoch { Epoch.at(text) else panic("the test gives a valid time") }

expect epoch("100").read("98.75") == -1.25s
expect epoch("1800000000").read("1800000000.000125") == 125us
expect epoch("03:14:20").read("03:14:21.000250") == 1s + 250us
expect epoch("100").write(-1.25s) == "98.750"
expect epoch("03:14:20").write(39.9996s) == "03:15:00.000"

test "a record may pass midnight" {
  expect epoch("23:59:59").read("00:00:01.5") == 2.5s
  expect epoch("00:00:01").read("23:59:59") == -2s
  expect epoch("23:59:59").write(2.5s) == "00:00:01.500"
  expect epoch("00:00:01").write(-2s) == "23:59:59.000"
}

test "the two notations can't be mixed" {
  expect epoch("03:14:20").read("11660") is none
  expect epoch("11660").read("03:14:20") is none
}

test "a malformed time is refused" {
  text = each("", "soon", "nan", "1e300", "03:14", "24:00:00", "03:14:20.", "03:14:20.1e3")
  expect Epoch.at(text) is none
}

test "a time that's written reads back" (ms: i16) {
  origin = epoch(each("0", "00:00:00", "23:59:50.5"))
  since = Duration.from_ms(ms)
  expect origin.read(origin.write(since)) == since
}

test "a slow clock's time reads as the corrected time would" (shown_s: i32, lag_ms: i32) {
  origin = epoch(each("100", "00:00:00", "12:00:00", "23:59:50.5"))
  (shown, lag) = (Duration.from_seconds(shown_s), Duration.from_ms(lag_ms % 86_400_001))
  expect origin.on_slow_clock(lag).read(origin.write(shown))
    == origin.read(origin.write(shown + lag))
}
