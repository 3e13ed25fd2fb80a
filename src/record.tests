fn read(text: Str) -> Record { parse(text, Epoch.at("0") else panic("0 is a time")) }

test "columns are found by name, and a blank brightness is a dropped frame" {
  record = read("frame, Brightness ,Time\r\n1, 98.5, 0.5\r\n2,,1\r\n3,-2,1.5\r\n")
  expect record.frames
    == [Frame { time: 500ms, brightness: 98.5 }, Frame { time: 1.5s, brightness: -2.0 }]
  expect record.dropped == [1s]
}

test "a mistake in a record is named, with its line" {
  (text, expected) = each(
    ("", "must name the columns"),
    ("0,1\n1,2\n", "must name the columns"),
    ("time,brightness\n0,1\n00:00:01,1\n", "line 3: the time must be a number of seconds"),
    ("time,brightness\n1,1\n0,1\n", "line 3: the time must be later"),
    ("time,brightness\n1,\n1,1\n", "line 3: the time must be later"),
    ("time,brightness\n0,nan\n", "line 2: the brightness"),
    ("time,brightness\n0,1e31\n", "line 2: the brightness"),
    ("time,brightness\n0,1\n1\n", "line 3"),
  )
  var message = ""
  _ = read(text) catch e { message = e.message }
  expect message.contains(expected)
}

test "a record is corrected before it's placed within 12 hours of the prediction" {
  predicted = Epoch.at("23:59:58") else panic("that's a time")
  (first, last, lag) = each(
    ("00:00:09", "00:00:23", -18s),
    ("11:59:51", "12:00:05", 12h),
    ("11:59:51", "12:00:05", -12h),
    ("23:59:51", "00:00:05", 24h),
  )
  record = parse("time,brightness\n{first},1\n{last},\n", predicted.on_slow_clock(lag))
  expect record == Record { frames: [Frame { time: -7s, brightness: 1.0 }], dropped: [7s] }
}
