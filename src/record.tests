const forecast = Forecast { start: 2s, end: 6s, duration: 2s, depth: 0.9 }

fn read(text: Str) -> Record { parse(text, Epoch.at("0") else panic("0 is a time")) }

fn frames_at(milliseconds: [Int]) -> Record {
  Record { frames: milliseconds.map(ms => Frame { time: Duration.from_ms(ms), brightness: 1.0 }) }
}

fn gap_in(record: Record, exposure: FrameTime? = none) -> Gap? {
  frame_time = record.frame_time(forecast) else panic("the test gives two rows")
  record.find_gap(forecast, frame_time, exposure else frame_time)
}

test "columns are found by name, and a blank brightness is a dropped frame" {
  record = read("frame, Brightness ,Time\r\n1, 98.5, 0.5\r\n2,,1\r\n3,-2,1.5\r\n")
  expect record.frames
    == [Frame { time: 500ms, brightness: 98.5 }, Frame { time: 1.5s, brightness: -2.0 }]
  expect record.dropped == [1s]
}

test "a mistake in a record is named, with its line" {
  (text, expected) = each(
    ("", "must name the columns"),
    ("0,1\n1,2\n", "must name the columns"),
    ("time,brightness\n0,1\n00:00:01,1\n", "line 3: the time must be a number of seconds"),
    ("time,brightness\n1,1\n0,1\n", "line 3: the time must be later"),
    ("time,brightness\n1,\n1,1\n", "line 3: the time must be later"),
    ("time,brightness\n0,nan\n", "line 2: the brightness"),
    ("time,brightness\n0,1e31\n", "line 2: the brightness"),
    ("time,brightness\n0,1\n1\n", "line 3"),
  )
  var message = ""
  _ = read(text) catch e { message = e.message }
  expect message.contains(expected)
}

test "a lost frame is a gap only if the predicted event was under way" {
  lost = each(1..=8)
  record = frames_at(List.filled_by(10, i => i * 1000).filter(ms => ms != lost * 1000))
  if 2 <= lost <= 6 {
    expect gap_in(record) == Gap { start: 1s * (lost - 1), end: 1s * (lost + 1) }
  } else {
    expect gap_in(record) is none
  }
}

test "a record that starts late or ends early has a gap" {
  expect gap_in(frames_at([3000, 4000, 5000, 6000])) == Gap { start: 2s, end: 3s }
  expect gap_in(frames_at([2000, 3000, 4000, 5000])) == Gap { start: 5s, end: 6s }
  expect gap_in(frames_at([0, 1000])) == Gap { start: 2s, end: 6s }
  expect gap_in(frames_at([8000, 9000])) == Gap { start: 2s, end: 6s }
}

test "jitter of up to half a frame isn't a gap" {
  expect gap_in(frames_at([1000, 2000, 3000, 4500, 5000, 6000, 7000])) is none
  expect gap_in(frames_at([1000, 2000, 3000, 4501, 5000, 6000, 7000])) is not none
}

test "frames that are more than one and a half exposures apart are a gap" {
  record = frames_at(List.filled_by(12, i => i * 600))
  expect gap_in(record, 400ms) is none
  expect gap_in(record, 399999us) == Gap { start: 1.8s, end: 2.4s }
}

test "a dropped frame is a gap, however close its neighbors are" {
  record = Record { ..frames_at([1000, 2000, 3000, 4000, 5000, 6000]), dropped: [3.5s] }
  expect gap_in(record) is not none
}

test "slower frames elsewhere don't hide a gap" {
  slow = List.filled_by(30, i => (i - 30) * 2000)
  record = frames_at(slow + [0, 2000, 2500, 3000, 4500, 5000, 5500, 6000])
  expect gap_in(record) == Gap { start: 3s, end: 4.5s }
}

expect frames_at([5]).frame_time(forecast) is none

test "a record is corrected before it's placed within 12 hours of the prediction" {
  predicted = Epoch.at("23:59:58") else panic("that's a time")
  (first, last, lag) = each(
    ("00:00:09", "00:00:23", -18s),
    ("11:59:51", "12:00:05", 12h),
    ("11:59:51", "12:00:05", -12h),
    ("23:59:51", "00:00:05", 24h),
  )
  record = parse("time,brightness\n{first},1\n{last},\n", predicted.on_slow_clock(lag))
  expect record == Record { frames: [Frame { time: -7s, brightness: 1.0 }], dropped: [7s] }
}
