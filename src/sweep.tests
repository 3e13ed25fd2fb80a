// A wrong clock can put a blink anywhere in the record.
import server/scenarios
import ./event { Forecast }
import ./helpers/cameras { Camera, flickering, train, under_sky, video, with_frames }
import ./helpers/judging { forecast, sight, video_forecast }
import ./helpers/nights { Station, at_zero, watched }
import ./main
import ./sighting { Sighting, judge }

// --- A far blink spoils a miss ---

test "a blink that's stamped in GPS time, 18 s late, isn't a miss" {
  (start, first_dark) = each((16.5, 16.52s), (6.5, 6.52s), (-19.5, -19.48s))
  record = video.film([(start, start + 3.0)])
  expect judge(record, video_forecast) == :doubt(:unpredicted(first_dark))
}

test "a record in GPS time doesn't rule out the outline that it lies across" with scenarios {
  scenarios.run(main.main, autostart: false, () => {
    record = Camera { start: -30.0, end: 30.0, frame_time: 0.04 }.film([(16.5, 19.5)])
    late = Station { name: "Cedar", north_km: 5.0, record }
    ran = at_zero.run([
      watched("Ash", -14.0),
      watched("Birch", 0.0),
      late,
      watched("Dogwood", 11.0),
    ])
    expect ran.stdout.contains("5.00  not used: a blink at 16.520, outside the predicted event\n")
    expect ran.exit_code == 0 and ran.stdout.contains("From 3 chords and 0 misses: an ellipse.")
  })
}

test "two dark frames spoil a miss, wherever in the record they are" {
  var record = Camera { start: -25.0, end: 21.0 }.film([])
  at = each(1..record.frames.size)
  record.frames[at - 1].brightness = 10.0
  record.frames[at].brightness = 10.0
  expect judge(record, forecast) is not :miss
}

test "a clear blink of any length is never a miss, whatever the clock's error" (
  seed: u32,
  place: u8,
) {
  camera = Camera { start: -40.0, end: 40.0, noise: each(0.0, 25.0) }
  start = -40.0 + 78.0 * F64(place) / 255.0
  expect sight(camera, [(start, start + each(2.0, 9.0, 30.0))], seed) is not :miss
}

test "many clear blinks aren't a miss, whatever the clock's error" {
  blinks = train(each(-34.95, 15.05, 28.05), each(4, 8), 0.2, 1.0)
  record = Camera { start: -40.0, end: 40.0, noise: each(0.0, 3.0) }.film(blinks)
  expect judge(record, forecast) is :doubt(:unpredicted(_))
}

test "a far blink is weighed against the light around it" {
  shallow = Forecast { ..forecast, depth: 0.3 }
  camera = Camera { end: 200.0, noise: 2.0, depth: 0.3 }
  rate = each(-0.003, 0.003)
  expect judge(under_sky(camera.film([]), time => (rate * time).exp()), shallow) is :miss

  record = under_sky(camera.film([(179.95, 182.0)]), time => (rate * time).exp())
  expect judge(record, shallow) == :doubt(:unpredicted(180s))
}

// --- Far noise and faults neither spoil a miss nor hide a blink ---

test "noise far from the event doesn't spoil a miss" {
  camera = Camera { ..video, end: 600.0, noise: each(5.0, 20.0, 35.0) }
  expect judge(camera.film([], each(0..5)), video_forecast) is :miss
}

test "far from the event, a camera's faults neither spoil a miss nor hide a blink" {
  has_blink = each(false, true)
  var record = video.film(if has_blink { [(27.98, 28.18)] } else { [] })
  for at in [1400, 1420, 1480, 1500] { record.frames[at].brightness = -9999.0 }
  expected: Sighting = if has_blink { :doubt(:unpredicted(28s)) } else { :miss }
  expect judge(record, video_forecast) == expected
}

test "a far blink's frames aren't taken for faults, if they're uneven or very noisy" {
  uneven =
    with_frames(Camera { ..video, noise: 1.0 }.film([]), 18s, each([10.0, 40.0], [0.0, 50.0]))
  expect judge(uneven, video_forecast) == :doubt(:unpredicted(18s))

  fast = Camera { start: -12.0, end: 22.0, frame_time: 0.002, noise: 150.0 }
  expect judge(fast.film([]), video_forecast) is :miss
  expect judge(fast.film([(18.0, 18.8)], each(0..4)), video_forecast) is :doubt(:unpredicted(_))
}

test "a far blink's darker frame isn't a fault, if the noise could explain the difference" {
  record = with_frames(flickering(video, 11.0), 18s, [90.0, 0.0, 50.0])
  expect judge(record, video_forecast) == :doubt(:unpredicted(18.04s))
}
