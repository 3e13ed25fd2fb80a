// What a record needs to confirm a miss.
import ./event { Forecast }
import ./helpers/cameras { Camera, flickering, under_sky, video, with_frames }
import ./helpers/judging { forecast, sight, video_forecast }
import ./sighting { Sighting, judge }

test "a good record with no blink is a miss 99 times in 100" {
  (reach, noise) = each((5.0, 3.0), (5.0, 10.0), (10.0, 20.0))
  camera = Camera { start: -reach, end: reach, noise }
  expect List.filled_by(200, seed => sight(camera, [], seed)).count(seen => seen is :miss) >= 198
}

// The video's event is 7 s long. The slower camera's 50 frames take 10 s.
test "the search goes as far as the event is long, or 50 frames if that's more" {
  (frame_time, reach) = each((0.04, 10.5), (0.2, 13.5))
  side = each(-1.0, 1.0)
  camera = Camera { ..video, frame_time, noise: 1.0, depth: 0.3 }
  (inside, outside) = (side * (reach - 0.2), side * (reach + 0.3))
  expect judge(camera.film([(inside - 0.15, inside + 0.15)]), video_forecast) is :doubt(:dip(_))
  expect judge(camera.film([(outside - 0.15, outside + 0.15)]), video_forecast) is :miss
}

// --- A camera that could have shown a brief blink ---

test "a blink of a fifth of the predicted duration is never a miss" (seed: u32, place: u8) {
  camera = Camera {
    start: -12.0,
    end: 12.0,
    frame_time: each(0.1, 0.4, 1.0),
    noise: each(5.0, 11.0, 28.0, 60.0),
  }

  start = -3.0 + 5.2 * F64(place) / 255.0
  expect sight(camera, [(start, start + 0.8)], seed) is not :miss
}

// A loss of 90 in 7 frames, against 158 steady ones, is eight standard errors at a noise of 29.1.
test "a miss allows only so much noise" {
  expect judge(flickering(Camera {}, 28.5), forecast) is :miss
  expect judge(flickering(Camera {}, 29.7), forecast) is :doubt(:too_noisy)
}

test "a miss needs ten frames in the predicted duration, and twenty outside the event" {
  expect sight(Camera { start: -20.0, frame_time: 0.4, noise: 1.0 }, []) is :miss
  expect sight(Camera { start: -20.0, frame_time: 0.401, noise: 1.0 }, []) is :doubt(:too_slow)
  expect sight(Camera { start: -4.0, end: 4.0 }, []) is :miss
  expect sight(Camera { start: -4.0, end: 3.9 }, []) is :doubt(:unmeasured)
}

test "a record with no star in it isn't a miss" {
  record = under_sky(Camera {}.film([]), _ => 0.0)
  expect judge(record, forecast) is :doubt(:unmeasured)
}

// --- No dip ---

test "one frame is a dip at five standard errors" {
  (brightness, is_miss) = each((52.0, true), (48.0, false))
  var record = flickering(Camera {}, 10.0)
  record.frames[80].brightness = brightness
  expected: Sighting = if is_miss { :miss } else { :doubt(:dip(0s)) }
  expect judge(record, forecast) == expected
}

// --- No rise, which may be all that shows of a long blink ---

test "a blink isn't a miss if the sky cleared just for the event" {
  camera = Camera { start: -10.0, end: 10.0, noise: 2.0, depth: 0.25 }
  record = under_sky(camera.film([(-1.0, 1.0)]), time => 1.0 + 0.35 * (-(time / 3.0).powi(4)).exp())
  expect judge(record, Forecast { ..forecast, depth: 0.25 }) is :doubt(:rise(_))
}

test "a rise of less than half of the predicted depth doesn't spoil a miss" {
  (depth, clarity, is_miss) =
    each((0.9, 1.44, true), (0.9, 1.46, false), (0.24, 1.115, true), (0.24, 1.125, false))
  steady = Camera { noise: 0.0 }.film([])
  record = under_sky(steady, time => if time.abs() < 1.0 { clarity } else { 1.0 })
  expect (judge(record, Forecast { ..forecast, depth }) is :miss) == is_miss
}

test "a cosmic ray in a slow record isn't a rise, and nor is one that the noise leaves in doubt" {
  slow = Camera { start: -20.0, frame_time: 0.4 }.film([])
  expect judge(with_frames(slow, 0s, [1e5]), forecast) is :miss
  expect judge(with_frames(flickering(Camera {}, 25.0), -3s, [150.0; 7]), forecast) is :miss
}

test "a blink that fills most of the record isn't a miss" {
  camera = Camera { start: each(-3.0, -4.1), end: each(3.0, 4.1), depth: each(0.3, 0.6) }
  expect sight(camera, [(-2.9, 2.9)]) is not :miss
}

test "a blink that outlasts the predicted event in a closely trimmed record isn't a miss" {
  camera = Camera { start: -14.5, end: 14.5, noise: 2.0, depth: 0.5 }
  long = Forecast { start: -11s, end: 11s, duration: 20s, depth: 0.5 }
  expect judge(camera.film([(-13.0, 13.0)]), long) is not :miss
}

test "a clear blink is never a miss, if the star shows for five frames anywhere in the search" {
  depth = each(0.3, 0.9)
  camera = Camera { frame_time: 0.04, noise: 0.5, depth }
  shows = -8.02 + 0.04 * F64(4 * each(0..=99))
  record = camera.film([(-9.0, shows), (shows + each(0.2, 1.0), 9.0)])
  expect judge(record, Forecast { ..forecast, depth }) is not :miss
}
