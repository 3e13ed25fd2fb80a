import math { tau }
import random
import ./edge { Edge }
import ./freeze { Freeze }
import ./helpers { Camera, losing, seconds, without }

const forecast = Forecast { start: -3s, end: 3s, duration: 4s, depth: 0.9 }

fn sight(camera: Camera, blinks: [(F64, F64)], seed: Int = 1) -> Sighting {
  judge(camera.film(blinks, seed), forecast)
}

fn blink_in(record: Record) -> Blink {
  :blink(blink) = judge(record, forecast) else panic("no blink was found")
  blink
}

// Returns the error in units of the edge's own uncertainty.
fn Edge.sigmas_from(self, truth: F64) -> F64 { (@time.float_seconds() - truth).abs() / @sigma }

test "a blink is found, even with no noise or in a closely trimmed record" {
  camera = each(Camera {}, Camera { noise: 0.0 }, Camera { start: -2.5, end: 2.5 })
  blink = blink_in(camera.film([(-1.25, 1.55)]))
  expect (blink.disappearance.time + 1.25s).abs() < 10ms
  expect (blink.reappearance.time - 1.55s).abs() < 10ms
}

test "a clean blink is timed to a hundredth of a frame, whatever its true depth" {
  start = -1.0 + F64(each(0..10)) * 0.0113
  camera = Camera { noise: 0.0, depth: each(0.7, 1.0) }
  blink = blink_in(camera.film([(start, start + 1.234)]))
  expect blink.disappearance.time.float_seconds().is_near(start, 0.001)
  expect blink.reappearance.time.float_seconds().is_near(start + 1.234, 0.001)
}

test "a blink of two frames is timed by the predicted depth" {
  blink = blink_in(Camera { noise: 0.0 }.film([(-0.03, 0.14)]))
  expect (blink.disappearance.time + 30ms).abs() <= 1ms
  expect (blink.reappearance.time - 140ms).abs() <= 1ms
}

test "an edge in a gap could be anywhere in it" {
  blink = blink_in(without(Camera {}.film([(-1.0, 1.0)]), -1.55, -0.35))
  expect (blink.disappearance.time + 0.95s).abs() < 10ms
  expect blink.disappearance.sigma.is_near(1.2 * 0.68 / 2.0, 0.01)
  expect blink.reappearance.sigma < 0.01
}

test "a cosmic ray before the blink doesn't disturb its timing" {
  var record = Camera {}.film([(-1.0, 1.0)])
  record.frames[50].brightness = 1e30
  expect blink_in(record).disappearance.sigmas_from(-1.0) < 3.0
}

test "the true times are within one uncertainty about two times in three" {
  camera = Camera { noise: each(3.0, 15.0, 40.0) }
  var errors = List<F64>()
  for seed in 0..200 {
    start = -1.5 + F64(seed) * 0.0037
    blink = blink_in(camera.film([(start, start + 2.345)], seed))
    errors.push(blink.disappearance.sigmas_from(start))
    errors.push(blink.reappearance.sigmas_from(start + 2.345))
  }

  expect 240 <= errors.count(error => error < 1.0) <= 320

  // Noise can mislead by whole frames, which gives the errors longer tails than a normal curve's.
  expect errors.count(error => error > 3.0) <= 12
}

expect sight(Camera {}, []) is :miss
expect sight(Camera { noise: 0.0 }, []) is :miss
expect sight(Camera { frame_time: 0.5, start: -30.0 }, []) is :doubt(:too_slow)
expect sight(Camera { noise: 40.0 }, []) is :doubt(:too_noisy)
expect sight(Camera { start: -3.5, end: 3.5 }, []) is :doubt(:unmeasured)
expect sight(Camera { depth: 0.3 }, [(-1.0, 1.0)]) is :doubt(:dip(_))
expect sight(Camera {}, [(0.95, 1.05)]) == :doubt(:dip(1s))
expect sight(Camera {}, [(4.95, 6.0)]) == :doubt(:unpredicted(5s))
expect sight(Camera {}, [(-2.5, -1.5), (1.0, 2.0)]) is :doubt(:twice)
expect sight(Camera { end: 1.0 }, [(0.0, 2.0)]) is :doubt(:cut_short)
expect sight(Camera { start: 1.0 }, [(0.0, 2.0)]) is :doubt(:cut_short)
expect sight(Camera { depth: 1.0 }, [(-9.0, 9.0)]) is :doubt(_)
expect judge(Record { frames: [] }, forecast) == :doubt(:gap(Gap { start: -3s, end: 3s }))

test "a blink that falls in a gap isn't a miss" {
  record = without(Camera {}.film([(0.0, 1.0)]), -0.15, 1.15)
  expect judge(record, forecast) == :doubt(:gap(Gap { start: -0.2s, end: 1.2s }))
}

test "a miss stands with a gap before the event, or with a cosmic ray" {
  expect judge(without(Camera {}.film([]), -6.0, -3.5), forecast) is :miss

  var record = Camera {}.film([])
  record.frames[each(80, 110)].brightness = 1e5
  expect judge(record, forecast) is :miss
}

test "a blink that fills most of the record isn't a miss" {
  camera = Camera { start: each(-3.0, -4.1), end: each(3.0, 4.1), depth: each(0.3, 0.6) }
  expect sight(camera, [(-2.9, 2.9)]) is not :miss
}

test "noise is never a chord" (seed: u32) {
  noise = each(2.0, 20.0, 50.0, 200.0)
  expect sight(Camera { noise }, [], seed) is not :blink(_)
}

test "noise that happens to look low isn't a chord" {
  (end, noise, seed) =
    each((8.0, 20.0, 44395), (8.0, 20.0, 63318), (1.5, 50.0, 120), (1.5, 200.0, 3321))
  expect sight(Camera { start: -end, end, noise }, [], seed) is :doubt(_)
}

test "a blink of a fifth of the predicted duration is never a miss" (seed: u32, place: u8) {
  camera = Camera {
    start: -12.0,
    end: 12.0,
    frame_time: each(0.1, 0.4, 1.0),
    noise: each(5.0, 11.0, 28.0, 60.0),
  }

  start = -3.0 + 5.2 * F64(place) / 255.0
  expect sight(camera, [(start, start + 0.8)], seed) is not :miss
}

test "losing any one frame of the predicted event spoils a miss" {
  lost = F64(each(-30..=30)) / 10.0
  expect judge(without(Camera {}.film([]), lost - 0.05, lost + 0.05), forecast) is :doubt(:gap(_))
}

// A minute of video, around an event of 4 s that may be 1.5 s early or late.
const video = Camera { start: -30.0, end: 30.0, frame_time: 0.04 }
const video_forecast = Forecast { start: -3.5s, end: 3.5s, duration: 4s, depth: 0.9 }

test "a blink that's stamped in GPS time, 18 s late, isn't a miss" {
  (start, first_dark) = each((16.5, 16.52s), (6.5, 6.52s), (-19.5, -19.48s))
  record = video.film([(start, start + 3.0)])
  expect judge(record, video_forecast) == :doubt(:unpredicted(first_dark))
}

// `clarity` gives the share of the starlight that gets through, at a time in seconds.
fn under_sky(take record: Record, clarity: fn(F64) -> F64) -> Record {
  for edit frame in record.frames { frame.brightness *= clarity(frame.time.float_seconds()) }
  record
}

test "two dark frames spoil a miss, wherever in the record they are" {
  var record = Camera { start: -25.0, end: 21.0 }.film([])
  at = each(1..record.frames.size)
  record.frames[at - 1].brightness = 10.0
  record.frames[at].brightness = 10.0
  expect judge(record, forecast) is not :miss
}

test "a clear blink of any length is never a miss, whatever the clock's error" (
  seed: u32,
  place: u8,
) {
  camera = Camera { start: -40.0, end: 40.0, noise: each(0.0, 25.0) }
  start = -40.0 + 78.0 * F64(place) / 255.0
  expect sight(camera, [(start, start + each(2.0, 9.0, 30.0))], seed) is not :miss
}

test "a far blink is weighed against the light around it" {
  shallow = Forecast { ..forecast, depth: 0.3 }
  camera = Camera { end: 200.0, noise: 2.0, depth: 0.3 }
  rate = each(-0.003, 0.003)
  expect judge(under_sky(camera.film([]), time => (rate * time).exp()), shallow) is :miss

  record = under_sky(camera.film([(179.95, 182.0)]), time => (rate * time).exp())
  expect judge(record, shallow) == :doubt(:unpredicted(180s))
}

test "far from the event, a camera's faults neither spoil a miss nor hide a blink" {
  has_blink = each(false, true)
  var record = video.film(if has_blink { [(27.98, 28.18)] } else { [] })
  for at in [1400, 1420, 1480, 1500] { record.frames[at].brightness = -9999.0 }
  expected: Sighting = if has_blink { :doubt(:unpredicted(28s)) } else { :miss }
  expect judge(record, video_forecast) == expected
}

test "noise far from the event doesn't spoil a miss" {
  camera = Camera { ..video, end: 600.0, noise: each(5.0, 20.0, 35.0) }
  expect judge(camera.film([], each(0..5)), video_forecast) is :miss
}

test "a blink isn't a miss if the sky cleared just for the event" {
  camera = Camera { start: -10.0, end: 10.0, noise: 2.0, depth: 0.25 }
  record = under_sky(camera.film([(-1.0, 1.0)]), time => 1.0 + 0.35 * (-(time / 3.0).powi(4)).exp())
  expect judge(record, Forecast { ..forecast, depth: 0.25 }) is :doubt(:rise(_))
}

test "a rise of less than half of the predicted depth doesn't spoil a miss" {
  (depth, clarity, is_miss) =
    each((0.9, 1.44, true), (0.9, 1.46, false), (0.24, 1.115, true), (0.24, 1.125, false))
  steady = Camera { noise: 0.0 }.film([])
  record = under_sky(steady, time => if time.abs() < 1.0 { clarity } else { 1.0 })
  expect (judge(record, Forecast { ..forecast, depth }) is :miss) == is_miss
}

// Returns a record with no blink, whose frames are in turn at 100, below it, at 100 and above it.
fn flickering(camera: Camera, deviation: F64) -> Record {
  var record = camera.film([])
  for i, edit frame in record.frames {
    frame.brightness = 100.0 + deviation * F64.sqrt(2.0) * [0.0, -1.0, 0.0, 1.0][i % 4]
  }

  record
}

// A loss of 90 in 7 frames, against 158 steady ones, is eight standard errors at a noise of 29.1.
test "a miss allows only so much noise" {
  expect judge(flickering(Camera {}, 28.5), forecast) is :miss
  expect judge(flickering(Camera {}, 29.7), forecast) is :doubt(:too_noisy)
}

test "a miss needs ten frames in the predicted duration, and twenty outside the event" {
  expect sight(Camera { start: -20.0, frame_time: 0.4, noise: 1.0 }, []) is :miss
  expect sight(Camera { start: -20.0, frame_time: 0.401, noise: 1.0 }, []) is :doubt(:too_slow)
  expect sight(Camera { start: -4.0, end: 4.0 }, []) is :miss
  expect sight(Camera { start: -4.0, end: 3.9 }, []) is :doubt(:unmeasured)
}

test "a record with no star in it isn't a miss" {
  record = under_sky(Camera {}.film([]), _ => 0.0)
  expect judge(record, forecast) is :doubt(:unmeasured)
}

// The video's event is 7 s long. The slower camera's 50 frames take 10 s.
test "the search goes as far as the event is long, or 50 frames if that's more" {
  (frame_time, reach) = each((0.04, 10.5), (0.2, 13.5))
  side = each(-1.0, 1.0)
  camera = Camera { ..video, frame_time, noise: 1.0, depth: 0.3 }
  (inside, outside) = (side * (reach - 0.2), side * (reach + 0.3))
  expect judge(camera.film([(inside - 0.15, inside + 0.15)]), video_forecast) is :doubt(:dip(_))
  expect judge(camera.film([(outside - 0.15, outside + 0.15)]), video_forecast) is :miss
}

test "a second blink spoils a chord only within the search" {
  expect judge(video.film([(-1.5, 1.5), (8.0, 9.0)]), video_forecast) is :doubt(:twice)
  expect judge(video.film([(-1.5, 1.5), (11.0, 12.0)]), video_forecast) is :blink(_)
}

test "a fifth of the predicted depth is a dip, and half of it is a chord" {
  blinks = [(-1.05, 1.05)]
  expect sight(Camera { noise: 0.0, depth: 0.17 }, blinks) is :miss
  expect sight(Camera { noise: 0.0, depth: each(0.19, 0.44) }, blinks) is :doubt(:dip(_))
  expect sight(Camera { noise: 0.0, depth: 0.46 }, blinks) is :blink(_)
}

test "one frame is a dip at five standard errors" {
  (brightness, is_miss) = each((52.0, true), (48.0, false))
  var record = flickering(Camera {}, 10.0)
  record.frames[80].brightness = brightness
  expected: Sighting = if is_miss { :miss } else { :doubt(:dip(0s)) }
  expect judge(record, forecast) == expected
}

// Puts these values in the record, from the frame at `time` on.
fn with_frames(take record: Record, time: Duration, values: [F64]) -> Record {
  at = record.frames.find_where(frame => frame.time >= time) else panic("it's in the record")
  for i, value in values { record.frames[at + i].brightness = value }
  record
}

test "two dark frames with a shallow dip between them aren't a chord" {
  record = with_frames(Camera {}.film([]), 0s, [10.0, 60.0, 60.0, 60.0, 10.0])
  expect judge(record, forecast) is :doubt(:dip(_))
}

test "a chord stands beside a single dark frame, or partly outside the predicted event" {
  expect judge(with_frames(Camera {}.film([(-1.0, 1.0)]), 4s, [0.0]), forecast) is :blink(_)
  expect sight(Camera {}, [each((-5.0, -2.5), (2.5, 5.0))]) is :blink(_)
}

test "a cosmic ray in a slow record isn't a rise, and nor is one that the noise leaves in doubt" {
  slow = Camera { start: -20.0, frame_time: 0.4 }.film([])
  expect judge(with_frames(slow, 0s, [1e5]), forecast) is :miss
  expect judge(with_frames(flickering(Camera {}, 25.0), -3s, [150.0; 7]), forecast) is :miss
}

test "a far blink's frames aren't taken for faults, if they're uneven or very noisy" {
  uneven =
    with_frames(Camera { ..video, noise: 1.0 }.film([]), 18s, each([10.0, 40.0], [0.0, 50.0]))
  expect judge(uneven, video_forecast) == :doubt(:unpredicted(18s))

  fast = Camera { start: -12.0, end: 22.0, frame_time: 0.002, noise: 150.0 }
  expect judge(fast.film([]), video_forecast) is :miss
  expect judge(fast.film([(18.0, 18.8)], each(0..4)), video_forecast) is :doubt(:unpredicted(_))
}

test "a blink that outlasts the predicted event in a closely trimmed record isn't a miss" {
  camera = Camera { start: -14.5, end: 14.5, noise: 2.0, depth: 0.5 }
  long = Forecast { start: -11s, end: 11s, duration: 20s, depth: 0.5 }
  expect judge(camera.film([(-13.0, 13.0)]), long) is not :miss
}

test "a clear blink is never a miss, if the star shows for five frames anywhere in the search" {
  depth = each(0.3, 0.9)
  camera = Camera { frame_time: 0.04, noise: 0.5, depth }
  shows = -8.02 + 0.04 * F64(4 * each(0..=99))
  record = camera.film([(-9.0, shows), (shows + each(0.2, 1.0), 9.0)])
  expect judge(record, Forecast { ..forecast, depth }) is not :miss
}

test "the noise of a camera that repeats each exposure for eight frames isn't a chord" {
  record = Camera { ..video, noise: 25.0, repeats: 8 }.film([], 31)
  expect judge(record, video_forecast) is not :blink(_)
}

// Each is a camera whose neighboring frames share their noise.
fn sharing_noise(camera: Camera) -> List<Camera> {
  [2, 3, 4, 8, 16].map(repeats => Camera { ..camera, repeats })
    + [0.5, 0.8, 0.95].map(memory => Camera { ..camera, memory })
}

test "noise that frames share is never a chord" {
  camera = Camera { ..video, start: -11.0, end: 11.0, noise: each(20.0, 40.0) }
  record = each(sharing_noise(camera)).film([], each(0..40))
  expect judge(record, video_forecast) is not :blink(_)
}

test "noise that a miss allows in independent frames is too much if they share it" {
  camera = Camera { ..video, start: -6.0, end: 6.0, noise: 42.0 }
  expect judge(camera.film([]), video_forecast) is :miss

  shared = each(Camera { ..camera, repeats: 3 }, Camera { ..camera, memory: 0.6 })
  expect judge(shared.film([], each(0..40)), video_forecast) is not :miss
}

test "mild noise that frames share leaves a chord a chord, and a miss a miss" {
  camera = each(sharing_noise(Camera { ..video, start: -11.0, end: 11.0, noise: 4.0 }))
  seed = each(0..10)
  expect judge(camera.film([(-1.0, 1.0)], seed), video_forecast) is :blink(_)
  expect judge(camera.film([], seed), video_forecast) is :miss
}

test "a slow change in the sky doesn't spoil a sudden blink" {
  phase = F64(each(0..6))
  record = Camera { ..video, noise: 3.0 }.film([(0.0, each(0.4, 2.0))])
  cloudy = under_sky(record, time => 1.0 + 0.2 * (time / 2.0 + phase).sin())
  expect judge(cloudy, video_forecast) is :blink(_)
}

test "a black frame after a shallow blink doesn't lengthen it" {
  record = with_frames(Camera { noise: 1.0, depth: 0.3 }.film([(-1.0, 1.0)]), 1.5s, [0.0])
  :blink(blink) = judge(record, Forecast { ..forecast, depth: 0.3 }) else panic("no blink")
  expect (blink.reappearance.time - 1s).abs() < 50ms
}

test "one stray frame never moves an edge beyond its uncertainty, wherever it falls" {
  var record = Camera { noise: 1.0, depth: 0.5 }.film([(-1.03, 0.98)])
  brightness = each(-9999.0, 0.0, 150.0, 1e5)
  record.frames[each(50..=110)].brightness = brightness
  match judge(record, Forecast { ..forecast, depth: 0.5 }) {
    :blink(blink) => {
      expect blink.disappearance.sigmas_from(-1.03) < 3.0 and blink.disappearance.sigma < 0.1
      expect blink.reappearance.sigmas_from(0.98) < 3.0 and blink.reappearance.sigma < 0.1
    }
    :doubt(_) => expect brightness == -9999.0  // That swamps the measured noise.
    :miss => panic("it's a miss")
  }
}

test "a cosmic ray inside a brief, noisy blink doesn't make it a miss" {
  record = Camera { noise: 25.0 }.film([(0.0, 0.8)], each(0..200))
  expect judge(with_frames(record, each(0.3s, 0.4s), [5000.0]), forecast) is not :miss
}

test "a camera that often gives a black frame gives no chord when two come together" {
  var record = with_frames(Camera {}.film([]), 0s, [0.0, 0.0])
  for at in 5..record.frames.size by 15 { record.frames[at].brightness = 0.0 }
  expect judge(record, forecast) is :doubt(_)
}

test "a blink of two frames isn't timed as if its depth were known" {
  blink = blink_in(Camera { noise: 1.0, depth: 0.7 }.film([(-0.05, 0.15)]))
  expect blink.disappearance.sigmas_from(-0.05) < 2.0
}

test "an edge's uncertainty spans two thirds of the gap that it's in" {
  blink = blink_in(without(Camera {}.film([(-1.0, 1.0)]), -1.55, -0.35))
  expect 2.0 * blink.disappearance.sigma >= 1.2 * 2.0 / 3.0
}

test "a far blink's darker frame isn't a fault, if the noise could explain the difference" {
  record = with_frames(flickering(video, 11.0), 18s, [90.0, 0.0, 50.0])
  expect judge(record, video_forecast) == :doubt(:unpredicted(18.04s))
}

test "an exposure that equals the usual interval changes nothing" (seed: u32) {
  blinks: List<(F64, F64)> = each([], [(-1.03, 0.98)], [(-0.03, 0.14)])
  period = each(3, 17, 1000)
  record = losing(Camera {}.film(blinks, seed), i => i % period == 2)
  expect judge(record, forecast, 100ms) == judge(record, forecast)
}

test "a usual interval of just two thirds of the exposure is still used" {
  expect judge(Camera {}.film([]), forecast, 150ms) is :miss
  expect judge(Camera {}.film([]), forecast, 150001us) is :doubt(:repeated)
}

test "a camera that slows down for the event has more rows than exposures" {
  fast = Camera { start: -20.0, end: 20.0 }.film([(-1.0, 1.0)])
  record = losing(fast, i => 160 < i < 240 and i % 2 == 1)
  expect judge(record, forecast, 200ms) is :doubt(:repeated)
}

test "a clock that's rounded to the millisecond leaves an edge well timed" {
  var record = Camera { frame_time: 1.0 / 30.0 }.film([(-1.01, 1.0)])
  for edit frame in record.frames { frame.time = (frame.time + 500us).round_down(1ms) }
  :blink(blink) = judge(record, forecast, 33333us) else panic("no blink")
  expect blink.disappearance.sigmas_from(-1.01) < 2.0 and blink.disappearance.sigma < 0.005
}

fn between(edit rng: random.Rng, low: F64, high: F64) -> F64 { low + (high - low) * rng.float() }

// Returns `count` blinks of one length, which begin `period` apart.
fn train(start: F64, count: Int, length: F64, period: F64) -> List<(F64, F64)> {
  List.filled_by(count, i => (start + F64(i) * period, start + F64(i) * period + length))
}

// Returns two or more blinks that fill the predicted event, with longer returns between them.
fn drawn_blinks(edit rng: random.Rng, length: F64) -> List<(F64, F64)> {
  most = (5.8 / (2.0 * length + 0.2)).to_int_clamped(2, 20)
  count = 2 + rng.below(most - 1)
  train(between(edit rng, -3.0, -2.9), count, length, 5.8 / F64(count))
}

test "any number of clear blinks are called that, however short the record" (seed: u32) {
  var rng = random.new(seed)
  reach = each(4.5, 10.0)
  camera = Camera { start: -reach, end: reach, noise: each(0.0, 3.0) }
  expect sight(camera, drawn_blinks(edit rng, each(0.25, 0.5)), seed) is :doubt(:twice)
}

test "any number of dips or dark frames spoil a miss" (seed: u32) {
  var rng = random.new(seed)
  (length, depth) = each((0.1, 0.9), (0.2, 0.3), (0.5, 0.3), (0.2, 0.55))
  camera = Camera { start: -5.0, end: 5.0, noise: each(0.0, 1.5), depth }
  expect sight(camera, drawn_blinks(edit rng, length), seed) is :doubt(_)
}

test "blinks that go on all through a record aren't a miss, however much of it they fill" {
  (dark, bright) = (each(0.2, 0.3, 0.6, 2.0), each(0.2, 0.3, 0.6, 2.0))
  (depth, noise) = each((0.9, 0.0), (0.9, 1.0), (0.24, 1.5))
  record = Camera { noise, depth }.film(train(-9.05, 50, dark, dark + bright))
  expect judge(record, Forecast { ..forecast, depth }) is not :miss
}

// Dims and clears the sky smoothly, over 12 to 40 s, by up to `amplitude` either way.
fn under_haze(take record: Record, amplitude: F64, edit rng: random.Rng) -> Record {
  (period, phase) = (between(edit rng, 12.0, 40.0), rng.float())
  under_sky(record, time => 1.0 + amplitude * (tau * (time / period + phase)).cos())
}

test "brief blinks under haze aren't a miss" (seed: u32) {
  var rng = random.new(seed)
  camera = Camera { start: -6.0, end: 6.0, noise: 1.0, depth: 0.55 }
  record = camera.film(drawn_blinks(edit rng, 0.2).first_items(each(1, 3)), seed)
  expect judge(under_haze(record, 0.15, edit rng), forecast) is not :miss
}

test "many clear blinks aren't a miss, whatever the clock's error" {
  blinks = train(each(-34.95, 15.05, 28.05), each(4, 8), 0.2, 1.0)
  record = Camera { start: -40.0, end: 40.0, noise: each(0.0, 3.0) }.film(blinks)
  expect judge(record, forecast) is :doubt(:unpredicted(_))
}

test "a good record with no blink is a miss 99 times in 100" {
  (reach, noise) = each((5.0, 3.0), (5.0, 10.0), (10.0, 20.0))
  camera = Camera { start: -reach, end: reach, noise }
  expect List.filled_by(200, seed => sight(camera, [], seed)).count(seen => seen is :miss) >= 198
}

test "two blinks are one only if the return is shorter than either, whatever was predicted" (
  seed: u32,
) {
  var rng = random.new(seed)
  (first, second) = (between(edit rng, 0.5, 2.0), between(edit rng, 0.5, 2.0))
  is_brief = each(false, true)
  shorter = min(first, second)
  pause = if is_brief {
    between(edit rng, 0.1, shorter - 0.3)
  } else {
    between(edit rng, shorter + 0.3, 3.0)
  }

  end = -3.0 + first + pause + second
  camera = Camera { noise: each(0.0, 2.0), depth: 1.0 }
  record = camera.film([(-3.0, -3.0 + first), (end - second, end)], seed)

  seen = judge(record, Forecast { ..forecast, depth: each(0.24, 0.6, 0.9) })
  if is_brief {
    :blink(blink) = seen else panic("no blink")
    expect blink.disappearance.time.float_seconds().is_near(-3.0, 0.02)
    expect blink.reappearance.time.float_seconds().is_near(end, 0.02)
  } else {
    expect seen is :doubt(:twice)
  }
}

test "a plain dip is reported where it begins, even if it fills three quarters of the record" (
  seed: u32,
) {
  var rng = random.new(seed)
  length = between(edit rng, 2.0, 7.5)

  // If the event is near one end, most of the frames outside it may be in the dip.
  first = each(-5.0, -3.2, -6.8)
  start = first + between(edit rng, 0.5, 9.5 - length)
  predicted = each(0.24, 0.9)
  depth = predicted * between(edit rng, 0.25, 0.4)
  camera = Camera { start: first, end: first + 10.0, noise: predicted * each(0.0, 1.5), depth }
  record = camera.film([(start, start + length)], seed)
  :doubt(:dip(time)) = judge(record, Forecast { ..forecast, depth: predicted }) else panic("no dip")
  expect time.float_seconds().is_near(start, 0.25)
}

test "a dip that leaves too little light to measure, or runs past an end of the record, isn't a miss" (
  seed: u32,
) {
  var rng = random.new(seed)
  (depth, change) = (between(edit rng, 0.23, 0.4), between(edit rng, -3.0, 3.0))
  camera = Camera { start: -5.0, end: 5.0, noise: each(0.0, 2.0), depth }
  expect sight(camera, [each((-9.0, change), (change, 9.0), (change / 10.0 - 4.3, 4.4))], seed)
    is :doubt(_)
}

test "a slow drift in the sky isn't a dip" {
  record = under_sky(Camera { noise: each(0.0, 1.0) }.film([]), time => 1.0 + 0.015 * time)
  expect judge(record, forecast) is :miss
}

test "under slow haze, most blinks give a chord, and its uncertainties are honest" {
  (depth, amplitude, noise) =
    each((0.9, 0.4, 0.0), (0.9, 0.4, 3.0), (0.9, 0.03, 1.0), (0.24, 0.1, 2.0), (0.24, 0.08, 4.0))
  camera = Camera { start: -10.0, end: 10.0, noise, depth }
  var errors = List<F64>(), rng = random.new(1)
  for seed in 0..200 {
    length = between(edit rng, 0.5, 3.0)
    start = between(edit rng, -3.0, 3.0 - length)
    record = under_haze(camera.film([(start, start + length)], seed), amplitude, edit rng)
    match judge(record, Forecast { ..forecast, depth }) {
      :blink(blink) => {
        errors.push(blink.disappearance.sigmas_from(start))
        errors.push(blink.reappearance.sigmas_from(start + length))
      }
      :doubt(_) => {}
      :miss => panic("it's a miss")
    }
  }

  expect errors.size >= 300
  expect 3 * errors.count(error => error < 1.0) >= 2 * errors.size
  expect 50 * errors.count(error => error > 3.0) <= errors.size
}

test "haze with no blink is never a chord" (seed: u32) {
  var rng = random.new(seed)
  (depth, amplitude) = each((0.9, 0.6), (0.24, 0.15))
  record = under_haze(Camera { noise: each(0.0, 2.0) }.film([], seed), amplitude, edit rng)
  expect judge(record, Forecast { ..forecast, depth }) is not :blink(_)
}

test "a good record under a steady sky always gives a chord, and it's timed as its noise allows" {
  camera = Camera { noise: each(3.0, 15.0) }
  sigmas = List.filled_by(200, seed => {
    blink_in(camera.film([(-1.02, 1.03)], seed)).reappearance.sigma
  })

  expect math.sum(sigmas) / 200.0 < 1.25 * camera.frame_time * camera.noise / 90.0
}

test "a blink under haze isn't used if another step in the light rivals its own" {
  record =
    under_sky(Camera { noise: 1.0 }.film([(-2.9, -0.7), (0.7, 2.9)]), time => 1.0 + 0.02 * time)
  expect judge(record, forecast) is :doubt(:hazy)
}

// Repeats the frame at `time`, until there are `count` alike.
fn freezing(take record: Record, time: Duration, count: Int) -> Record {
  held = record.frames.first_where(frame => frame.time >= time) else panic("it's in the record")
  values = List.filled(count, held.brightness)
  with_frames(record, time, values)
}

test "a frozen run is the reason, though the other frames look like dips beside it" {
  camera = Camera { noise: each(1.0, 12.0) }
  count = each(61, 80)
  record = with_frames(camera.film([], each(0..5)), -6s, List.filled(count, 100.0))
  expect judge(record, forecast)
    == :doubt(:frozen(Freeze { first: -6s, last: -6.1s + 100ms * count }))
}

test "a frozen run changes no chord, and no other reason" {
  expect judge(freezing(Camera {}.film([(-2.0, 0.0)]), 1s, 15), forecast) is :blink(_)
  expect judge(freezing(Camera { depth: 0.3 }.film([(-2.0, 0.0)]), 1s, 15), forecast)
    is :doubt(:dip(_))
  expect judge(without(freezing(Camera {}.film([]), 1s, 15), -2.0, -1.0), forecast)
    is :doubt(:gap(_))
}
