// Timing a blink in a steady light. Its edges near a gap are tested in gaps.tests.
import ./helpers/cameras { Camera }
import ./helpers/judging { blink_in, chord_coverage, sigmas_from }

test "a clean blink is timed to a hundredth of a frame, whatever its true depth" {
  start = -1.0 + F64(each(0..10)) * 0.0113
  camera = Camera { noise: 0.0, depth: each(0.7, 1.0) }
  blink = blink_in(camera.film([(start, start + 1.234)]))
  expect blink.disappearance.time.float_seconds().is_near(start, 0.001)
  expect blink.reappearance.time.float_seconds().is_near(start + 1.234, 0.001)
}

test "a blink of two frames is timed by the predicted depth" {
  blink = blink_in(Camera { noise: 0.0 }.film([(-0.03, 0.14)]))
  expect (blink.disappearance.time + 30ms).abs() <= 1ms
  expect (blink.reappearance.time - 140ms).abs() <= 1ms
}

// --- The uncertainties ---

test "a blink of two frames isn't timed as if its depth were known" {
  blink = blink_in(Camera { noise: 1.0, depth: 0.7 }.film([(-0.05, 0.15)]))
  expect sigmas_from(blink.disappearance, -0.05) < 2.0
}

test "the true times are within one uncertainty about two times in three" {
  camera = Camera { noise: each(3.0, 15.0, 40.0) }
  var errors = List<F64>()
  for seed in 0..200 {
    start = -1.5 + F64(seed) * 0.0037
    blink = blink_in(camera.film([(start, start + 2.345)], seed))
    errors.push(sigmas_from(blink.disappearance, start))
    errors.push(sigmas_from(blink.reappearance, start + 2.345))
  }

  expect 240 <= errors.count(error => error < 1.0) <= 320

  // Noise can mislead by whole frames, which gives the errors longer tails than a normal curve's.
  expect errors.count(error => error > 3.0) <= 12
}

test "a good record under a steady sky always gives a chord, and it's timed as its noise allows" {
  camera = Camera { noise: each(3.0, 15.0) }
  sigmas = List.filled_by(200, seed => {
    blink_in(camera.film([(-1.02, 1.03)], seed)).reappearance.sigma
  })

  expect math.sum(sigmas) / 200.0 < 1.25 * camera.frame_time * camera.noise / 90.0
}

test "a chord's uncertainties are honest, whatever the blink's length and true depth" {
  camera = Camera { start: 15.0, end: 25.0, noise: 4.0, depth: each(0.7, 0.9, 1.0) }
  shares =
    chord_coverage(300, each(0.2, 0.3, 0.5), (from, to, seed) => camera.film([(from, to)], seed))
  for share in shares { expect share >= 2.0 / 3.0 }
}
