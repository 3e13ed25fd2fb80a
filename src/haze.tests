// A sky that slowly changes.
import math { tau }
import random
import server/scenarios
import ./event { Forecast }
import ./helpers/cameras { Camera, between, drawn_blinks, in_tenths, under_haze, under_sky, video }
import ./helpers/judging { forecast, sigmas_from, video_forecast }
import ./helpers/nights { alone }
import ./main
import ./sighting { judge }

// --- It's no chord or dip, and hides no blink ---

test "haze with no blink is never a chord" (seed: u32) {
  var rng = random.new(seed)
  (depth, amplitude) = each((0.9, 0.6), (0.24, 0.15))
  record = under_haze(Camera { noise: each(0.0, 2.0) }.film([], seed), amplitude, edit rng)
  expect judge(record, Forecast { ..forecast, depth }) is not :blink(_)
}

test "a slow drift in the sky isn't a dip" {
  record = under_sky(Camera { noise: each(0.0, 1.0) }.film([]), time => 1.0 + 0.015 * time)
  expect judge(record, forecast) is :miss
}

test "brief blinks under haze aren't a miss" (seed: u32) {
  var rng = random.new(seed)
  camera = Camera { start: -6.0, end: 6.0, noise: 1.0, depth: 0.55 }
  record = camera.film(drawn_blinks(edit rng, 0.2).first_items(each(1, 3)), seed)
  expect judge(under_haze(record, 0.15, edit rng), forecast) is not :miss
}

// --- A blink under it is timed honestly, or refused ---

test "a slow change in the sky doesn't spoil a sudden blink" {
  phase = F64(each(0..6))
  record = Camera { ..video, noise: 3.0 }.film([(0.0, each(0.4, 2.0))])
  cloudy = under_sky(record, time => 1.0 + 0.2 * (time / 2.0 + phase).sin())
  expect judge(cloudy, video_forecast) is :blink(_)
}

fn hazy_sky(at: Int) -> F64 { 1000.0 - 400.0 * (tau * F64(at - 1020) / 200.0).cos() }

test "haze doesn't stretch a sharp blink, or pass for one" with scenarios {
  scenarios.run(main.main, autostart: false, () => {
    record = in_tenths(900, 1100, at => hazy_sky(at) * (if 990 <= at < 1010 { 0.1 } else { 1.0 }))
    numbers = alone(record).verdict().replace(",", "").words().filter_map(word => word.to_float())
    expect numbers[0].is_near(98.95, numbers[1]) and numbers[1] < 0.02
    expect numbers[2].is_near(100.95, numbers[3]) and numbers[3] < 0.02

    expect alone(in_tenths(900, 1100, at => hazy_sky(at))).verdict().starts_with("not used: ")
  })
}

test "under slow haze, most blinks give a chord, and its uncertainties are honest" {
  (depth, amplitude, noise) =
    each((0.9, 0.4, 0.0), (0.9, 0.4, 3.0), (0.9, 0.03, 1.0), (0.24, 0.1, 2.0), (0.24, 0.08, 4.0))
  camera = Camera { start: -10.0, end: 10.0, noise, depth }
  var errors = List<F64>(), rng = random.new(1)
  for seed in 0..200 {
    length = between(edit rng, 0.5, 3.0)
    start = between(edit rng, -3.0, 3.0 - length)
    record = under_haze(camera.film([(start, start + length)], seed), amplitude, edit rng)
    match judge(record, Forecast { ..forecast, depth }) {
      :blink(blink) => {
        errors.push(sigmas_from(blink.disappearance, start))
        errors.push(sigmas_from(blink.reappearance, start + length))
      }
      :doubt(_) => {}
      :miss => panic("it's a miss")
    }
  }

  expect errors.size >= 300
  expect 3 * errors.count(error => error < 1.0) >= 2 * errors.size
  expect 50 * errors.count(error => error > 3.0) <= errors.size
}

test "a blink under haze isn't used if another step in the light rivals its own" {
  record =
    under_sky(Camera { noise: 1.0 }.film([(-2.9, -0.7), (0.7, 2.9)]), time => 1.0 + 0.02 * time)
  expect judge(record, forecast) is :doubt(:hazy)
}
