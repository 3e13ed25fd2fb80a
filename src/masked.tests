// Dips that pass for the star's noise, or for its usual light.
import random
import server/scenarios
import ./event { Forecast }
import ./helpers/cameras { Camera, between, drawn_blinks, in_tenths }
import ./helpers/judging { forecast, sight }
import ./helpers/nights { alone }
import ./main
import ./sighting { judge }

test "any number of dips or dark frames spoil a miss" (seed: u32) {
  var rng = random.new(seed)
  (length, depth) = each((0.1, 0.9), (0.2, 0.3), (0.5, 0.3), (0.2, 0.55))
  camera = Camera { start: -5.0, end: 5.0, noise: each(0.0, 1.5), depth }
  expect sight(camera, drawn_blinks(edit rng, length), seed) is :doubt(_)
}

test "a plain dip is reported where it begins, even if it fills three quarters of the record" (
  seed: u32,
) {
  var rng = random.new(seed)
  length = between(edit rng, 2.0, 7.5)

  // If the event is near one end, most of the frames outside it may be in the dip.
  first = each(-5.0, -3.2, -6.8)
  start = first + between(edit rng, 0.5, 9.5 - length)
  predicted = each(0.24, 0.9)
  depth = predicted * between(edit rng, 0.25, 0.4)
  camera = Camera { start: first, end: first + 10.0, noise: predicted * each(0.0, 1.5), depth }
  record = camera.film([(start, start + length)], seed)
  :doubt(:dip(time)) = judge(record, Forecast { ..forecast, depth: predicted }) else panic("no dip")
  expect time.float_seconds().is_near(start, 0.25)
}

test "a dip that leaves too little light to measure, or runs past an end of the record, isn't a miss" (
  seed: u32,
) {
  var rng = random.new(seed)
  (depth, change) = (between(edit rng, 0.23, 0.4), between(edit rng, -3.0, 3.0))
  camera = Camera { start: -5.0, end: 5.0, noise: each(0.0, 2.0), depth }
  expect sight(camera, [each((-9.0, change), (change, 9.0), (change / 10.0 - 4.3, 4.4))], seed)
    is :doubt(_)
}

test "a plain dip that fills most of a short record isn't a miss" with scenarios {
  scenarios.run(main.main, autostart: false, () => {
    record = in_tenths(960, 1060, at => if 1000 <= at < 1055 { 700.0 } else { 1000.0 })
    expect alone(record).verdict() == "not used: a dip at 100.000, too brief or shallow to time"
  })
}
