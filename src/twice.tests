// Several blinks are neither a chord nor a miss.
import random
import server/scenarios
import ./event { Forecast }
import ./helpers/cameras { Camera, between, drawn_blinks, in_tenths, train, video }
import ./helpers/judging { forecast, sight, video_forecast }
import ./helpers/nights { Report, Station, alone, at_100, loose_100, numbers_after }
import ./main
import ./record { Record }
import ./sighting { judge }

// --- Two blinks ---

test "a second blink spoils a chord only within the search" {
  expect judge(video.film([(-1.5, 1.5), (8.0, 9.0)]), video_forecast) is :doubt(:twice)
  expect judge(video.film([(-1.5, 1.5), (11.0, 12.0)]), video_forecast) is :blink(_)
}

test "two blinks are one only if the return is shorter than either, whatever was predicted" (
  seed: u32,
) {
  var rng = random.new(seed)
  (first, second) = (between(edit rng, 0.5, 2.0), between(edit rng, 0.5, 2.0))
  is_brief = each(false, true)
  shorter = min(first, second)
  pause = if is_brief {
    between(edit rng, 0.1, shorter - 0.3)
  } else {
    between(edit rng, shorter + 0.3, 3.0)
  }

  end = -3.0 + first + pause + second
  camera = Camera { noise: each(0.0, 2.0), depth: 1.0 }
  record = camera.film([(-3.0, -3.0 + first), (end - second, end)], seed)

  seen = judge(record, Forecast { ..forecast, depth: each(0.24, 0.6, 0.9) })
  if is_brief {
    :blink(blink) = seen else panic("no blink")
    expect blink.disappearance.time.float_seconds().is_near(-3.0, 0.02)
    expect blink.reappearance.time.float_seconds().is_near(end, 0.02)
  } else {
    expect seen is :doubt(:twice)
  }
}

test "a second blink isn't passed over if the star goes darker than predicted" with scenarios {
  scenarios.run(main.main, autostart: false, () => {
    record =
      in_tenths(920, 1080, at => if 980 <= at < 1000 or 1012 <= at < 1022 { 0.0 } else { 1000.0 })
    expect alone(record).verdict() == "not used: the star vanishes more than once"
  })
}

// --- Many blinks ---

test "any number of clear blinks are called that, however short the record" (seed: u32) {
  var rng = random.new(seed)
  reach = each(4.5, 10.0)
  camera = Camera { start: -reach, end: reach, noise: each(0.0, 3.0) }
  expect sight(camera, drawn_blinks(edit rng, each(0.25, 0.5)), seed) is :doubt(:twice)
}

test "blinks that go on all through a record aren't a miss, however much of it they fill" {
  (dark, bright) = (each(0.2, 0.3, 0.6, 2.0), each(0.2, 0.3, 0.6, 2.0))
  (depth, noise) = each((0.9, 0.0), (0.9, 1.0), (0.24, 1.5))
  record = Camera { noise, depth }.film(train(-9.05, 50, dark, dark + bright))
  expect judge(record, Forecast { ..forecast, depth }) is not :miss
}

fn three_blinks() -> Record {
  in_tenths(950, 1050, at => if 980 <= at < 1022 and at % 20 < 2 { 100.0 } else { 1000.0 })
}

test "three clear blinks in a short record aren't a miss" with scenarios {
  scenarios.run(main.main, autostart: false, () => {
    station = Station { ..alone(three_blinks()), exposure_s: each(none, 0.1) }
    expect station.verdict() == "not used: the star vanishes more than once"
  })
}

test "three clear blinks don't squeeze the outline" with scenarios {
  scenarios.run(main.main, autostart: false, () => {
    stations = [
      Station { ..alone(three_blinks()), north_km: 13.0 },
      at_100.saw("Birch", 7.0, [(98.098, 101.703)]),
      at_100.saw("Cedar", -2.0, [(97.928, 101.872)]),
      at_100.saw("Dogwood", -11.0, [(98.616, 101.184)]),
    ]
    Report { exit_code, summary, .. } = loose_100.report(stations)
    expect exit_code == 0 and summary.starts_with("From 3 chords and 0 misses: an ellipse.")
    expect numbers_after("Short axis", summary) is some(axis) and axis[0].is_near(30.0, 0.1)
  })
}
