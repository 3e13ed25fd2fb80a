// What an observer's `exposure_s` changes.
import random
import server/scenarios { CommandResult }
import ./helpers/cameras { Camera, losing, repeating, rippled, seconds, without }
import ./helpers/judging { chord_coverage, finding_in, forecast, sigmas_from }
import ./helpers/nights { Station, at_100, numbers_after }
import ./main
import ./record { Record }
import ./sighting { judge }

test "an exposure that equals the usual interval changes nothing" (seed: u32) {
  blinks: List<(F64, F64)> = each([], [(-1.03, 0.98)], [(-0.03, 0.14)])
  period = each(3, 17, 1000)
  record = losing(Camera {}.film(blinks, seed), i => i % period == 2)
  expect judge(record, forecast, 100ms) == judge(record, forecast)
}

test "an exposure of 0 exits with 2" with scenarios {
  scenarios.run(main.main, autostart: false, () => {
    ran = at_100.run([Station { ..at_100.saw("Ash", 0.0, []), exposure_s: 0.0 }])
    expect ran.exit_code == 2 and ran.stdout == "" and ran.stderr.contains("exposure_s")
  })
}

// --- A lost frame is a gap ---

test "no pattern of lost frames is a miss, if the exposure is given" {
  // Each of the pattern's bits says whether to lose one frame in every six.
  pattern = each(1..64)
  camera = Camera { start: 10.0, end: 30.0, frame_time: 0.04 }
  record = losing(camera.film([]), i => ((pattern >> (i % 6)) & 1) == 1)
  expect finding_in(record, 0.04) is :doubt(:gap(_))
}

test "a record that loses two frames in five has a gap, if its exposure is given" with scenarios {
  scenarios.run(main.main, autostart: false, () => {
    whole = rippled(at_100.camera.film([]))
    lossy = losing(whole, i => i % 5 is 1 | 3)
    stations = [
      Station { name: "Ash", north_km: 20.0, record: lossy, exposure_s: 0.1 },
      Station { name: "Birch", north_km: 10.0, record: lossy },
      Station { name: "Cedar", north_km: 0.0, record: whole, exposure_s: 0.1 },
    ]
    expected = """
      Observer  Track (km)  Saw
      Ash            20.00  not used: a gap from 97.000 to 97.200
      Birch          10.00  miss
      Cedar           0.00  miss

      From 0 chords and 2 misses: no size.
      """
    expect at_100.run(stations) == CommandResult { exit_code: 1, stdout: "{expected}\n" }
  })
}

test "an exposure that's longer than the usual interval doesn't hide a gap" with scenarios {
  scenarios.run(main.main, autostart: false, () => {
    whole = rippled(at_100.camera.film([]))
    stations = [
      Station {
        name: "Ash",
        north_km: 10.0,
        record: without(whole, 99.95, 100.05),
        exposure_s: 0.14,
      },
      Station { name: "Birch", north_km: 0.0, record: whole, exposure_s: 0.14 },
    ]
    expected = """
      Observer  Track (km)  Saw
      Ash            10.00  not used: a gap from 99.900 to 100.100
      Birch           0.00  miss

      From 0 chords and 1 miss: no size.
      """
    expect at_100.run(stations) == CommandResult { exit_code: 1, stdout: "{expected}\n" }
  })
}

// --- An edge may come while the camera isn't exposing ---

test "a blink just after a lost frame isn't timed as if the camera had been exposing"
    with scenarios {
  scenarios.run(main.main, autostart: false, () => {
    // The frame at 98.1 is lost, so the star may have vanished at any time from 98.05 to 98.15.
    record = losing(rippled(at_100.camera.film([(98.13, 102.0)])), i => i % 5 is 1 | 3)
    ran = at_100.run([Station { name: "Ash", north_km: 0.0, record, exposure_s: 0.1 }])
    row = numbers_after("Ash", ran.stdout) else panic("Ash isn't listed")
    expect row[1].is_near(98.13, row[2])
  })
}

// Returns `count` choices of whether to lose a frame, each with this chance.
fn chance_losses(count: Int, chance: F64, seed: Int) -> List<Bool> {
  var rng = random.new(-1 - seed)
  List.filled_by(count, _ => rng.float() < chance)
}

test "a chord's uncertainties are honest however frames are lost, if the exposure is given" {
  camera = Camera { start: 12.0, end: 28.0, noise: each(1.0, 10.0) }
  kind = each(0..4)
  shares = chord_coverage(1000, 2.0, exposure_s: 0.1, (from, to, seed) => {
    by_chance = chance_losses(161, 0.6, seed)
    losing(
      camera.film([(from, to)], seed),
      i => [i % 5 is 1 | 3, i % 2 == 1, i % 5 != 0, by_chance[i]][kind],
    )
  })

  for share in shares { expect share >= 2.0 / 3.0 }
}

test "a chord's uncertainties are honest if the camera is mostly idle, in noise or a brief blink" {
  (noise, depth, duration) = each((15.0, 0.9, 2.0), (2.0, 0.7, 0.4))
  camera = Camera { start: 15.0, end: 25.0, frame_time: 0.2, duty: each(0.1, 0.3), noise, depth }
  shares = chord_coverage(
    1000,
    duration,
    (from, to, seed) => camera.film([(from, to)], seed),
    camera.frame_time * camera.duty,
  )
  expect shares.all(share => share >= 2.0 / 3.0)
}

// --- Exposures that are repeated on several rows ---

test "a usual interval of just two thirds of the exposure is still used" {
  expect judge(Camera {}.film([]), forecast, 150ms) is :miss
  expect judge(Camera {}.film([]), forecast, 150001us) is :doubt(:repeated)
}

test "a camera that slows down for the event has more rows than exposures" {
  fast = Camera { start: -20.0, end: 20.0 }.film([(-1.0, 1.0)])
  record = losing(fast, i => 160 < i < 240 and i % 2 == 1)
  expect judge(record, forecast, 200ms) is :doubt(:repeated)
}

test "a record that repeats each exposure on several rows isn't used" with scenarios {
  scenarios.run(main.main, autostart: false, () => {
    slow = Camera { start: 88.0, end: 112.0, frame_time: 0.8, noise: 0.0 }
    steady = repeating(rippled(slow.film([])), 800ms, 100ms)
    blink = rippled(Camera { ..slow, frame_time: 0.4 }.film([(98.9, 101.3)]))
    stations = [
      Station { name: "Ash", north_km: 10.0, record: steady, exposure_s: 0.8 },
      Station {
        name: "Birch",
        north_km: 0.0,
        record: repeating(blink, 400ms, 100ms),
        exposure_s: 0.4,
      },
    ]
    expected = """
      Observer  Track (km)  Saw
      Ash            10.00  not used: more rows than exposures
      Birch           0.00  not used: more rows than exposures

      From 0 chords and 0 misses: no size.
      """
    expect at_100.run(stations) == CommandResult { exit_code: 1, stdout: "{expected}\n" }
  })
}

// Films exposures of this length, and writes ten rows a second.
fn ten_rows_a_second(exposure_s: F64, blinks: [(F64, F64)], seed: Int) -> Record {
  camera = Camera {
    start: 12.0 + F64(seed % 97) / 97.0,
    end: 28.0,
    frame_time: exposure_s,
    noise: 2.0,
  }

  repeating(camera.film(blinks, seed), seconds(exposure_s), 100ms)
}

test "a record with over three rows to two exposures isn't used, whatever it shows" (seed: u32) {
  exposure_s = each(0.150001, 0.2, 0.33, 0.8, 1.6)
  blinks: List<(F64, F64)> = each([], [(18.9, 21.3)], [(17.0, 18.5), (21.0, 23.0)], [(0.0, 20.0)])
  expect finding_in(ten_rows_a_second(exposure_s, blinks, seed), exposure_s) is :doubt(:repeated)
}

test "a chord's uncertainties are honest if only some of its exposures are repeated" {
  exposure_s = each(0.103, 0.11, 0.125, 0.14, 0.15)
  shares = chord_coverage(
    500,
    2.0,
    (from, to, seed) => ten_rows_a_second(exposure_s, [(from, to)], seed),
    exposure_s,
  )
  for share in shares { expect share >= 2.0 / 3.0 }
}

test "a clock that's rounded to the millisecond leaves an edge well timed" {
  var record = Camera { frame_time: 1.0 / 30.0 }.film([(-1.01, 1.0)])
  for edit frame in record.frames { frame.time = (frame.time + 500us).round_down(1ms) }
  :blink(blink) = judge(record, forecast, 33333us) else panic("no blink")
  expect sigmas_from(blink.disappearance, -1.01) < 2.0 and blink.disappearance.sigma < 0.005
}
