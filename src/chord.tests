import random
import ./epoch { Epoch }
import ./event { Prediction, Velocity }
import ./helpers { Camera, losing, repeating, seconds, without }

test "an observer's place and the shadow's velocity put the chord in the shadow's axes" {
  given = event.parse("""
    \{
      "velocity_km_s": \{ "east": 3, "north": 4 },
      "prediction": \{ "time": "0", "uncertainty_s": 1, "duration_s": 4, "magnitude_drop": 2.5 },
      "observers": [\{ "name": "Ash", "east_km": -2, "north_km": 14, "record": "ash.csv" }]
    }
    """)

  // Ash is 10 km along the path, where the shadow's center passes at 2 s, and 10 km to its left.
  record = Camera { end: 12.0, noise: 0.0 }.film([(0.5, 3.0)])
  :chord(chord, _) = observe(given, given.observers[0], record).finding else panic("no chord")
  expect chord.track == 10.0
  expect chord.front.x.is_near(7.5, 0.01) and chord.back.x.is_near(-5.0, 0.01)
  expect chord.length().is_near(12.5, 0.01) and 0.0 < chord.length_sigma() < 0.01
}

// The shadow moves at 8 km/s toward this bearing. Its observer is 160 km along its path, where it
// passes at 20 s, and 6 km to its left.
fn event_toward(degrees: Int) -> Event {
  (ahead, left) = (F64(degrees).to_radians(), F64(degrees - 90).to_radians())
  observer = Observer {
    name: "Ash",
    east_km: 160.0 * ahead.sin() + 6.0 * left.sin(),
    north_km: 160.0 * ahead.cos() + 6.0 * left.cos(),
    record: "ash.csv",
  }

  Event {
    epoch: Epoch.at("0") else panic("0 is a time"),
    velocity: Velocity { east: 8.0 * ahead.sin(), north: 8.0 * ahead.cos() },
    prediction: Prediction { time: "0", uncertainty_s: 1.0, duration_s: 4.0, magnitude_drop: 2.5 },
    observers: [observer],
  }
}

test "a chord is the same whichever way the shadow moves" {
  given = event_toward(30 * each(0..12))
  record = Camera { start: 10.0, end: 30.0 }.film([(19.0, 21.5)])
  seen = observe(given, given.observers[0], record)
  :chord(chord, blink) = seen.finding else panic("no chord")
  expect seen.track.is_near(6.0, 1e-9) and chord.track == seen.track
  expect chord.front.x.is_near(8.0, 0.1) and chord.back.x.is_near(-12.0, 0.1)
  expect chord.front.sigma.is_near(8.0 * blink.disappearance.sigma, 1e-9)
}

test "a gap spoils a miss in the observer's own predicted event, and not in the origin's" {
  given = event_toward(each(20, 160, 250))
  (lost, is_miss) = each((0.0, true), (16.8, true), (17.0, false), (23.0, false), (23.2, true))
  record = without(Camera { end: 30.0 }.film([]), lost - 0.05, lost + 0.05)
  expect (observe(given, given.observers[0], record).finding is :miss) == is_miss
}

// Before it's widened, the predicted event is from 17 to 23 s.
fn finding_in(record: Record, exposure_s: F64? = none, clock_uncertainty_s: F64 = 0.0) -> Finding {
  given = event_toward(90)
  observe(given, Observer { ..given.observers[0], exposure_s, clock_uncertainty_s }, record).finding
}

// Returns how often the front, the back and the length of a chord are within their uncertainties,
// in many records. Each is filmed from the times at which its star vanishes and returns.
fn chord_coverage(
  record_count: Int,
  duration: F64,
  film: fn(F64, F64, Int) -> Record,
  exposure_s: F64? = none,
) -> List<F64> {
  var counts: List<Int> = [0, 0, 0], chord_count = 0
  for seed in 0..record_count {
    from = 19.0 + (F64(seed) + 0.5) / F64(record_count)
    to = from + duration * (1.0 + F64(seed % 7) / 30.0)
    :chord(line, _) = finding_in(film(from, to, seed), exposure_s) else continue
    chord_count += 1
    if line.front.x.is_near(160.0 - 8.0 * from, line.front.sigma) { counts[0] += 1 }
    if line.back.x.is_near(160.0 - 8.0 * to, line.back.sigma) { counts[1] += 1 }
    if line.length().is_near(8.0 * (to - from), line.length_sigma()) { counts[2] += 1 }
  }

  if 3 * chord_count < 2 * record_count { panic("only {chord_count} records gave a chord") }
  counts.map(count => F64(count) / F64(chord_count))
}

test "a chord's uncertainties are honest, whatever the blink's length and true depth" {
  camera = Camera { start: 15.0, end: 25.0, noise: 4.0, depth: each(0.7, 0.9, 1.0) }
  shares =
    chord_coverage(300, each(0.2, 0.3, 0.5), (from, to, seed) => camera.film([(from, to)], seed))
  for share in shares { expect share >= 2.0 / 3.0 }
}

test "a chord's uncertainties are honest if the star vanishes anywhere in a gap" {
  camera = Camera { start: 16.0, end: 24.0, frame_time: each(0.02, 0.1), noise: 2.0 }
  shares = chord_coverage(
    1000,
    2.0,
    (from, to, seed) => without(camera.film([(from, to)], seed), 18.99, 20.01),
  )
  for share in shares { expect share >= 2.0 / 3.0 }
}

test "no pattern of lost frames is a miss, if the exposure is given" {
  // Each of the pattern's bits says whether to lose one frame in every six.
  pattern = each(1..64)
  camera = Camera { start: 10.0, end: 30.0, frame_time: 0.04 }
  record = losing(camera.film([]), i => ((pattern >> (i % 6)) & 1) == 1)
  expect finding_in(record, 0.04) is :doubt(:gap(_))
}

// Returns `count` choices of whether to lose a frame, each with this chance.
fn chance_losses(count: Int, chance: F64, seed: Int) -> List<Bool> {
  var rng = random.new(-1 - seed)
  List.filled_by(count, _ => rng.float() < chance)
}

test "a chord's uncertainties are honest however frames are lost, if the exposure is given" {
  camera = Camera { start: 12.0, end: 28.0, noise: each(1.0, 10.0) }
  kind = each(0..4)
  shares = chord_coverage(1000, 2.0, exposure_s: 0.1, (from, to, seed) => {
    by_chance = chance_losses(161, 0.6, seed)
    losing(
      camera.film([(from, to)], seed),
      i => [i % 5 is 1 | 3, i % 2 == 1, i % 5 != 0, by_chance[i]][kind],
    )
  })

  for share in shares { expect share >= 2.0 / 3.0 }
}

test "a chord's uncertainties are honest if the camera is mostly idle, in noise or a brief blink" {
  (noise, depth, duration) = each((15.0, 0.9, 2.0), (2.0, 0.7, 0.4))
  camera = Camera { start: 15.0, end: 25.0, frame_time: 0.2, duty: each(0.1, 0.3), noise, depth }
  shares = chord_coverage(
    1000,
    duration,
    (from, to, seed) => camera.film([(from, to)], seed),
    camera.frame_time * camera.duty,
  )
  expect shares.all(share => share >= 2.0 / 3.0)
}

// Films exposures of this length, and writes ten rows a second.
fn ten_rows_a_second(exposure_s: F64, blinks: [(F64, F64)], seed: Int) -> Record {
  camera = Camera {
    start: 12.0 + F64(seed % 97) / 97.0,
    end: 28.0,
    frame_time: exposure_s,
    noise: 2.0,
  }

  repeating(camera.film(blinks, seed), seconds(exposure_s), 100ms)
}

test "a record with over three rows to two exposures isn't used, whatever it shows" (seed: u32) {
  exposure_s = each(0.150001, 0.2, 0.33, 0.8, 1.6)
  blinks: List<(F64, F64)> = each([], [(18.9, 21.3)], [(17.0, 18.5), (21.0, 23.0)], [(0.0, 20.0)])
  expect finding_in(ten_rows_a_second(exposure_s, blinks, seed), exposure_s) is :doubt(:repeated)
}

test "a chord's uncertainties are honest if only some of its exposures are repeated" {
  exposure_s = each(0.103, 0.11, 0.125, 0.14, 0.15)
  shares = chord_coverage(
    500,
    2.0,
    (from, to, seed) => ten_rows_a_second(exposure_s, [(from, to)], seed),
    exposure_s,
  )
  for share in shares { expect share >= 2.0 / 3.0 }
}

test "a gap spoils a miss within three clock uncertainties of the predicted event" {
  (lost, is_miss) = each((15.3, true), (15.5, false), (24.5, false), (24.7, true))
  record = without(Camera { end: 30.0 }.film([]), lost - 0.05, lost + 0.05)
  expect (finding_in(record, clock_uncertainty_s: 0.5) is :miss) == is_miss
}

test "a record that lies wholly inside its widened event still gives its chord" {
  record = Camera { start: 13.0, end: 27.0 }.film([(19.0, 21.5)])
  :chord(line, _) =
    finding_in(record, clock_uncertainty_s: each(60.0, 3600.0)) else panic("no chord")
  expect line.length().is_near(20.0, 0.2) and line.length_sigma() < 0.1
}

test "slower frames in the widened event don't hide a gap in the plain one" {
  fast = Camera { start: 0.0, end: 40.0, frame_time: 0.05 }.film([])
  record = losing(fast, i => i == 401 or (i % 2 == 1 and not (340 <= i <= 460)))
  expect finding_in(record, clock_uncertainty_s: each(0.0, 3.0)) is :doubt(:gap(_))
}

test "steadier light in the widened event doesn't make a miss of a noisy record" (seed: u32) {
  var record = Camera { start: -60.0, end: 100.0, noise: 2.0 }.film([], seed)
  for i in 700..900 {
    record.frames[i].brightness += [0.0, -45.0, 0.0, 45.0][i % 4]
  }

  expect finding_in(record, clock_uncertainty_s: each(0.0, 1.0, 3.0)) is :doubt(:too_noisy)
}

// Multiplies the brightness of the frames from `time` on, going forward or back, by these factors.
fn scaled(take record: Record, time: F64, direction: Int, factors: [F64]) -> Record {
  at = record.frames.find_where(frame => frame.time >= seconds(time))
    else panic("it's in the record")
  for i, factor in factors { record.frames[at + direction * i].brightness *= factor }
  record
}

test "a chord's uncertainties are honest, whatever the light does beside a gap that hides an edge" {
  camera = Camera { start: 16.0, end: 25.0, noise: each(0.0, 0.5) }
  is_dark_side = each(false, true)
  losses: List<F64> =
    each([0.03, 0.03, 0.03], [0.1, 0.075, 0.05, 0.025], [0.15, 0.03], [0.3, 0.3], [0.5, 0.5, 0.5])
  is_return = each(false, true)

  // The star vanishes or returns between 19 and 20 s. A loss on the dark side is a gain of light.
  factors = losses.map(loss => if is_dark_side { 1.0 + 3.0 * losses[0] } else { 1.0 - loss })
  (beside, direction) = if is_return == is_dark_side { (18.9, -1) } else { (20.1, 1) }
  var within = 0
  for seed in 0..100 {
    truth = 18.95 + 1.1 * (F64(seed) + 0.5) / 100.0
    whole = camera.film([if is_return { (17.3, truth) } else { (truth, 21.7) }], seed)
    record = without(scaled(whole, beside, direction, factors), 18.95, 20.05)
    :chord(line, _) = finding_in(record) else panic("no chord")
    end = if is_return { line.back } else { line.front }
    if end.x.is_near(160.0 - 8.0 * truth, end.sigma) { within += 1 }
  }

  expect within >= 67
}

test "a chord's uncertainties are honest if an edge is among dim frames beside a gap" {
  camera = Camera { start: 15.0, end: 25.0, noise: each(0.0, 1.0) }
  (gap_start, gap_end) = each((19.05, 20.95), (21.35, 22.5))
  var within = 0
  for seed in 0..100 {
    truth = 20.95 + 0.1 * (F64(seed) + 0.5) / 100.0
    dimmed = scaled(camera.film([(17.5, truth)], seed), 21.0, 1, [0.95; 4])
    :chord(line, _) = finding_in(without(dimmed, gap_start, gap_end)) else panic("no chord")
    if line.back.x.is_near(160.0 - 8.0 * truth, line.back.sigma) { within += 1 }
  }

  expect within >= 67
}

test "one partly dark frame after a gap is still the edge itself" {
  truth = each(20.97, 21.0, 21.03)
  record = Camera { start: 15.0, end: 25.0, noise: each(0.0, 1.0) }.film([(17.5, truth)])
  :chord(line, _) = finding_in(without(record, 19.05, 20.95)) else panic("no chord")
  expect line.back.x.is_near(160.0 - 8.0 * truth, 0.05) and line.back.sigma < 0.05
}

test "a frozen run in the widened event doesn't replace the plain event's reason" {
  var record = Camera { start: -60.0, end: 100.0, noise: 2.0 }.film([])
  for i in 700..900 {
    record.frames[i].brightness += [0.0, -45.0, 0.0, 45.0][i % 4]
  }

  for i in 685..700 { record.frames[i].brightness = 100.0 }

  given = event_toward(90)
  widened = given.widened_forecast(Observer { ..given.observers[0], clock_uncertainty_s: 3.0 })
  expect sighting.judge(record, widened) is :doubt(:frozen(_))
  expect finding_in(record, clock_uncertainty_s: 3.0) is :doubt(:too_noisy)
}
