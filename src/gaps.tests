// A record with a gap is never a miss, but it may still give a chord. exposure.tests has more on
// lost frames, and clocks.tests on gaps in a widened event.
import server/scenarios
import ./chord { observe }
import ./event { Forecast }
import ./helpers/cameras { Camera, in_tenths, seconds, without }
import ./helpers/judging { blink_in, chord_coverage, event_toward, finding_in, forecast }
import ./helpers/nights { Report, Station, alone, at_zero, watched }
import ./main
import ./record { Frame, FrameTime, Gap, Record }
import ./sighting { judge }

// --- What counts as a gap ---

const short_event = Forecast { start: 2s, end: 6s, duration: 2s, depth: 0.9 }

fn frames_at(milliseconds: [Int]) -> Record {
  Record { frames: milliseconds.map(ms => Frame { time: Duration.from_ms(ms), brightness: 1.0 }) }
}

fn gap_in(record: Record, exposure: FrameTime? = none) -> Gap? {
  frame_time = record.frame_time(short_event) else panic("the test gives two rows")
  record.find_gap(short_event, frame_time, exposure else frame_time)
}

test "a lost frame is a gap only if the predicted event was under way" {
  lost = each(1..=8)
  record = frames_at(List.filled_by(10, i => i * 1000).filter(ms => ms != lost * 1000))
  if 2 <= lost <= 6 {
    expect gap_in(record) == Gap { start: 1s * (lost - 1), end: 1s * (lost + 1) }
  } else {
    expect gap_in(record) is none
  }
}

test "a record that starts late or ends early has a gap" {
  expect gap_in(frames_at([3000, 4000, 5000, 6000])) == Gap { start: 2s, end: 3s }
  expect gap_in(frames_at([2000, 3000, 4000, 5000])) == Gap { start: 5s, end: 6s }
  expect gap_in(frames_at([0, 1000])) == Gap { start: 2s, end: 6s }
  expect gap_in(frames_at([8000, 9000])) == Gap { start: 2s, end: 6s }
}

test "jitter of up to half a frame isn't a gap" {
  expect gap_in(frames_at([1000, 2000, 3000, 4500, 5000, 6000, 7000])) is none
  expect gap_in(frames_at([1000, 2000, 3000, 4501, 5000, 6000, 7000])) is not none
}

test "frames that are more than one and a half exposures apart are a gap" {
  record = frames_at(List.filled_by(12, i => i * 600))
  expect gap_in(record, 400ms) is none
  expect gap_in(record, 399999us) == Gap { start: 1.8s, end: 2.4s }
}

test "a dropped frame is a gap, however close its neighbors are" {
  record = Record { ..frames_at([1000, 2000, 3000, 4000, 5000, 6000]), dropped: [3.5s] }
  expect gap_in(record) is not none
}

test "slower frames elsewhere don't hide a gap" {
  slow = List.filled_by(30, i => (i - 30) * 2000)
  record = frames_at(slow + [0, 2000, 2500, 3000, 4500, 5000, 5500, 6000])
  expect gap_in(record) == Gap { start: 3s, end: 4.5s }
}

expect frames_at([5]).frame_time(short_event) is none
expect judge(Record { frames: [] }, forecast) == :doubt(:gap(Gap { start: -3s, end: 3s }))

// --- A gap spoils a miss ---

test "a blink that falls in a gap isn't a miss" {
  record = without(Camera {}.film([(0.0, 1.0)]), -0.15, 1.15)
  expect judge(record, forecast) == :doubt(:gap(Gap { start: -0.2s, end: 1.2s }))
}

test "losing any one frame of the predicted event spoils a miss" {
  lost = F64(each(-30..=30)) / 10.0
  expect judge(without(Camera {}.film([]), lost - 0.05, lost + 0.05), forecast) is :doubt(:gap(_))
}

test "a miss stands with a gap before the event, or with a cosmic ray" {
  expect judge(without(Camera {}.film([]), -6.0, -3.5), forecast) is :miss

  var record = Camera {}.film([])
  record.frames[each(80, 110)].brightness = 1e5
  expect judge(record, forecast) is :miss
}

test "a gap spoils a miss in the observer's own predicted event, and not in the origin's" {
  given = event_toward(each(20, 160, 250))
  (lost, is_miss) = each((0.0, true), (16.8, true), (17.0, false), (23.0, false), (23.2, true))
  record = without(Camera { end: 30.0 }.film([]), lost - 0.05, lost + 0.05)
  expect (observe(given, given.observers[0], record).finding is :miss) == is_miss
}

test "a miss between the chords refuses the outline, unless its record has a gap" with scenarios {
  scenarios.run(main.main, autostart: false, () => {
    stations = [watched("Ash", -14.0), watched("Birch", 0.0), watched("Dogwood", 11.0)]
    miss = at_zero.saw("Cedar", 5.0, [])
    expected = """
      From 3 chords and 1 miss: only a minimum size.
      There's no acceptable outline, because Cedar's miss lies among the chords.
      Minimum size  41.902 ± 0.072 km
      """
    expect at_zero.report(stations + [miss]).outcome() == (1, expected)

    broken = Station { ..miss, record: without(miss.record, 2.85, 2.95) }
    Report { exit_code, summary, .. } = at_zero.report(stations + [broken])
    expect exit_code == 0 and summary.starts_with("From 3 chords and 0 misses: an ellipse.")
  })
}

// --- An edge in a gap ---

test "an edge in a gap could be anywhere in it" {
  blink = blink_in(without(Camera {}.film([(-1.0, 1.0)]), -1.55, -0.35))
  expect (blink.disappearance.time + 0.95s).abs() < 10ms
  expect blink.disappearance.sigma.is_near(1.2 * 0.68 / 2.0, 0.01)
  expect blink.reappearance.sigma < 0.01
}

test "an edge's uncertainty spans two thirds of the gap that it's in" {
  blink = blink_in(without(Camera {}.film([(-1.0, 1.0)]), -1.55, -0.35))
  expect 2.0 * blink.disappearance.sigma >= 1.2 * 2.0 / 3.0
}

test "a chord's uncertainties are honest if the star vanishes anywhere in a gap" {
  camera = Camera { start: 16.0, end: 24.0, frame_time: each(0.02, 0.1), noise: 2.0 }
  shares = chord_coverage(
    1000,
    2.0,
    (from, to, seed) => without(camera.film([(from, to)], seed), 18.99, 20.01),
  )
  for share in shares { expect share >= 2.0 / 3.0 }
}

// --- Dim frames beside a gap ---

test "one partly dark frame after a gap is still the edge itself" {
  truth = each(20.97, 21.0, 21.03)
  record = Camera { start: 15.0, end: 25.0, noise: each(0.0, 1.0) }.film([(17.5, truth)])
  :chord(line, _) = finding_in(without(record, 19.05, 20.95)) else panic("no chord")
  expect line.back.x.is_near(160.0 - 8.0 * truth, 0.05) and line.back.sigma < 0.05
}

// The rows from 99.6 to 103.4 s are missing, and the star returns among them.
fn dim_after_gap(at: Int, dim: F64) -> F64 {
  if 980 <= at < 1000 { 100.0 } else if 1035 <= at < 1038 { dim } else { 1000.0 }
}

test "dim frames beside a gap leave an edge in the gap's middle" with scenarios {
  scenarios.run(main.main, autostart: false, () => {
    dim = each(1000.0, 980.0, 900.0, 700.0)
    returns = without(in_tenths(900, 1100, at => dim_after_gap(at, dim)), 99.55, 103.45)
    expect alone(returns).verdict() == "97.950 ± 0.001 to 101.500 ± 1.327, a chord of 36 ± 13 km"

    vanishes = without(in_tenths(900, 1100, at => dim_after_gap(2000 - at, dim)), 96.55, 100.45)
    expect alone(vanishes).verdict() == "98.500 ± 1.327 to 102.050 ± 0.001, a chord of 36 ± 13 km"
  })
}

// Multiplies the brightness of the frames from `time` on, going forward or back, by these factors.
fn scaled(take record: Record, time: F64, direction: Int, factors: [F64]) -> Record {
  at = record.frames.find_where(frame => frame.time >= seconds(time))
    else panic("it's in the record")
  for i, factor in factors { record.frames[at + direction * i].brightness *= factor }
  record
}

test "a chord's uncertainties are honest, whatever the light does beside a gap that hides an edge" {
  camera = Camera { start: 16.0, end: 25.0, noise: each(0.0, 0.5) }
  is_dark_side = each(false, true)
  losses: List<F64> =
    each([0.03, 0.03, 0.03], [0.1, 0.075, 0.05, 0.025], [0.15, 0.03], [0.3, 0.3], [0.5, 0.5, 0.5])
  is_return = each(false, true)

  // The star vanishes or returns between 19 and 20 s. A loss on the dark side is a gain of light.
  factors = losses.map(loss => if is_dark_side { 1.0 + 3.0 * losses[0] } else { 1.0 - loss })
  (beside, direction) = if is_return == is_dark_side { (18.9, -1) } else { (20.1, 1) }
  var within = 0
  for seed in 0..100 {
    truth = 18.95 + 1.1 * (F64(seed) + 0.5) / 100.0
    whole = camera.film([if is_return { (17.3, truth) } else { (truth, 21.7) }], seed)
    record = without(scaled(whole, beside, direction, factors), 18.95, 20.05)
    :chord(line, _) = finding_in(record) else panic("no chord")
    end = if is_return { line.back } else { line.front }
    if end.x.is_near(160.0 - 8.0 * truth, end.sigma) { within += 1 }
  }

  expect within >= 67
}

test "a chord's uncertainties are honest if an edge is among dim frames beside a gap" {
  camera = Camera { start: 15.0, end: 25.0, noise: each(0.0, 1.0) }
  (gap_start, gap_end) = each((19.05, 20.95), (21.35, 22.5))
  var within = 0
  for seed in 0..100 {
    truth = 20.95 + 0.1 * (F64(seed) + 0.5) / 100.0
    dimmed = scaled(camera.film([(17.5, truth)], seed), 21.0, 1, [0.95; 4])
    :chord(line, _) = finding_in(without(dimmed, gap_start, gap_end)) else panic("no chord")
    if line.back.x.is_near(160.0 - 8.0 * truth, line.back.sigma) { within += 1 }
  }

  expect within >= 67
}
