// Ways to judge one record.
import ../blink { Blink }
import ../chord { Finding, observe }
import ../edge { Edge }
import ../epoch { Epoch }
import ../event { Event, Forecast, Observer, Prediction, Velocity }
import ../record { Record }
import ../sighting { Sighting, judge }
import ./cameras { Camera }

// --- For an event at time 0 ---

pub const forecast = Forecast { start: -3s, end: 3s, duration: 4s, depth: 0.9 }

pub const video_forecast = Forecast { start: -3.5s, end: 3.5s, duration: 4s, depth: 0.9 }

pub fn sight(camera: Camera, blinks: [(F64, F64)], seed: Int = 1) -> Sighting {
  judge(camera.film(blinks, seed), forecast)
}

pub fn blink_in(record: Record) -> Blink {
  :blink(blink) = judge(record, forecast) else panic("no blink was found")
  blink
}

// Returns the error in units of the edge's own uncertainty.
pub fn sigmas_from(edge: Edge, truth: F64) -> F64 {
  (edge.time.float_seconds() - truth).abs() / edge.sigma
}

// --- For an observer in the shadow's path ---

// The shadow moves at 8 km/s toward this bearing. Its observer is 160 km along its path, where it
// passes at 20 s, and 6 km to its left.
pub fn event_toward(degrees: Int) -> Event {
  (ahead, left) = (F64(degrees).to_radians(), F64(degrees - 90).to_radians())
  observer = Observer {
    name: "Ash",
    east_km: 160.0 * ahead.sin() + 6.0 * left.sin(),
    north_km: 160.0 * ahead.cos() + 6.0 * left.cos(),
    record: "ash.csv",
  }

  Event {
    epoch: Epoch.at("0") else panic("0 is a time"),
    velocity: Velocity { east: 8.0 * ahead.sin(), north: 8.0 * ahead.cos() },
    prediction: Prediction { time: "0", uncertainty_s: 1.0, duration_s: 4.0, magnitude_drop: 2.5 },
    observers: [observer],
  }
}

// Before it's widened, the predicted event is from 17 to 23 s.
pub fn finding_in(
  record: Record,
  exposure_s: F64? = none,
  clock_uncertainty_s: F64 = 0.0,
) -> Finding {
  given = event_toward(90)
  observe(given, Observer { ..given.observers[0], exposure_s, clock_uncertainty_s }, record).finding
}

// Returns how often the front, the back and the length of a chord are within their uncertainties,
// in many records. Each is filmed from the times at which its star vanishes and returns.
pub fn chord_coverage(
  record_count: Int,
  duration: F64,
  film: fn(F64, F64, Int) -> Record,
  exposure_s: F64? = none,
) -> List<F64> {
  var counts: List<Int> = [0, 0, 0], chord_count = 0
  for seed in 0..record_count {
    from = 19.0 + (F64(seed) + 0.5) / F64(record_count)
    to = from + duration * (1.0 + F64(seed % 7) / 30.0)
    :chord(line, _) = finding_in(film(from, to, seed), exposure_s) else continue
    chord_count += 1
    if line.front.x.is_near(160.0 - 8.0 * from, line.front.sigma) { counts[0] += 1 }
    if line.back.x.is_near(160.0 - 8.0 * to, line.back.sigma) { counts[1] += 1 }
    if line.length().is_near(8.0 * (to - from), line.length_sigma()) { counts[2] += 1 }
  }

  if 3 * chord_count < 2 * record_count { panic("only {chord_count} records gave a chord") }
  counts.map(count => F64(count) / F64(chord_count))
}
