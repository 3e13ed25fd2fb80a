// The event file: the prediction, the shadow's velocity and where each observer stood.
import json { Json }
import ./epoch { Epoch }
import ./record { FrameTime }

// These ranges are far wider than any real event. They keep the arithmetic finite.
type Kilometers = F64 where -1e6 <= it <= 1e6, "must be within a million km of the origin"
type KmPerSecond = F64 where -1e6 <= it <= 1e6, "must be within a million km/s of 0"
type Seconds = F64 where 0.0 <= it <= 1e6, "must be from 0 to a million seconds"
type Exposure = F64 where 0.0 < it <= 1e6, "must be above 0 and at most a million seconds"
type ClockCorrection = F64 where -86400.0 <= it <= 86400.0, "must be from -86,400 to 86,400 seconds"
type ClockUncertainty = F64 where 0.0 <= it <= 3600.0, "must be from 0 to 3,600 seconds"
type Magnitudes = F64 where 0.0 < it <= 100.0, "must be above 0 and at most 100"
type Name = Text where not it.is_blank(), "can't be blank"

pub data Velocity is Json { east: KmPerSecond, north: KmPerSecond }
  where (east * east + north * north).sqrt() >= 1e-5, "the shadow has to move"

pub data Prediction is Json {
  time: Text,              // when the shadow's center comes nearest to the plane's origin
  uncertainty_s: Seconds,  // how much earlier or later that may be
  duration_s: Seconds,     // how long the star is hidden on the center line
  magnitude_drop: Magnitudes,
} where duration_s > 0.0, "duration_s must be above 0"

pub data Observer {
  name: Name,
  east_km: Kilometers,
  north_km: Kilometers,
  record: Text,
  exposure_s: Exposure? = none,                 // the length of one exposure during the event
  clock_correction_s: ClockCorrection = 0.0,    // what to add to every time in the record
  clock_uncertainty_s: ClockUncertainty = 0.0,  // the standard deviation of the error that's left
  set_aside: Bool = false,                      // whether they're listed, but left out of the fit
}

Observer is Json { null_is_none = false }

data EventFile is Json {
  velocity_km_s: Velocity,
  prediction: Prediction,
  observers: List<Observer>,
}

pub data Event {
  epoch: Epoch,
  velocity: Velocity,
  prediction: Prediction,
  observers: List<Observer>,
}

pub data BadEvent { message: Text }

// What one observer was told to expect. The star may be hidden at any time from `start` to `end`.
pub data Forecast {
  start: Duration,
  end: Duration,
  duration: Duration,
  depth: F64,  // the share of the light that's lost while the star is hidden
}

pub spec fn have_own_records(observers: [Observer]) -> Bool {
  every later in 0..observers.size {
    every earlier in 0..later { observers[earlier].record != observers[later].record }
  }
}

// A path inside the folder has only one spelling, since main refuses any with `.`, `..` or `//`.
fn check_records(observers: [Observer]) {
  claim succeeds == have_own_records(observers)

  var owners = Map<Text, Text>()
  for at, observer in observers {
    // The map holds just the records of the observers who are done.
    invariant every done in observers[..at] { owners.has(done.record) }
    invariant every file, _ in owners {
      any done in observers[..at] { done.record == file }
    }

    if owners.get(observer.record) is some(owner) {
      fail BadEvent {
        message: "{owner} and {observer.name} both give the record {observer.record}",
      }
    }

    owners[observer.record] = observer.name
  }
}

pub fn parse(source: [u8]) -> Event {
  claim if succeeds { have_own_records(result.observers) }

  file = json.decode_strict<EventFile>(source) catch e { fail BadEvent { message: "{e}" } }
  epoch = Epoch.at(file.prediction.time) else fail BadEvent {
    message: "the prediction's time must be HH:MM:SS.sss or a number of seconds",
  }

  if file.observers.is_empty() { fail BadEvent { message: "there are no observers" } }

  var names = Set<Text>()
  for observer in file.observers {
    if names.has(observer.name) {
      fail BadEvent { message: "two observers are named {observer.name}" }
    }

    names.add(observer.name)
  }

  check_records(file.observers)
  Event {
    epoch,
    velocity: file.velocity_km_s,
    prediction: file.prediction,
    observers: file.observers,
  }
}

pub fn Velocity.speed(self) -> F64 {
  claim 1e-5 <= result <= 1.5e6
  claim (result * result - (@east * @east + @north * @north)).abs() <= 1e-14 * result * result

  (@east * @east + @north * @north).sqrt()
}

// Returns a step of 1 km in the direction of motion, as (east, north).
pub fn Velocity.direction(self) -> (F64, F64) {
  claim (result.0 * @speed() - @east).abs() <= 1e-14 * @speed()
  claim (result.1 * @speed() - @north).abs() <= 1e-14 * @speed()
  claim result.0.abs() <= 1.001 and result.1.abs() <= 1.001
  claim (result.0 * result.0 + result.1 * result.1 - 1.0).abs() <= 1e-14

  (@east / @speed(), @north / @speed())
}

// Says that going `ahead` km from the origin in the direction of motion, and then `left` km to the
// left of it, comes within a millimeter of the observer.
pub spec fn Velocity.leads_to(self, observer: Observer, ahead: F64, left: F64) -> Bool {
  (east, north) = @direction()
  (ahead * east - left * north - observer.east_km).abs() <= 5e-7
    and (ahead * north + left * east - observer.north_km).abs() <= 5e-7
}

// The program works in the shadow's own axes: along its motion, and across it, toward its left.
pub fn Velocity.along(self, east: F64, north: F64) -> F64 {
  step = @direction()
  east * step.0 + north * step.1
}

pub fn Velocity.across(self, east: F64, north: F64) -> F64 {
  step = @direction()
  north * step.0 - east * step.1
}

// The shadow's axes lead back to the observer, even after a little more rounding along the path.
pub proof fn axes_lead_back(velocity: Velocity, observer: Observer, ahead: F64) {
  require (ahead - velocity.along(observer.east_km, observer.north_km)).abs() <= 1e-7
  claim velocity.leads_to(observer, ahead, velocity.across(observer.east_km, observer.north_km))

  step = velocity.direction()
  rotation_is_undone(step.0, step.1, observer.east_km, observer.north_km, ahead)
}

proof fn rotation_is_undone(c: F64, s: F64, x: Kilometers, y: Kilometers, along: F64) {
  require c.abs() <= 1.001, s.abs() <= 1.001, (c * c + s * s - 1.0).abs() <= 1e-14
  require (along - (x * c + y * s)).abs() <= 1e-7
  claim (along * c - (y * c - x * s) * s - x).abs() <= 5e-7
  claim (along * s + (y * c - x * s) * c - y).abs() <= 5e-7
}

// Turns a place in the shadow's axes back into (east, north).
pub fn Velocity.to_plane(self, along: F64, across: F64) -> (F64, F64) {
  ((along * @east - across * @north) / @speed(), (along * @north + across * @east) / @speed())
}

// Returns the direction of motion, in degrees east of north.
pub fn Velocity.heading(self) -> F64 { F64.atan2(@east, @north).to_degrees() }

// Returns how far to the left of the origin an observer's line through the shadow runs, in km.
pub fn Event.track(self, observer: Observer) -> F64 {
  @velocity.across(observer.east_km, observer.north_km)
}

// Returns when the shadow's center should pass an observer, in seconds since the predicted time.
// It reaches one who stands farther along its path later.
pub fn Event.passing_time(self, observer: Observer) -> F64 {
  // By then the shadow has moved to be abreast of the observer, who is their track to its left.
  claim @velocity.leads_to(observer, @velocity.speed() * result, @track(observer))
  claim result.abs() <= 3e11

  along = @velocity.along(observer.east_km, observer.north_km)
  prove along.abs() <= 2.1e6
  seconds = along / @velocity.speed()
  proof axes_lead_back(@velocity, observer, @velocity.speed() * seconds)
  seconds
}

fn from_seconds(seconds: F64) -> Duration {
  require seconds.abs() <= 4e11
  claim (result.float_seconds() - seconds).abs() <= 6e-7 + 1e-15 * seconds.abs()
  claim if seconds == 0.0 { result == 0s }

  Duration.from_float_seconds(seconds) else panic("the event's ranges keep every time in range")
}

// Times are kept to the microsecond, so that's also the shortest exposure.
pub fn Observer.exposure(self) -> FrameTime? {
  claim (result is none) == (@exposure_s is none)
  claim if result is some(length) and @exposure_s is some(stated) {
    (length.float_seconds() - stated).abs() <= 1e-6
  }

  max(from_seconds(try @exposure_s), 1us)
}

// Returns the epoch that reads an observer's times with their clock's correction added.
pub fn Event.epoch_of(self, observer: Observer) -> Epoch {
  @epoch.on_slow_clock(from_seconds(observer.clock_correction_s))
}

// Says that `start` is when the earliest blink that the prediction allows would begin, and `end`
// when the latest would finish. That's to a microsecond, or for a time that's years off, to 14
// digits.
pub spec fn Prediction.spans(self, passing_time: F64, start: Duration, end: Duration) -> Bool {
  earliest = passing_time - @uncertainty_s - @duration_s / 2.0
  latest = passing_time + @uncertainty_s + @duration_s / 2.0
  tolerance = 1e-6 + 1e-14 * passing_time.abs()
  (start.float_seconds() - earliest).abs() <= tolerance
    and (end.float_seconds() - latest).abs() <= tolerance
}

fn Prediction.around(self, passing_time: F64) -> (Duration, Duration) {
  require passing_time.abs() <= 3e11
  claim @spans(passing_time, result.0, result.1)

  margin = @duration_s / 2.0 + @uncertainty_s
  (from_seconds(passing_time - margin), from_seconds(passing_time + margin))
}

// Returns what an observer would expect if their clock were certain.
pub fn Event.forecast(self, observer: Observer) -> Forecast {
  claim @prediction.spans(@passing_time(observer), result.start, result.end)
  claim (result.duration.float_seconds() - @prediction.duration_s).abs() <= 1e-6

  (start, end) = @prediction.around(@passing_time(observer))
  Forecast {
    start,
    end,
    duration: from_seconds(@prediction.duration_s),
    depth: 1.0 - F64.pow(10.0, -0.4 * @prediction.magnitude_drop),
  }
}

// So a miss in that forecast is a miss for the same observer with no clock uncertainty.
pub proof fn forecast_ignores_clock(given: Event, observer: Observer) {
  spec certain = Observer { ..observer, clock_uncertainty_s: 0.0 }
  claim identical(given.forecast(certain), given.forecast(observer))
  claim certain.exposure() == observer.exposure()
}

// An uncertain clock widens the predicted event by three times its uncertainty at each end.
pub fn Event.widened_forecast(self, observer: Observer) -> Forecast {
  spec plain = @forecast(observer)
  spec gain = result.end - plain.end
  claim plain.start - result.start == gain and gain >= 0s
  claim (gain.float_seconds() - 3.0 * observer.clock_uncertainty_s).abs() <= 1e-6
  claim result.duration == plain.duration and identical(result.depth, plain.depth)
  claim if observer.clock_uncertainty_s == 0.0 { identical(result, plain) }

  forecast = @forecast(observer)
  margin = from_seconds(3.0 * observer.clock_uncertainty_s)
  prove if observer.clock_uncertainty_s == 0.0 { margin == 0s }
  Forecast { ..forecast, start: forecast.start - margin, end: forecast.end + margin }
}
