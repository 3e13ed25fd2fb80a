// The event file: the prediction, the shadow's velocity and where each observer stood.
import json { Json }
import ./epoch { Epoch }

// These ranges are far wider than any real event. They keep the arithmetic finite.
type Kilometers = F64 where -1e6 <= it <= 1e6, "must be within a million km of the origin"
type KmPerSecond = F64 where -1e6 <= it <= 1e6, "must be within a million km/s of 0"
type Seconds = F64 where 0.0 <= it <= 1e6, "must be from 0 to a million seconds"
type Magnitudes = F64 where 0.0 < it <= 100.0, "must be above 0 and at most 100"
type Name = Text where not it.is_blank(), "can't be blank"

pub data Velocity is Json { east: KmPerSecond, north: KmPerSecond }
  where east.hypot(north) >= 1e-5, "the shadow has to move"

pub data Prediction is Json {
  time: Text,              // when the shadow's center comes nearest to the plane's origin
  uncertainty_s: Seconds,  // how much earlier or later that may be
  duration_s: Seconds,     // how long the star is hidden on the center line
  magnitude_drop: Magnitudes,
} where duration_s > 0.0, "duration_s must be above 0"

pub data Observer is Json { name: Name, east_km: Kilometers, north_km: Kilometers, record: Text }

data EventFile is Json {
  velocity_km_s: Velocity,
  prediction: Prediction,
  observers: List<Observer>,
}

pub data Event {
  epoch: Epoch,
  velocity: Velocity,
  prediction: Prediction,
  observers: List<Observer>,
}

pub data BadEvent { message: Text }

// What one observer was told to expect. The star may be hidden at any time from `start` to `end`.
pub data Forecast {
  start: Duration,
  end: Duration,
  duration: Duration,
  depth: F64,  // the share of the light that's lost while the star is hidden
}

pub fn parse(source: [u8]) -> Event {
  file = json.decode_strict<EventFile>(source) catch e { fail BadEvent { message: "{e}" } }
  epoch = Epoch.at(file.prediction.time) else fail BadEvent {
    message: "the prediction's time must be HH:MM:SS.sss or a number of seconds",
  }

  if file.observers.is_empty() { fail BadEvent { message: "there are no observers" } }

  var names = Set<Text>()
  for observer in file.observers {
    if names.has(observer.name) {
      fail BadEvent { message: "two observers are named {observer.name}" }
    }

    names.add(observer.name)
  }

  Event {
    epoch,
    velocity: file.velocity_km_s,
    prediction: file.prediction,
    observers: file.observers,
  }
}

pub fn Velocity.speed(self) -> F64 { @east.hypot(@north) }

// The program works in the shadow's own axes: along its motion, and across it, toward its left.
pub fn Velocity.along(self, east: F64, north: F64) -> F64 {
  (east * @east + north * @north) / @speed()
}

pub fn Velocity.across(self, east: F64, north: F64) -> F64 {
  (north * @east - east * @north) / @speed()
}

// Turns a place in the shadow's axes back into (east, north).
pub fn Velocity.to_plane(self, along: F64, across: F64) -> (F64, F64) {
  ((along * @east - across * @north) / @speed(), (along * @north + across * @east) / @speed())
}

// Returns the direction of motion, in degrees east of north.
pub fn Velocity.heading(self) -> F64 { F64.atan2(@east, @north).to_degrees() }

// Returns how far to the left of the origin an observer's line through the shadow runs, in km.
pub fn Event.track(self, observer: Observer) -> F64 {
  @velocity.across(observer.east_km, observer.north_km)
}

fn from_seconds(seconds: F64) -> Duration {
  Duration.from_float_seconds(seconds) else panic("the event's ranges keep every time in range")
}

// The shadow reaches an observer who stands farther along its path later.
pub fn Event.forecast(self, observer: Observer) -> Forecast {
  middle = @velocity.along(observer.east_km, observer.north_km) / @velocity.speed()
  margin = @prediction.duration_s / 2.0 + @prediction.uncertainty_s
  Forecast {
    start: from_seconds(middle - margin),
    end: from_seconds(middle + margin),
    duration: from_seconds(@prediction.duration_s),
    depth: 1.0 - F64.pow(10.0, -0.4 * @prediction.magnitude_drop),
  }
}
