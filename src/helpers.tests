// Made-up observations, whose truth the tests know.
import random
import ./blink { Blink }
import ./chord { Chord, End, Observation }
import ./edge { Edge }
import ./record { Frame, Record }

pub fn seconds(value: F64) -> Duration {
  Duration.from_float_seconds(value) else panic("the test's times are small")
}

// A camera on a star whose brightness is 100. Times are in seconds.
pub data Camera {
  start: F64 = -8.0,
  end: F64 = 8.0,
  frame_time: F64 = 0.1,
  duty: F64 = 1.0,  // the length of an exposure, as a share of the frame time
  noise: F64 = 5.0,
  depth: F64 = 0.9,
  repeats: Int = 1,   // how many frames in a row have the same noise, as in an integrating camera
  memory: F64 = 0.0,  // how much of the noise carries over to the next, as in slow twinkling
}

// Each of `blinks` says when the star vanishes and when it returns.
pub fn Camera.film(self, blinks: [(F64, F64)], seed: Int = 1) -> Record {
  var rng = random.new(seed)
  count = ((@end - @start) / @frame_time).round().to_int() else panic("the count is small")
  exposure = @duty * @frame_time
  var frames = List<Frame>(), error = 0.0
  for i in 0..=count {
    time = @start + F64(i) * @frame_time
    var hidden = 0.0
    for (from, to) in blinks {
      hidden += max(min(to, time + exposure / 2.0) - max(from, time - exposure / 2.0), 0.0)
    }

    if i % @repeats == 0 {
      error = @memory * error + (1.0 - @memory.powi(2)).sqrt() * rng.normal()
    }

    brightness = 100.0 * (1.0 - @depth * hidden / exposure) + @noise * error
    frames.push(Frame { time: seconds(time), brightness })
  }

  Record { frames }
}

pub fn without(record: Record, from: F64, to: F64) -> Record {
  Record { frames: record.frames.filter(frame => not (from < frame.time.float_seconds() < to)) }
}

// Loses the frames whose numbers `is_lost` picks, and leaves no row for them.
pub fn losing(record: Record, is_lost: fn(Int) -> Bool) -> Record {
  var frames = List<Frame>()
  for i, frame in record.frames {
    if not is_lost(i) { frames.push(frame) }
  }

  Record { frames }
}

// Writes a row at each `interval`, with the brightness of the exposure that was under way.
pub fn repeating(record: Record, exposure: Duration, interval: Duration) -> Record {
  start = record.frames[0].time - exposure / 2
  frames = List.filled_by(exposure * record.frames.size / interval, i => {
    elapsed = interval * i + interval / 2
    Frame { time: start + elapsed, brightness: record.frames[elapsed / exposure].brightness }
  })

  Record { frames }
}

// An ellipse as a textbook gives it: by its center, its whole axes and the long one's angle from x.
pub data Asteroid {
  x: F64 = 3.0,
  y: F64 = -2.0,
  long: F64 = 50.0,
  short: F64 = 30.0,
  angle: F64 = 0.5,
}

// These are spread across the whole of the default asteroid.
pub const five_tracks = [-16.0, -8.0, -1.0, 6.0, 12.0]

// Solves the ellipse's quadratic equation along a track. Returns none for a miss.
pub fn Asteroid.chord(self, track: F64, sigma: F64 = 0.1) -> Chord? {
  (cosine, sine) = (@angle.cos(), @angle.sin())
  (p, q) = (4.0 / @long.powi(2), 4.0 / @short.powi(2))
  height = track - @y
  a = p * cosine * cosine + q * sine * sine
  b = (p - q) * cosine * sine * height
  c = (p * sine * sine + q * cosine * cosine) * height * height - 1.0
  if b * b <= a * c { return none }
  root = (b * b - a * c).sqrt()
  Chord {
    track,
    front: End { x: @x + (root - b) / a, sigma },
    back: End { x: @x - (root + b) / a, sigma },
  }
}

pub fn Asteroid.chords(self, tracks: [F64], sigma: F64 = 0.1) -> List<Chord> {
  tracks.map(track => @chord(track, sigma) else panic("the test's tracks cross the asteroid"))
}

// Each end is mistimed by `sigma`, and is on a bump whose height has the deviation `roughness`.
pub fn Asteroid.rough_chords(
  self,
  tracks: [F64],
  sigma: F64,
  roughness: F64,
  seed: Int,
) -> List<Chord> {
  var rng = random.new(seed)
  var chords = @chords(tracks, sigma)
  for edit line in chords {
    line.front.x = @swollen(roughness * rng.normal(), line).front.x + sigma * rng.normal()
    line.back.x = @swollen(roughness * rng.normal(), line).back.x + sigma * rng.normal()
  }

  chords
}

fn Asteroid.swollen(self, height: F64, line: Chord) -> Chord {
  larger = Asteroid { ..self, long: @long + 2.0 * height, short: @short + 2.0 * height }
  larger.chord(line.track) else line
}

// Returns the chord as a clock would show it that puts it `error` km ahead, and is said to be
// uncertain by `clock_sigma` km.
pub fn mistimed(line: Chord, error: F64, clock_sigma: F64 = 0.0) -> Chord {
  Chord {
    track: line.track,
    front: End { ..line.front, x: line.front.x + error },
    back: End { ..line.back, x: line.back.x + error },
    clock_sigma,
  }
}

// Each chord's clock errs by chance, with the deviation that it states.
pub fn with_clocks(chords: [Chord], sigmas: [F64], seed: Int) -> List<Chord> {
  var rng = random.new(-1 - seed)
  List.filled_by(chords.size, i => mistimed(chords[i], sigmas[i] * rng.normal(), sigmas[i]))
}

// Only the report's table reads a blink's times, so these are placeholders.
pub fn saw_chord(line: Chord, name: Str = "Ash") -> Observation {
  edge = Edge { time: 0s, sigma: 0.01 }
  blink = Blink { disappearance: edge, reappearance: edge }
  Observation { name, track: line.track, finding: :chord(line, blink) }
}

pub fn saw_miss(track: F64, name: Str = "Birch") -> Observation {
  Observation { name, track, finding: :miss }
}
