// Made-up chords and misses, whose truth the tests know.
import random
import ../blink { Blink }
import ../chord { Chord, End, Observation }
import ../conclusion { Conclusion, conclude }
import ../edge { Edge }
import ../event { Velocity }

// An ellipse as a textbook gives it: by its center, its whole axes and the long one's angle from x.
pub data Asteroid {
  x: F64 = 3.0,
  y: F64 = -2.0,
  long: F64 = 50.0,
  short: F64 = 30.0,
  angle: F64 = 0.5,
}

pub const round = Asteroid { long: 40.0, short: 40.0 }

// These are spread across the whole of the default asteroid.
pub const five_tracks = [-16.0, -8.0, -1.0, 6.0, 12.0]

// Solves the ellipse's quadratic equation along a track. Returns none for a miss.
pub fn Asteroid.chord(self, track: F64, sigma: F64 = 0.1) -> Chord? {
  (cosine, sine) = (@angle.cos(), @angle.sin())
  (p, q) = (4.0 / @long.powi(2), 4.0 / @short.powi(2))
  height = track - @y
  a = p * cosine * cosine + q * sine * sine
  b = (p - q) * cosine * sine * height
  c = (p * sine * sine + q * cosine * cosine) * height * height - 1.0
  if b * b <= a * c { return none }
  root = (b * b - a * c).sqrt()
  Chord {
    track,
    front: End { x: @x + (root - b) / a, sigma },
    back: End { x: @x - (root + b) / a, sigma },
  }
}

pub fn Asteroid.chords(self, tracks: [F64], sigma: F64 = 0.1) -> List<Chord> {
  tracks.map(track => @chord(track, sigma) else panic("the test's tracks cross the asteroid"))
}

// Each end is mistimed by `sigma`, and is on a bump whose height has the deviation `roughness`.
pub fn Asteroid.rough_chords(
  self,
  tracks: [F64],
  sigma: F64,
  roughness: F64,
  seed: Int,
) -> List<Chord> {
  var rng = random.new(seed)
  var chords = @chords(tracks, sigma)
  for edit line in chords {
    line.front.x = @swollen(roughness * rng.normal(), line).front.x + sigma * rng.normal()
    line.back.x = @swollen(roughness * rng.normal(), line).back.x + sigma * rng.normal()
  }

  chords
}

fn Asteroid.swollen(self, height: F64, line: Chord) -> Chord {
  larger = Asteroid { ..self, long: @long + 2.0 * height, short: @short + 2.0 * height }
  larger.chord(line.track) else line
}

// Returns the chord as a clock would show it that puts it `error` km ahead, and is said to be
// uncertain by `clock_sigma` km.
pub fn mistimed(line: Chord, error: F64, clock_sigma: F64 = 0.0) -> Chord {
  Chord {
    track: line.track,
    front: End { ..line.front, x: line.front.x + error },
    back: End { ..line.back, x: line.back.x + error },
    clock_sigma,
  }
}

// Each chord's clock errs by chance, with the deviation that it states.
pub fn with_clocks(chords: [Chord], sigmas: [F64], seed: Int) -> List<Chord> {
  var rng = random.new(-1 - seed)
  List.filled_by(chords.size, i => mistimed(chords[i], sigmas[i] * rng.normal(), sigmas[i]))
}

pub fn level_chord(track: F64, back: F64, front: F64) -> Chord {
  Chord { track, front: End { x: front, sigma: 0.1 }, back: End { x: back, sigma: 0.1 } }
}

// Three chords of a thin asteroid, whose middle one is 48 km long.
pub fn thin_chords(spread: F64) -> List<Chord> {
  side = spread / 2.0
  [level_chord(-side, -12.0, 12.0), level_chord(0.0, -24.0, 24.0), level_chord(side, -12.0, 12.0)]
}

// Only the report's table reads a blink's times, so these are placeholders.
pub fn saw_chord(line: Chord, name: Str = "Ash") -> Observation {
  edge = Edge { time: 0s, sigma: 0.01 }
  blink = Blink { disappearance: edge, reappearance: edge }
  Observation { name, track: line.track, finding: :chord(line, blink) }
}

pub fn saw_miss(track: F64, name: Str = "Birch") -> Observation {
  Observation { name, track, finding: :miss }
}

pub const motion = Velocity { east: 12.0, north: 5.0 }

pub fn conclude_from(chords: [Chord], misses: [F64] = []) -> Conclusion {
  conclude(chords.map(line => saw_chord(line)) + misses.map(track => saw_miss(track)), motion)
}
