// Looks for the one clock that's worth checking. The middles of an ellipse's chords lie on a
// straight line, so this needs no fit.
import math
import ./chord { Chord, Observation, chords_in }

// A chord is firm if its middle is uncertain by under a fiftieth of the greatest chord length.
const firm_divisor = 50.0
const min_firm_chords = 4

// It's out of line if it's off by over a fifteenth of that length, and five times any other's
// distance.
const distance_divisor = 15.0
const scatter_factor = 5.0

// It's skipped if the others' tracks span less than a tenth of that length, as their line is wild.
const span_divisor = 10.0

// `ahead` is how far the observer's chord is ahead of where the others suggest, in km.
pub data Suspect { name: Text, ahead: F64 }

type Middle { name: Str, track: F64, x: F64 }

// It passes through `x` on `track`.
type Line { track: F64, x: F64, slope: F64 }

fn is_firm(line: Chord, longest: F64) -> Bool {
  (line.length_sigma() / 2.0).hypot(line.clock_sigma) < longest / firm_divisor
}

fn span_of(middles: [Middle]) -> F64 {
  tracks = middles.map(middle => middle.track)
  (some(lowest), some(highest)) = (tracks.min(), tracks.max()) else panic("there are other chords")
  highest - lowest
}

// Fits x to the track by least squares. The middles can't all be on one track.
fn Line.through(middles: [Middle]) -> Line {
  track = math.sum_of(middles, middle => middle.track) / F64(middles.size)
  x = math.sum_of(middles, middle => middle.x) / F64(middles.size)
  products = math.sum_of(middles, middle => (middle.track - track) * (middle.x - x))
  squares = math.sum_of(middles, middle => (middle.track - track).powi(2))
  Line { track, x, slope: products / squares }
}

fn Middle.ahead_of(self, line: Line) -> F64 { @x - line.x - line.slope * (@track - line.track) }

fn Middle.out_of_line(self, others: [Middle], longest: F64) -> Suspect? {
  if span_of(others) < longest / span_divisor { return none }

  line = Line.through(others)
  ahead = @ahead_of(line)
  is_out = ahead.abs() > longest / distance_divisor
    and others.all(other => ahead.abs() > scatter_factor * other.ahead_of(line).abs())
  if is_out { Suspect { name: @name, ahead } } else { none }
}

// Returns the observer whose chord is out of line, if there's exactly one.
pub fn suspect(observations: [Observation]) -> Suspect? {
  longest = try chords_in(observations).map(line => line.length()).max()
  var firm = List<Middle>()
  for seen in observations {
    if seen.finding is :chord(line, _) and is_firm(line, longest) {
      firm.push(Middle {
        name: seen.name,
        track: line.track,
        x: (line.front.x + line.back.x) / 2.0,
      })
    }
  }

  if firm.size < min_firm_chords { return none }

  var suspects = List<Suspect>()
  for i, middle in firm {
    if middle.out_of_line(firm[..i] + firm[i + 1..], longest) is some(found) {
      suspects.push(found)
    }
  }

  if suspects.size == 1 { suspects[0] } else { none }
}
