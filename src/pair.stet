// The two ends of a chord, as the fit weighs them.
//
// Each has an error of its own, from its timing and the asteroid's bumps. Both share the clock's.
import ./chord { Chord, End }
import ./outline { Outline, Side }

// A bump moves the end of a slanting chord farther, but on a curved limb not without limit.
const min_squareness = 0.25

// One end of a chord. `weight` allows for its timing, and for the bumps on a real asteroid.
pub data Point { track: F64, side: Side, x: F64, timing_sigma: F64, weight: F64 }

pub data Pair { front: Point, back: Point, clock_sigma: F64 }

fn Point.new(track: F64, side: Side, end: End) -> Point {
  Point { track, side, x: end.x, timing_sigma: end.sigma, weight: 1.0 / end.sigma.powi(2) }
}

pub fn Point.residual(self, outline: Outline) -> F64 { @x - outline.x_at(@track, @side) }

// Returns the variance of the point's x, on an outline whose bumps have this standard deviation.
pub fn Point.variance(self, outline: Outline, roughness: F64) -> F64 {
  squareness = max(outline.squareness(@track, @side), min_squareness)
  @timing_sigma.powi(2) + (roughness / squareness).powi(2)
}

// The ends are weighed by their timing alone.
pub fn Pair.new(line: Chord) -> Pair {
  Pair {
    front: Point(line.track, :front, line.front),
    back: Point(line.track, :back, line.back),
    clock_sigma: line.clock_sigma,
  }
}

pub fn Pair.reweighted(self, outline: Outline, roughness: F64) -> Pair {
  Pair {
    ..self,
    front: Point { ..@front, weight: 1.0 / @front.variance(outline, roughness) },
    back: Point { ..@back, weight: 1.0 / @back.variance(outline, roughness) },
  }
}

pub fn Pair.can_slide(self) -> Bool { @clock_sigma > 0.0 }

// The middle is weighted toward the surer end, which makes its error independent of the length's.
pub fn Pair.middle_of(self, at_front: F64, at_back: F64) -> F64 {
  (@front.weight * at_front + @back.weight * at_back) / (@front.weight + @back.weight)
}

// Returns the variance that the clock gives the middle, as a multiple of what the ends give it.
pub fn Pair.looseness(self) -> F64 { @clock_sigma.powi(2) * (@front.weight + @back.weight) }

pub fn Pair.middle_weight(self) -> F64 { (@front.weight + @back.weight) / (1.0 + @looseness()) }

pub fn Pair.length_weight(self) -> F64 {
  @front.weight * @back.weight / (@front.weight + @back.weight)
}

// Returns the weighted squares of the ends' residuals after their best slide, and of that slide.
pub fn Pair.chi_square(self, outline: Outline) -> F64 {
  (front, back) = (@front.residual(outline), @back.residual(outline))
  if not @can_slide() {
    return @front.weight * front.powi(2) + @back.weight * back.powi(2)
  }

  @length_weight() * (front - back).powi(2) + @middle_weight() * @middle_of(front, back).powi(2)
}

// Returns how far ahead the chord fits best. That's the clock's share of its middle's residual.
pub fn Pair.slide(self, outline: Outline) -> F64 {
  middle = @middle_of(@front.residual(outline), @back.residual(outline))
  -middle * @looseness() / (1.0 + @looseness())
}
