// Fits a circle or an ellipse to the ends of the chords, by weighted least squares.
//
// Once an outline's top and bottom are chosen, the rest of it is a linear fit. So the search is
// over those two alone, and each is kept between the outermost chord and the nearest miss.
import math
import ./chord { Chord }
import ./outline { Outline, Side }

const search_steps = 26
const reweighting_passes = 4

// The search goes this many times the chords' extent past them. A fit that gets there has no bound.
const reach = 10.0

// A bump moves the end of a slanting chord farther, but on a curved limb not without limit.
const min_squareness = 0.25

// An outline is refused if the chords' ends scatter about it by more than this share of its radius.
pub const max_roughness = 0.15

pub table Shape | parameter_count: Int {
  circle        | 3
  ellipse       | 5
}

// The tracks of the nearest misses on either side of the chords, or infinity where there's none.
pub data Room { floor: F64 = -F64.infinity(), ceiling: F64 = F64.infinity() }

pub spec fn Room.holds(self, outline: Outline) -> Bool {
  not (outline.bottom < @floor or outline.top > @ceiling)
}

// One end of a chord. `weight` allows for its timing, and for the bumps on a real asteroid.
pub data Point { track: F64, side: Side, x: F64, timing_sigma: F64, weight: F64 }

// What's fitted, and how far the outline's top and bottom may go.
pub data Problem { shape: Shape, points: List<Point>, lowest: F64, highest: F64, limits: Room }

pub data Fit {
  problem: Problem,
  outline: Outline,
  roughness: F64,  // the scatter about the outline that the timing doesn't explain, in km
  is_bounded: Bool,
}

pub spec fn Fit.is_circle(self) -> Bool { @problem.shape is :circle and @outline.is_round() }

// Returns the place from `near` to `far` where the cost is least, by golden-section search. The
// cost changes fastest close to `near`, so the steps are finer there. If it falls all the way, the
// answer is exactly `far`.
fn minimize(near: F64, far: F64, cost: fn(F64) -> F64) -> F64 {
  ratio = (F64.sqrt(5.0) - 1.0) / 2.0
  var low = 0.0, high = 1.0, left = 1.0 - ratio, right = ratio
  var left_cost = cost(place_at(near, far, left)), right_cost = cost(place_at(near, far, right))
  for _ in 0..search_steps {
    if left_cost < right_cost {
      (high, right, right_cost) = (right, left, left_cost)
      left = high - ratio * (high - low)
      left_cost = cost(place_at(near, far, left))
    } else {
      (low, left, left_cost) = (left, right, right_cost)
      right = low + ratio * (high - low)
      right_cost = cost(place_at(near, far, right))
    }
  }

  if high == 1.0 { far } else { place_at(near, far, (low + high) / 2.0) }
}

fn place_at(near: F64, far: F64, step: F64) -> F64 { near + (far - near) * step * step }

// Returns the best outline that has this top and bottom.
fn Problem.outline_between(self, top: F64, bottom: F64) -> Outline {
  claim identical(result.top, top) and identical(result.bottom, bottom)
  claim if @shape is :circle { result.is_round() }

  circle = Outline { top, bottom, center_x: 0.0, half_width: (top - bottom) / 2.0, lean: 0.0 }

  // These are weighted sums for x = center_x + half_width c + lean s. Measuring x from one of the
  // points keeps them accurate.
  origin = @points[0].x
  var total = 0.0, sum_c = 0.0, sum_s = 0.0, sum_x = 0.0
  var sum_cc = 0.0, sum_cs = 0.0, sum_ss = 0.0, sum_cx = 0.0, sum_sx = 0.0
  for point in @points {
    (c, s) = circle.phase(point.track, point.side)
    x = point.x - origin
    total += point.weight
    sum_c += point.weight * c
    sum_s += point.weight * s
    sum_x += point.weight * x
    sum_cc += point.weight * c * c
    sum_cs += point.weight * c * s
    sum_ss += point.weight * s * s
    sum_cx += point.weight * c * x
    sum_sx += point.weight * s * x
  }

  (half_width, lean) = match @shape {
    :circle => (circle.half_width, 0.0)
    :ellipse => {
      cc = sum_cc - sum_c * sum_c / total
      cs = sum_cs - sum_c * sum_s / total
      ss = sum_ss - sum_s * sum_s / total
      cx = sum_cx - sum_c * sum_x / total
      sx = sum_sx - sum_s * sum_x / total
      determinant = cc * ss - cs * cs
      ((cx * ss - sx * cs) / determinant, (sx * cc - cx * cs) / determinant)
    }
  }

  center_x = origin + (sum_x - half_width * sum_c - lean * sum_s) / total
  Outline { top, bottom, center_x, half_width, lean }
}

fn Point.residual(self, outline: Outline) -> F64 { @x - outline.x_at(@track, @side) }

fn Problem.misfit(self, top: F64, bottom: F64) -> F64 {
  outline = @outline_between(top, bottom)
  math.sum_of(@points, point => point.weight * point.residual(outline).powi(2))
}

fn Problem.best_bottom(self, top: F64) -> F64 {
  minimize(@lowest, @limits.floor, bottom => @misfit(top, bottom))
}

// Returns the best outline for the points' present weights.
pub fn Problem.solve(self) -> Outline {
  claim @limits.holds(result)
  claim if @shape is :circle { result.is_round() }

  top = minimize(@highest, @limits.ceiling, tried => @misfit(tried, @best_bottom(tried)))

  // Not even rounding may take the outline past a miss.
  @outline_between(min(top, @limits.ceiling), max(@best_bottom(top), @limits.floor))
}

// Returns the variance of the point's x, on an outline whose bumps have this standard deviation.
pub fn Point.variance(self, outline: Outline, roughness: F64) -> F64 {
  squareness = max(outline.squareness(@track, @side), min_squareness)
  @timing_sigma.powi(2) + (roughness / squareness).powi(2)
}

fn Problem.degrees_of_freedom(self) -> Int { @points.size - @shape.parameter_count }

// Returns minus the log of a roughness's likelihood. The fit has used up some of the residuals.
pub fn Problem.misfit_of_roughness(self, outline: Outline, roughness: F64) -> F64 {
  free_share = F64(@degrees_of_freedom()) / F64(@points.size)
  math.sum_of(@points, point => {
    variance = point.variance(outline, roughness)
    (point.residual(outline).powi(2) / variance + free_share * variance.ln()) / 2.0
  })
}

// Returns the roughness that brings the chi-square down to the degrees of freedom, by bisection.
fn Problem.roughness_of(self, outline: Outline) -> F64 {
  chi_square = F64(@degrees_of_freedom())
  squares = math.sum_of(@points, point => point.residual(outline).powi(2))
  var low = 0.0, high = (squares / chi_square).sqrt()
  for _ in 0..search_steps {
    middle = (low + high) / 2.0
    reached = math.sum_of(@points, point => {
      point.residual(outline).powi(2) / point.variance(outline, middle)
    })

    if reached > chi_square { low = middle } else { high = middle }
  }

  low
}

// The chords have to lie inside the room, on two tracks for a circle and three for an ellipse.
pub fn best(shape: Shape, chords: [Chord], room: Room) -> Fit {
  require 2 * chords.size > shape.parameter_count
  claim room.holds(result.outline)
  claim if shape is :circle { result.is_circle() }

  var lowest = F64.infinity(), highest = -F64.infinity(), longest = 0.0
  var points = List<Point>()
  for line in chords {
    lowest = min(lowest, line.track)
    highest = max(highest, line.track)
    longest = max(longest, line.length())
    for (side, end) in [(Side.front, line.front), (Side.back, line.back)] {
      weight = 1.0 / end.sigma.powi(2)
      points.push(Point { track: line.track, side, x: end.x, timing_sigma: end.sigma, weight })
    }
  }

  margin = reach * max(longest, highest - lowest)
  limits = Room {
    floor: max(room.floor, lowest - margin),
    ceiling: min(room.ceiling, highest + margin),
  }

  // The roughness sets the weights, and the weighted fit sets the roughness, so they take turns.
  var problem = Problem { shape, points, lowest, highest, limits }
  var outline = problem.solve(), roughness = 0.0
  for _ in 0..reweighting_passes {
    roughness = problem.roughness_of(outline)
    for edit point in problem.points { point.weight = 1.0 / point.variance(outline, roughness) }
    outline = problem.solve()
  }

  is_bounded = lowest - margin < outline.bottom and outline.top < highest + margin
  Fit { problem, outline, roughness, is_bounded }
}
