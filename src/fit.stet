// Fits a circle or an ellipse to the ends of the chords, by weighted least squares.
//
// Once an outline's top and bottom are chosen, the rest of it is a linear fit. So the search is
// over those two alone, and each is kept between the outermost chord and the nearest miss.
//
// An uncertain clock lets a chord slide along its track. That takes weight from its middle, and
// none from its length, so the fit stays linear.
import math
import ./chord { Chord }
import ./outline { Outline }
import ./pair { Pair }

const search_steps = 26
const reweighting_passes = 4

// The search goes this many times the chords' extent past them. A fit that gets there has no bound.
const reach = 10.0

// An outline is refused if the chords' ends scatter about it by more than this share of its radius.
pub const max_roughness = 0.15

// A slide of up to this many times a clock's uncertainty is put down to the clock.
const clock_reach = 3.0

// The middles of an outline's chords lie on a line, which it takes `anchor_count` of them to fix.
pub table Shape | parameter_count: Int | anchor_count: Int {
  circle        | 3                    | 1
  ellipse       | 5                    | 2
}

// The tracks of the nearest misses on either side of the chords, or infinity where there's none.
pub data Room { floor: F64 = -F64.infinity(), ceiling: F64 = F64.infinity() }

pub spec fn Room.holds(self, outline: Outline) -> Bool {
  not (outline.bottom < @floor or outline.top > @ceiling)
}

// What's fitted, and how far the outline's top and bottom may go.
pub data Problem { shape: Shape, pairs: List<Pair>, lowest: F64, highest: F64, limits: Room }

pub fn Problem.can_slide(self) -> Bool { @pairs.any(pair => pair.can_slide()) }

pub data Fit {
  problem: Problem,
  outline: Outline,
  roughness: F64,  // the scatter about the outline that the timing and clocks don't explain, in km
  is_bounded: Bool,
}

pub spec fn Fit.is_circle(self) -> Bool { @problem.shape is :circle and @outline.is_round() }

// Returns how far ahead of its timed place a chord fits best, in km.
pub fn Fit.slide_of(self, line: Chord) -> F64 {
  Pair(line).reweighted(@outline, @roughness).slide(@outline)
}

// Returns the place from `near` to `far` where the cost is least, by golden-section search. The
// cost changes fastest close to `near`, so the steps are finer there. If it falls all the way, the
// answer is exactly `far`.
fn minimize(near: F64, far: F64, cost: fn(F64) -> F64) -> F64 {
  ratio = (F64.sqrt(5.0) - 1.0) / 2.0
  var low = 0.0, high = 1.0, left = 1.0 - ratio, right = ratio
  var left_cost = cost(place_at(near, far, left)), right_cost = cost(place_at(near, far, right))
  for _ in 0..search_steps {
    if left_cost < right_cost {
      (high, right, right_cost) = (right, left, left_cost)
      left = high - ratio * (high - low)
      left_cost = cost(place_at(near, far, left))
    } else {
      (low, left, left_cost) = (left, right, right_cost)
      right = low + ratio * (high - low)
      right_cost = cost(place_at(near, far, right))
    }
  }

  if high == 1.0 { far } else { place_at(near, far, (low + high) / 2.0) }
}

fn place_at(near: F64, far: F64, step: F64) -> F64 { near + (far - near) * step * step }

// Weighted sums, for fitting x = center_x + half_width c + lean s.
type Sums {
  total: F64 = 0.0,
  c: F64 = 0.0,
  s: F64 = 0.0,
  x: F64 = 0.0,
  cc: F64 = 0.0,
  cs: F64 = 0.0,
  ss: F64 = 0.0,
  cx: F64 = 0.0,
  sx: F64 = 0.0,
}

fn Sums.add_place(edit self, weight: F64, c: F64, s: F64, x: F64) {
  @total += weight
  @c += weight * c
  @s += weight * s
  @x += weight * x
  @cc += weight * c * c
  @cs += weight * c * s
  @ss += weight * s * s
  @cx += weight * c * x
  @sx += weight * s * x
}

// A length is half_width c, whatever the center and the lean.
fn Sums.add_length(edit self, weight: F64, c: F64, length: F64) {
  @cc += weight * c * c
  @cx += weight * c * length
}

// Returns the x and s to measure the others from, which keeps the sums accurate. Sliding chords may
// weigh less than the rounding of one that can't slide, unless that one is at the origin.
fn Problem.origin(self, circle: Outline) -> (F64, F64) {
  if not @can_slide() { return (@pairs[0].front.x, 0.0) }
  firmest = @pairs.max_by(pair => pair.middle_weight()) else panic("there are chords")
  (firmest.front.x, circle.phase(firmest.front.track, :front).1)
}

// Returns the best outline that has this top and bottom.
fn Problem.outline_between(self, top: F64, bottom: F64) -> Outline {
  claim identical(result.top, top) and identical(result.bottom, bottom)
  claim if @shape is :circle { result.is_round() }

  circle = Outline { top, bottom, center_x: 0.0, half_width: (top - bottom) / 2.0, lean: 0.0 }

  (origin_x, origin_s) = @origin(circle)
  var sums = Sums {}
  for pair in @pairs {
    Pair { front, back, .. } = pair
    (c, sine) = circle.phase(front.track, :front)
    s = sine - origin_s
    if pair.can_slide() {
      middle = pair.middle_of(front.x - origin_x, back.x - origin_x)
      sums.add_place(pair.middle_weight(), pair.middle_of(c, -c), s, middle)
      sums.add_length(pair.length_weight(), 2.0 * c, front.x - back.x)
    } else {
      sums.add_place(front.weight, c, s, front.x - origin_x)
      sums.add_place(back.weight, -c, s, back.x - origin_x)
    }
  }

  (half_width, lean) = match @shape {
    :circle => (circle.half_width, 0.0)
    :ellipse => {
      cc = sums.cc - sums.c * sums.c / sums.total
      cs = sums.cs - sums.c * sums.s / sums.total
      ss = sums.ss - sums.s * sums.s / sums.total
      cx = sums.cx - sums.c * sums.x / sums.total
      sx = sums.sx - sums.s * sums.x / sums.total
      determinant = cc * ss - cs * cs
      ((cx * ss - sx * cs) / determinant, (sx * cc - cx * cs) / determinant)
    }
  }

  offset = (sums.x - half_width * sums.c - lean * sums.s) / sums.total - lean * origin_s
  Outline { top, bottom, center_x: origin_x + offset, half_width, lean }
}

fn Problem.misfit(self, top: F64, bottom: F64) -> F64 {
  outline = @outline_between(top, bottom)
  math.sum_of(@pairs, pair => pair.chi_square(outline))
}

fn Problem.best_bottom(self, top: F64) -> F64 {
  minimize(@lowest, @limits.floor, bottom => @misfit(top, bottom))
}

// Returns the best outline for the points' present weights.
pub fn Problem.solve(self) -> Outline {
  claim @limits.holds(result)
  claim if @shape is :circle { result.is_round() }

  top = minimize(@highest, @limits.ceiling, tried => @misfit(tried, @best_bottom(tried)))

  // Not even rounding may take the outline past a miss.
  @outline_between(min(top, @limits.ceiling), max(@best_bottom(top), @limits.floor))
}

// Returns the track about which the line of the chords' middles swings, and the uncertainty that
// the clocks alone give its slope.
pub fn Problem.swing_of_middles(self) -> (F64, F64) {
  total = math.sum_of(@pairs, pair => pair.middle_weight())
  pivot = math.sum_of(@pairs, pair => pair.middle_weight() * pair.front.track) / total
  inertia = math.sum_of(@pairs, pair => pair.middle_weight() * (pair.front.track - pivot).powi(2))
  squares = math.sum_of(@pairs, pair => {
    (pair.middle_weight() * (pair.front.track - pivot) * pair.clock_sigma).powi(2)
  })

  (pivot, squares.sqrt() / inertia)
}

fn Problem.reweighted(self, outline: Outline, roughness: F64) -> List<Pair> {
  @pairs.map(pair => pair.reweighted(outline, roughness))
}

fn Problem.degrees_of_freedom(self) -> Int { 2 * @pairs.size - @shape.parameter_count }

// The firmest chords fix the line of the middles, so only the others' middles could have shown any
// roughness. Returns the looseness of each of those.
fn Shape.spare_looseness(self, pairs: [Pair]) -> List<F64> {
  pairs.map(pair => pair.looseness()).sorted_by(each_one => each_one)[@anchor_count..]
}

// Returns minus the log of a roughness's likelihood. The fit has used up some of the residuals.
pub fn Problem.misfit_of_roughness(self, outline: Outline, roughness: F64) -> F64 {
  pairs = @reweighted(outline, roughness)
  free_share = F64(@degrees_of_freedom()) / F64(2 * pairs.size)
  ends = math.sum_of(pairs, pair => {
    pair.chi_square(outline) - free_share * (pair.front.weight * pair.back.weight).ln()
  })

  clocks = math.sum_of(@shape.spare_looseness(pairs), looseness => (1.0 + looseness).ln())
  (ends + clocks) / 2.0
}

// Returns the chi-square, with each clock taken to be as uncertain as its reach. Otherwise clocks
// that happened to err by a little more than stated would make a smooth asteroid very rough.
fn lenient_chi_square(pairs: [Pair], outline: Outline) -> F64 {
  math.sum_of(pairs, pair => {
    Pair { ..pair, clock_sigma: clock_reach * pair.clock_sigma }.chi_square(outline)
  })
}

// That should come to the degrees of freedom, less what the leniency takes from the middles. It may
// always come to 1, as it does for one slide at a clock's reach.
fn Problem.expected_chi_square(self, pairs: [Pair]) -> F64 {
  forgiven = math.sum_of(@shape.spare_looseness(pairs), looseness => {
    1.0 - (1.0 + looseness) / (1.0 + clock_reach.powi(2) * looseness)
  })

  max(F64(@degrees_of_freedom()) - forgiven, 1.0)
}

// Returns the roughness that brings the chi-square down to what's expected, by bisection.
fn Problem.roughness_of(self, outline: Outline) -> F64 {
  points = @pairs.flat_map(pair => [pair.front, pair.back])
  squares = math.sum_of(points, point => point.residual(outline).powi(2))
  var low = 0.0, high = (squares / @expected_chi_square(@reweighted(outline, 0.0))).sqrt()
  for _ in 0..search_steps {
    middle = (low + high) / 2.0
    pairs = @reweighted(outline, middle)
    is_rougher = lenient_chi_square(pairs, outline) > @expected_chi_square(pairs)
    if is_rougher { low = middle } else { high = middle }
  }

  low
}

// The chords have to lie inside the room, on two tracks for a circle and three for an ellipse.
pub fn best(shape: Shape, chords: [Chord], room: Room) -> Fit {
  require 2 * chords.size > shape.parameter_count
  claim room.holds(result.outline)
  claim if shape is :circle { result.is_circle() }

  var lowest = F64.infinity(), highest = -F64.infinity(), longest = 0.0
  for line in chords {
    lowest = min(lowest, line.track)
    highest = max(highest, line.track)
    longest = max(longest, line.length())
  }

  margin = reach * max(longest, highest - lowest)
  limits = Room {
    floor: max(room.floor, lowest - margin),
    ceiling: min(room.ceiling, highest + margin),
  }

  // The roughness sets the weights, and the weighted fit sets the roughness, so they take turns.
  var problem = Problem { shape, pairs: chords.map(line => Pair(line)), lowest, highest, limits }
  var outline = problem.solve(), roughness = 0.0
  for _ in 0..reweighting_passes {
    roughness = problem.roughness_of(outline)
    problem.pairs = problem.reweighted(outline, roughness)
    outline = problem.solve()
  }

  is_bounded = lowest - margin < outline.bottom and outline.top < highest + margin
  Fit { problem, outline, roughness, is_bounded }
}
