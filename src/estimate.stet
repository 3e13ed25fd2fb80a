// The uncertainty of a fit, which is found by fitting made-up repeats of the observations.
//
// A formula would assume that the errors are small and the fit is free. With three chords, or a
// miss against the outline, neither is so.
import math { pi }
import random
import sorted
import ./fit { Fit, Problem, max_roughness }
import ./outline { Outline }
import ./pair { Point }

const repeat_count = 200
const roughness_steps = 1000

// Where the clocks are all of the error, an exact uncertainty would only just cover the truth two
// times in three, and chance in the repeats could leave it short. So each repeat is tried with this
// many sets of clocks, which err by a little more than stated.
const clock_draws = 3
const clock_widening = 1.1

// The clocks leave an ellipse's lean open if they make it uncertain by more than this share of the
// long axis that it would have with no lean.
const open_lean = 0.25
const lean_steps = 10

// The truth is within `sigma` of `value` two times in three, or a little more often.
pub data Measure { value: F64, sigma: F64 }

// Each uncertainty allows for the spread of the repeats, and for the farthest of any rivals.
pub data Estimate { fit: Fit, repeats: List<Outline>, rivals: List<Outline> = [] }

// Returns a roughness for each repeat. A few chords can lie on an outline by luck, so every
// roughness that's acceptable is weighed by the likelihood of their residuals.
fn likely_roughnesses(fitted: Fit) -> List<F64> {
  most = max(max_roughness * fitted.outline.mean_radius(), fitted.roughness)
  tried = List.filled_by(roughness_steps, i => most * (F64(i) + 0.5) / F64(roughness_steps))
  misfits = tried.map(roughness => fitted.problem.misfit_of_roughness(fitted.outline, roughness))
  best = misfits.min() else panic("some were tried")
  weights = misfits.map(misfit => (best - misfit).exp())
  total = math.sum(weights)

  var at = 0, passed = weights[0]
  List.filled_by(repeat_count, i => {
    while passed < total * (F64(i) + 0.5) / F64(repeat_count) {
      at += 1
      passed += weights[at]
    }

    tried[at]
  })
}

fn made_up_x(point: Point, outline: Outline, roughness: F64, edit rng: random.Rng) -> F64 {
  outline.x_at(point.track, point.side) + point.variance(outline, roughness).sqrt() * rng.normal()
}

fn repeat(fitted: Fit, roughness: F64, edit rng: random.Rng) -> Problem {
  var problem = copy fitted.problem
  for edit pair in problem.pairs {
    pair.front.x = made_up_x(pair.front, fitted.outline, roughness, edit rng)
    pair.back.x = made_up_x(pair.back, fitted.outline, roughness, edit rng)
  }

  problem
}

fn with_clock_errors(take problem: Problem, edit rng: random.Rng) -> Problem {
  for edit pair in problem.pairs {
    error = clock_widening * pair.clock_sigma * rng.normal()
    pair.front.x += error
    pair.back.x += error
  }

  problem
}

// Clocks that leave the lean open may stretch an ellipse by chance, and it's the stretched ones
// that look certain enough to present. The repeats can't show that. So its rivals are the same
// outline with any lesser lean, either way.
fn rivals_of(fitted: Fit) -> List<Outline> {
  if fitted.problem.shape is :circle { return [] }
  outline = fitted.outline
  (pivot, slope_sigma) = fitted.problem.swing_of_middles()
  upright = outline.leaning(0.0, pivot)
  if slope_sigma * outline.half_height() > open_lean * upright.axes().long {
    List.filled_by(
      2 * lean_steps,
      i => outline.leaning(outline.lean * (F64(i) / F64(lean_steps) - 1.0), pivot),
    )
  } else {
    []
  }
}

// The seeds are fixed, so the same records always give the same report. The clocks have their own,
// so that a good clock leaves the repeats almost as they'd be without it.
pub fn Estimate.new(take fitted: Fit) -> Estimate {
  claim identical(result.fit, fitted)

  draws = if fitted.problem.can_slide() { clock_draws } else { 1 }
  var rng = random.new(1), clock_rng = random.new(2)
  var repeats = List<Outline>()
  for roughness in likely_roughnesses(fitted) {
    problem = repeat(fitted, roughness, edit rng)
    for _ in 0..draws {
      repeats.push(with_clock_errors(problem, edit clock_rng).solve())
    }
  }

  rivals = rivals_of(fitted)
  Estimate { fit: fitted, repeats, rivals }
}

// Returns the wider side of the middle 68% of the errors, since a miss can cut the other one short.
// A repeat that couldn't be solved is NaN, and then nothing is known.
fn spread(errors: [F64]) -> F64 {
  ends = sorted.quantiles(errors, [0.16, 0.84]) else return F64.infinity()
  max(-ends[0], ends[1])
}

fn Estimate.uncertainty(self, error_of: fn(Outline) -> F64) -> F64 {
  sigma = spread(@repeats.map(error_of))
  farthest = @rivals.map(rival => error_of(rival).abs()).max() else return sigma
  max(sigma, clock_widening * farthest)
}

pub fn Estimate.measure(self, quantity: fn(Outline) -> F64) -> Measure {
  value = quantity(@fit.outline)
  Measure { value, sigma: @uncertainty(outline => quantity(outline) - value) }
}

pub fn Estimate.long_axis(self) -> Measure { @measure(outline => outline.axes().long) }

// Returns the long axis's angle from x, in radians. Half a turn brings an axis back to itself.
pub fn Estimate.angle(self) -> Measure {
  value = @fit.outline.axes().angle
  sigma = @uncertainty(outline => {
    turn = outline.axes().angle - value
    turn - pi * (turn / pi).round()
  })

  Measure { value, sigma }
}
