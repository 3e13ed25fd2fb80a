import ./fit { Room }
import ./helpers/asteroids { Asteroid, conclude_from, five_tracks, mistimed, with_clocks }

fn Measure.covers(self, truth: F64) -> Bool { (@value - truth).abs() <= @sigma }

test "an axis that lies across the path has a small uncertainty, though its angle wraps" {
  chords = Asteroid { angle: pi / 2.0 }.chords([-20.0, -5.0, 4.0, 15.0])
  expect Estimate(fit.best(:ellipse, chords, Room {})).angle().sigma < 0.02
}

test "a miss that holds the outline doesn't make its size look certain" {
  chords = Asteroid { long: 40.0, short: 40.0 }.chords([-8.0, 4.0], 1.0)
  held = Estimate(fit.best(:circle, chords, Room { floor: -21.9, ceiling: 17.9 }))
  expect held.fit.outline.top == 17.9
  expect held.measure(outline => 2.0 * outline.mean_radius()).sigma > 0.5
}

fn count_diameter_and_center(estimate: Estimate, truth: Asteroid, edit counts: [Int]) {
  diameter = (truth.long * truth.short).sqrt()
  if estimate.measure(outline => 2.0 * outline.mean_radius()).covers(diameter) { counts[0] += 1 }
  if estimate.measure(outline => outline.center_x).covers(truth.x) { counts[1] += 1 }
  if estimate.measure(outline => outline.center_y()).covers(truth.y) { counts[2] += 1 }
}

// Chance can take one count of 100 nights some way below two in three, but hardly their mean.
fn is_honest(counts: [Int], most: Int = 85) -> Bool {
  counts.all(count => 60 <= count <= most) and 3 * counts.sum() >= 2 * 100 * counts.size
}

// Returns how often, out of 100 nights, each of the two axes, the angle, the mean diameter and the
// center's x and y is within its uncertainty. `clocks` has each chord's clock_sigma.
fn ellipse_coverage(
  tracks: [F64],
  roughness: F64,
  room: Room,
  clocks: List<F64>? = none,
) -> List<Int> {
  truth = Asteroid {}
  var counts: List<Int> = [0, 0, 0, 0, 0, 0]
  for seed in 100..200 {
    var chords = truth.rough_chords(tracks, 0.3, roughness, seed)
    if clocks is some(sigmas) { chords = with_clocks(chords, sigmas, seed) }
    estimate = Estimate(fit.best(:ellipse, chords, room))
    if estimate.measure(outline => outline.axes().long).covers(truth.long) { counts[0] += 1 }
    if estimate.measure(outline => outline.axes().short).covers(truth.short) { counts[1] += 1 }
    if estimate.angle().covers(truth.angle) { counts[2] += 1 }
    count_diameter_and_center(estimate, truth, edit counts[3..])
  }

  counts
}

test "the uncertainties of three chords are neither too small nor too large" {
  set_time_limit(120s)
  counts = ellipse_coverage([-14.0, 0.0, 10.0], 1.0, Room {})

  // Three chords can't rule out a much rougher asteroid than this one.
  expect is_honest(counts, most: 97)
}

test "the uncertainties of six chords between close misses are neither too small nor too large" {
  set_time_limit(120s)
  tracks = [-16.0, -10.0, -4.0, 2.0, 8.0, 12.0]
  (roughness, most) = each((0.0, 90), (1.0, 85))
  counts = ellipse_coverage(tracks, roughness, Room { floor: -20.5, ceiling: 16.5 })
  expect is_honest(counts, most)
}

test "the uncertainties of a circle from two chords are neither too small nor too large" {
  set_time_limit(120s)
  truth = Asteroid { long: 40.0, short: 40.0 }
  var counts: List<Int> = [0, 0, 0]
  for seed in 100..200 {
    chords = truth.rough_chords([-12.0, 9.0], 0.3, 1.0, seed)
    count_diameter_and_center(Estimate(fit.best(:circle, chords, Room {})), truth, edit counts)
  }

  expect is_honest(counts)
}

// --- The ellipses that are presented ---

fn Measure.sigmas_from(self, truth: F64) -> F64 { (@value - truth).abs() / @sigma }

test "three chords that happen to lie on an ellipse don't make its size certain" {
  chords = Asteroid {}.rough_chords([-13.0, -2.0, 9.0], 0.05, 1.0, 19)
  :ellipse(accepted) = conclude_from(chords) else panic("no ellipse")
  expect accepted.estimate.long_axis().sigmas_from(50.0) < 3.0
}

// Returns the ellipses that are presented in 100 nights, of an asteroid with bumps of 1 km.
fn presented(truth: Asteroid, tracks: [F64]) -> List<Estimate> {
  var estimates = List<Estimate>()
  for seed in 0..100 {
    result = conclude_from(truth.rough_chords(tracks, 0.05, 1.0, seed))
    if result is :ellipse(accepted) { estimates.push(accepted.estimate) }
  }

  estimates
}

test "the uncertainties of the ellipses that three chords give are honest" {
  set_time_limit(120s)
  truth = Asteroid { angle: each(0.0, 0.5, 1.2) }
  estimates = presented(truth, [-13.0, -2.0, 9.0])
  expect estimates.size >= 30

  errors = estimates.flat_map(estimate => [
    estimate.long_axis().sigmas_from(truth.long),
    estimate.measure(outline => outline.axes().short).sigmas_from(truth.short),
    estimate.measure(outline => outline.center_x).sigmas_from(truth.x),
    estimate.measure(outline => outline.center_y()).sigmas_from(truth.y),
  ])
  expect 3 * errors.count(error => error <= 1.0) >= 2 * errors.size
  expect 25 * errors.count(error => error > 3.0) <= errors.size
}

// --- Uncertain clocks ---

test "the uncertainties allow for clocks that err as stated, whether one does or all do" {
  set_time_limit(480s)
  clocks: List<F64> =
    each([0.0, 600.0, 0.0, 0.0, 0.0], [3.0, 3.0, 3.0, 3.0, 3.0], [9.0, 1.0, 0.0, 20.0, 4.0])
  expect is_honest(ellipse_coverage(five_tracks, 1.0, Room {}, clocks), most: 97)
}

test "a circle's center is about as uncertain as the mean of its clocks" {
  chords = Asteroid { long: 40.0, short: 40.0 }.chords([-15.0, -6.0, 3.0, 11.0], 0.01)
  estimate = Estimate(fit.best(:circle, with_clocks(chords, [6.0; 4], 1), Room {}))
  expect 3.0 < estimate.measure(outline => outline.center_x).sigma < 3.6
}

test "clocks that are good to a millisecond change almost nothing" {
  chords = Asteroid {}.rough_chords(five_tracks, 0.1, each(0.0, 1.0), each(0..5))
  certain = Estimate(fit.best(:ellipse, chords, Room {})).long_axis()
  loosened = chords.map(line => mistimed(line, 0.0, 0.01))
  long = Estimate(fit.best(:ellipse, loosened, Room {})).long_axis()
  expect long.value.is_near(certain.value, 0.02 * certain.sigma)
  expect long.sigma.is_near(certain.sigma, 0.05 * certain.sigma)
}

test "the ellipses that very uncertain clocks let through aren't overconfident" {
  set_time_limit(480s)
  truth = Asteroid {}
  var estimates = List<Estimate>()
  for seed in 0..100 {
    chords = truth.rough_chords(five_tracks, 0.05, 0.0, seed)
    result = conclude_from(with_clocks(chords, [20.0; 5], seed))
    if result is :ellipse(accepted) { estimates.push(accepted.estimate) }
  }

  expect estimates.size >= 30
  for covered in [
    estimates.count(estimate => estimate.long_axis().sigmas_from(truth.long) <= 1.0),
    estimates.count(estimate => estimate.angle().sigmas_from(truth.angle) <= 1.0),
  ] {
    expect 3 * covered >= 2 * estimates.size
  }
}
