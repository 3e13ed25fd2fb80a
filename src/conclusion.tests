import math { tau }
import random
import ./chord { End }
import ./helpers { Asteroid, five_tracks, mistimed, saw_chord, saw_miss, with_clocks }

const round = Asteroid { long: 40.0, short: 40.0 }
const motion = Velocity { east: 12.0, north: 5.0 }

fn night(chords: [Chord], misses: [F64] = []) -> Conclusion {
  conclude(chords.map(line => saw_chord(line)) + misses.map(track => saw_miss(track)), motion)
}

fn level_chord(track: F64, back: F64, front: F64) -> Chord {
  Chord { track, front: End { x: front, sigma: 0.1 }, back: End { x: back, sigma: 0.1 } }
}

expect night([], [1.0, 2.0]) is :no_chord
expect night(round.chords([0.0]), [-30.0, 30.0]) is :minimum(_, :too_few_tracks)
expect night(round.chords([0.0, 0.0, 0.5])) is :minimum(_, :too_few_tracks)
expect night(round.chords([-10.0, 10.0])) is :circle(_, :too_few_tracks)
expect night(round.chords([-10.0, 10.0, 10.1])) is :circle(_, :too_few_tracks)
expect night(round.chords([-10.0, 0.0, 10.0]), [-30.0, 30.0]) is :ellipse(_)

test "a miss between two chords, or on one, rules out every outline" {
  chords = round.chords([-10.0, 0.0, 10.0])
  expect night(chords, [each(-10.0, 0.0, 5.0, 10.0)])
    == :minimum(chords[1], :miss_among_chords("Birch"))
}

test "an observer who can't confirm a miss doesn't limit the outline" {
  unsure = Observation { name: "Cedar", track: each(5.0, 12.0), finding: :doubt(:too_noisy) }
  observations = round.chords([-10.0, 0.0, 10.0]).map(line => saw_chord(line)) + [unsure]
  outline = conclude(observations, motion).outline() else panic("no outline")
  expect outline.top.is_near(18.0, 0.01)
}

test "a miss that the chords can't be squeezed inside gives no outline" {
  expect night(round.chords([-6.0, 2.0]), [-6.5, 2.5]) is :minimum(_, :too_rough)
}

test "chords that no ellipse comes near give no outline" {
  chords = [
    level_chord(-10.0, -15.0, 15.0),
    level_chord(0.0, 5.0, 45.0),
    level_chord(10.0, -15.0, 15.0),
  ]
  expect night(chords) == :minimum(chords[1], :too_rough)
}

// Sliding one of these chords along its track gives a roughness of 4% of the radius for each km.
test "the chords' ends may scatter by 15% of the radius, and no more" {
  fixed = level_chord(-12.0, -16.0, 16.0)
  expect night([fixed, level_chord(12.0, 3.7 - 16.0, 3.7 + 16.0)]) is :circle(_, _)
  expect night([fixed, level_chord(12.0, 3.8 - 16.0, 3.8 + 16.0)]) is :minimum(_, :too_rough)
}

test "the long axis may be uncertain by half, and no more" {
  (timing, share, is_accepted) = each((13.6, 0.49, true), (14.2, 0.51, false))
  chords = round.chords([-14.0, 10.0], timing)
  long = Estimate(fit.best(:circle, chords, Room {})).long_axis()
  expect (long.sigma / long.value).is_near(share, 0.005)
  if is_accepted {
    expect night(chords) is :circle(_, _)
  } else {
    expect night(chords) is :minimum(_, :undetermined)
  }
}

test "tracks count as separate from a fiftieth of the longest chord" {
  expect night(round.chords([-2.0, 10.0, 10.79], 0.01)) is :circle(_, :too_few_tracks)
  expect night(round.chords([-2.0, 10.0, 10.81], 0.01)) is :circle(_, :bunched)
}

test "chords that are too close together to fix an ellipse give a circle" {
  chords = [
    level_chord(-2.0, -20.0, 20.0),
    level_chord(0.0, -19.9, 19.9),
    level_chord(2.0, -20.0, 20.0),
  ]
  expect night(chords) is :circle(_, :bunched)
}

test "chords that aren't bunched, but fix no ellipse, give a circle" {
  chords = [-7.0, 0.0, 7.0].map(track => level_chord(track, -20.0, 20.0))
  expect night(chords) is :circle(_, :undetermined)
}

// Three chords of a thin asteroid, whose middle one is 48 km long.
fn thin_chords(spread: F64) -> List<Chord> {
  side = spread / 2.0
  [level_chord(-side, -12.0, 12.0), level_chord(0.0, -24.0, 24.0), level_chord(side, -12.0, 12.0)]
}

test "chords are bunched under a third of the greatest length, however badly that one is timed" {
  (spread, is_bunched) = each((15.99, true), (16.0, false))
  var chords = thin_chords(spread)
  chords[1].front.sigma = each(0.1, 13.0)
  expect (night(chords) is :circle(_, :bunched) | :minimum(_, :bunched)) == is_bunched
}

test "close chords aren't bunched if they span half of the room between the nearest misses" {
  chords = thin_chords(10.0)
  expect night(chords, [30.0, 8.0, -12.0, -40.0]) is :ellipse(_)
  expect night(chords, [30.0, 8.0, -12.01, -40.0]) is :minimum(_, :bunched)
  expect night(chords, each([6.0, 7.0], [-6.0, -7.0])) is :minimum(_, :bunched)
}

test "a miss among bunched chords, and too few tracks, come first" {
  expect night(thin_chords(10.0), [1.0]) is :minimum(_, :miss_among_chords(_))
  expect night(round.chords([-4.0, 0.0, 0.1])) is :circle(_, :too_few_tracks)
}

test "chords that fix no ellipse and fit no circle give no outline" {
  chords = [-20.0, 0.0, 20.0].map(track => level_chord(track, track - 5.0, track + 5.0))
  expect night(chords) is :minimum(_, :undetermined)
}

test "timings of wildly different quality don't break the fit" {
  chords = round.chords([-10.0], each(1e-12, 1e-9, 1e-7)) + round.chords([3.0, 12.0], 0.5)
  if night(chords).outline() is some(outline) { expect outline.mean_radius().is_near(20.0, 0.1) }
}

test "the minimum size isn't taken from a doubtful chord" {
  doubtful = Chord { ..level_chord(0.0, -20.0, 20.0), front: End { x: 25.0, sigma: 6.0 } }
  sure = level_chord(0.1, -20.0, 20.0)
  expect night([doubtful, sure]) == :minimum(sure, :too_few_tracks)
}

// This walks around the ellipse that the report describes, by its center, its axes and its angle.
test "the outline stays on the chords' side of every miss, however wild they are" (seed: u32) {
  set_time_limit(120s)
  var rng = random.new(seed)
  tracks = List.filled_by(2 + rng.below(3), _ => 26.0 * rng.float() - 15.0)
  truth = Asteroid { angle: tau * rng.float() }
  chords = truth.rough_chords(tracks, 0.01 + rng.float(), 3.0 * rng.float(), seed)
  misses = List.filled_by(3, _ => 60.0 * rng.float() - 30.0)
  outline = night(chords, misses).outline() else return

  axes = outline.axes()
  for step in 0..360 {
    turn = tau * F64(step) / 360.0
    y = outline.center_y()
      + axes.long / 2.0 * turn.cos() * axes.angle.sin()
      + axes.short / 2.0 * turn.sin() * axes.angle.cos()
    for miss in misses { expect (y - miss) * (tracks[0] - miss) > -1e-6 }
  }
}

fn Measure.sigmas_from(self, truth: F64) -> F64 { (@value - truth).abs() / @sigma }

test "three chords that happen to lie on an ellipse don't make its size certain" {
  chords = Asteroid {}.rough_chords([-13.0, -2.0, 9.0], 0.05, 1.0, 19)
  :ellipse(accepted) = night(chords) else panic("no ellipse")
  expect accepted.estimate.long_axis().sigmas_from(50.0) < 3.0
}

// Returns the ellipses that are presented in 100 nights, of an asteroid with bumps of 1 km.
fn presented(truth: Asteroid, tracks: [F64]) -> List<Estimate> {
  var estimates = List<Estimate>()
  for seed in 0..100 {
    result = night(truth.rough_chords(tracks, 0.05, 1.0, seed))
    if result is :ellipse(accepted) { estimates.push(accepted.estimate) }
  }

  estimates
}

test "the uncertainties of the ellipses that three chords give are honest" {
  set_time_limit(120s)
  truth = Asteroid { angle: each(0.0, 0.5, 1.2) }
  estimates = presented(truth, [-13.0, -2.0, 9.0])
  expect estimates.size >= 30

  errors = estimates.flat_map(estimate => [
    estimate.long_axis().sigmas_from(truth.long),
    estimate.measure(outline => outline.axes().short).sigmas_from(truth.short),
    estimate.measure(outline => outline.center_x).sigmas_from(truth.x),
    estimate.measure(outline => outline.center_y()).sigmas_from(truth.y),
  ])
  expect 3 * errors.count(error => error <= 1.0) >= 2 * errors.size
  expect 25 * errors.count(error => error > 3.0) <= errors.size
}

// The strip is at most 10 km wide, and its chords are over 30 km long.
test "any number of chords on a narrow strip of a round asteroid give no ellipse" (seed: u32) {
  set_time_limit(120s)
  var rng = random.new(seed)
  (middle, width) = (round.y + 12.0 * rng.float() - 6.0, 2.0 + 8.0 * rng.float())
  tracks = List.filled_by(3 + rng.below(3), _ => middle + width * (rng.float() - 0.5))
  chords = round.rough_chords(tracks, 0.05, 0.5 + 0.5 * rng.float(), seed)
  misses = [round.y - 21.0, round.y + 21.0]
  expect night(chords, misses.first_items(rng.below(3))) is not :ellipse(_)
}

test "the ellipses that very uncertain clocks let through aren't overconfident" {
  set_time_limit(480s)
  truth = Asteroid {}
  var estimates = List<Estimate>()
  for seed in 0..100 {
    chords = truth.rough_chords(five_tracks, 0.05, 0.0, seed)
    result = night(with_clocks(chords, [20.0; 5], seed))
    if result is :ellipse(accepted) { estimates.push(accepted.estimate) }
  }

  expect estimates.size >= 30
  for covered in [
    estimates.count(estimate => estimate.long_axis().sigmas_from(truth.long) <= 1.0),
    estimates.count(estimate => estimate.angle().sigmas_from(truth.angle) <= 1.0),
  ] {
    expect 3 * covered >= 2 * estimates.size
  }
}

test "very uncertain clocks whose errors happen to line up don't give a long, thin ellipse" {
  (clock_sigma, slope) = (each(40.0, 600.0, 36000.0), each(-0.12, 0.12, 0.18))
  chords = Asteroid {}.chords(five_tracks)
  slanted = chords.map(line => mistimed(line, slope * line.track * clock_sigma, clock_sigma))
  expect night(slanted) is :circle(_, :undetermined)
}

// Cedar's miss is the one that's set aside.
fn with_miss_set_aside(chords: [Chord], track: F64, misses: [F64] = []) -> Conclusion {
  var observations = chords.map(line => saw_chord(line))
  observations.push(Observation { ..saw_miss(track, "Cedar"), is_set_aside: true })
  conclude(observations + misses.map(other => saw_miss(other)), motion)
}

// The asteroid reaches from -22 to 18.
test "a miss that's set aside rules out an outline that crosses it, and leaves any other alone" {
  chords = round.chords([0.0, -10.0, 10.0].first_items(each(2, 3)))
  for track in [-10.0, -5.0] {
    expect with_miss_set_aside(chords, track) == :minimum(chords[0], :miss_among_chords("Cedar"))
  }

  for track in [-21.9, 17.9] {
    expect with_miss_set_aside(chords, track) == :minimum(chords[0], :crossed_miss("Cedar"))
  }

  for track in [-22.3, 18.3] { expect with_miss_set_aside(chords, track) == night(chords) }
}

test "a miss that's set aside doesn't keep chords from being bunched" {
  expect with_miss_set_aside(thin_chords(10.0), 8.0, [-12.0]) is :minimum(_, :bunched)
}

test "a miss that's set aside isn't blamed if there's no outline without it" {
  expect with_miss_set_aside(round.chords([0.0]), 0.0) is :minimum(_, :too_few_tracks)
  chords = round.chords([-10.0, 0.0, 10.0])
  expect with_miss_set_aside(chords, 5.0, [6.0]) == night(chords, [6.0])
}

test "an outline may rest against a miss on the same track as one that's set aside" {
  chords = round.chords([-10.0, 10.0])
  expect with_miss_set_aside(chords, 17.0, [17.0]) == night(chords, [17.0])
}

test "the digits are rounded clear of a miss that's set aside" {
  chords = Asteroid { long: 39.97, short: 39.97 }.chords([-10.0, 10.0], 1.0)
  :circle(plain, _) = night(chords) else panic("no circle")
  room = Room { ceiling: plain.estimate.fit.outline.top }
  expect not plain.figure.fits_in(room, motion)

  :circle(cleared, _) = with_miss_set_aside(chords, room.ceiling) else panic("it was refused")
  expect cleared.estimate == plain.estimate and cleared.figure.fits_in(room, motion)
}
