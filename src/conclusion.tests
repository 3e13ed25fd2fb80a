import math { tau }
import random
import server/scenarios
import ./chord { End }
import ./helpers/asteroids {
  Asteroid, conclude_from, five_tracks, level_chord, mistimed, motion, round, saw_chord,
  thin_chords,
}
import ./helpers/nights { Report, Station, at_100, at_zero, numbers_after, watched }
import ./main

// --- Few chords ---

expect conclude_from([], [1.0, 2.0]) is :no_chord
expect conclude_from(round.chords([0.0]), [-30.0, 30.0]) is :minimum(_, :too_few_tracks)
expect conclude_from(round.chords([0.0, 0.0, 0.5])) is :minimum(_, :too_few_tracks)
expect conclude_from(round.chords([-10.0, 10.0])) is :circle(_, :too_few_tracks)
expect conclude_from(round.chords([-10.0, 10.0, 10.1])) is :circle(_, :too_few_tracks)
expect conclude_from(round.chords([-10.0, 0.0, 10.0]), [-30.0, 30.0]) is :ellipse(_)

test "tracks count as separate from a fiftieth of the minimum size" {
  expect conclude_from(round.chords([-2.0, 10.0, 10.79], 0.01)) is :circle(_, :too_few_tracks)
  expect conclude_from(round.chords([-2.0, 10.0, 10.81], 0.01)) is :circle(_, :bunched)
}

test "the minimum size isn't taken from a doubtful chord" {
  doubtful = Chord { ..level_chord(0.0, -20.0, 20.0), front: End { x: 25.0, sigma: 6.0 } }
  sure = level_chord(0.1, -20.0, 20.0)
  expect conclude_from([doubtful, sure]) == :minimum(sure, :too_few_tracks)
}

test "a night of misses gives no size" with scenarios {
  scenarios.run(main.main, autostart: false, () => {
    stations = [watched("Ash", 30.0), watched("Birch", -30.0)]
    expect at_zero.report(stations).outcome() == (1, "From 0 chords and 2 misses: no size.")
  })
}

test "one chord gives a minimum size, and exits with 1" with scenarios {
  scenarios.run(main.main, autostart: false, () => {
    expected = """
      From 1 chord and 0 misses: only a minimum size.
      There's no acceptable outline, because too few chords lie on separate tracks.
      Minimum size  41.868 ± 0.074 km
      """
    expect at_zero.report([watched("Ash", 0.0)]).outcome() == (1, expected)
  })
}

test "two chords give a circle, which a miss can hold back" with scenarios {
  scenarios.run(main.main, autostart: false, () => {
    stations = [at_zero.saw("Ash", -8.0, [(-1.8, 1.8)]), at_zero.saw("Birch", 8.0, [(-1.8, 1.8)])]
    expected = """
      From 2 chords and 1 miss: a circle.
      There's no ellipse, because too few chords lie on separate tracks.
      Diameter   39.2 ± 1.1 km, if the asteroid is round
      Center     -0.08 ± 0.69 km east and -0.6 ± 1.6 km north, at 0.000
      Roughness  0.61 km
      The outline rests against Cedar's miss, which the chords alone would cross.
      """
    expect at_zero.report(stations + [at_zero.saw("Cedar", 19.0, [])]).outcome() == (0, expected)
  })
}

test "three chords give an ellipse" with scenarios {
  scenarios.run(main.main, autostart: false, () => {
    stations = [watched("Ash", -14.0), watched("Birch", 0.0), watched("Dogwood", 11.0)]
    expected = """
      From 3 chords and 1 miss: an ellipse.
      Long axis       50.1 ± 1.4 km
      Short axis      29.97 ± 0.73 km
      Mean diameter   38.7 ± 1.1 km
      Position angle  61.4 ± 2.4 degrees east of north
      Center          2.98 ± 0.25 km east and -1.99 ± 0.35 km north, at 0.000
      Roughness       none beyond the timing's uncertainty
      """
    expect at_zero.report(stations + [watched("Fir", 25.0)]).outcome() == (0, expected)
  })
}

// --- Bunched chords ---

test "chords that are too close together to fix an ellipse give a circle" {
  chords = [
    level_chord(-2.0, -20.0, 20.0),
    level_chord(0.0, -19.9, 19.9),
    level_chord(2.0, -20.0, 20.0),
  ]
  expect conclude_from(chords) is :circle(_, :bunched)
}

test "chords are bunched under a third of the greatest length, however badly that one is timed" {
  (spread, is_bunched) = each((15.99, true), (16.0, false))
  var chords = thin_chords(spread)
  chords[1].front.sigma = each(0.1, 13.0)
  expect (conclude_from(chords) is :circle(_, :bunched) | :minimum(_, :bunched)) == is_bunched
}

test "close chords aren't bunched if they span half of the room between the nearest misses" {
  chords = thin_chords(10.0)
  expect conclude_from(chords, [30.0, 8.0, -12.0, -40.0]) is :ellipse(_)
  expect conclude_from(chords, [30.0, 8.0, -12.01, -40.0]) is :minimum(_, :bunched)
  expect conclude_from(chords, each([6.0, 7.0], [-6.0, -7.0])) is :minimum(_, :bunched)
}

test "a miss among bunched chords, and too few tracks, come first" {
  expect conclude_from(thin_chords(10.0), [1.0]) is :minimum(_, :miss_among_chords(_))
  expect conclude_from(round.chords([-4.0, 0.0, 0.1])) is :circle(_, :too_few_tracks)
}

// The strip is at most 10 km wide, and its chords are over 30 km long.
test "any number of chords on a narrow strip of a round asteroid give no ellipse" (seed: u32) {
  set_time_limit(120s)
  var rng = random.new(seed)
  (middle, width) = (round.y + 12.0 * rng.float() - 6.0, 2.0 + 8.0 * rng.float())
  tracks = List.filled_by(3 + rng.below(3), _ => middle + width * (rng.float() - 0.5))
  chords = round.rough_chords(tracks, 0.05, 0.5 + 0.5 * rng.float(), seed)
  misses = [round.y - 21.0, round.y + 21.0]
  expect conclude_from(chords, misses.first_items(rng.below(3))) is not :ellipse(_)
}

test "three chords 2 km apart, on a round asteroid of 42 km, give a circle" with scenarios {
  scenarios.run(main.main, autostart: false, () => {
    stations = [
      at_100.saw("Ash", 5.0, [(98.07, 102.13)]),
      at_100.saw("Birch", 3.0, [(97.93, 102.27)]),
      at_100.saw("Cedar", 1.0, [(98.07, 102.13)]),
    ]
    expected = """
      From 3 chords and 0 misses: a circle.
      There's no ellipse, because the chords' tracks are too close together.
      Diameter   41.7 ± 5.9 km, if the asteroid is round
      Center     -1.00 ± 0.50 km east and 3.0 ± 6.7 km north, at 100.000
      Roughness  0.86 km
      """
    expect at_100.report(stations).outcome() == (0, expected)
  })
}

test "close chords give a thin ellipse only if misses hem them in" with scenarios {
  scenarios.run(main.main, autostart: false, () => {
    stations: List<Station> = [
      at_100.saw("Ash", 9.0, []),
      at_100.saw("Birch", 5.0, [(98.2504, 101.7496)]),
      at_100.saw("Cedar", 0.0, [(97.5, 102.5)]),
      at_100.saw("Dogwood", -5.0, [(98.2504, 101.7496)]),
    ]
    hemmed = """
      From 3 chords and 2 misses: an ellipse.
      Long axis       50.01 ± 0.31 km
      Short axis      14.00 ± 0.39 km
      Mean diameter   26.46 ± 0.49 km
      Position angle  90.00 ± 0.30 degrees east of north
      Center          0.00 ± 0.20 km east and 0.000 ± 0.079 km north, at 100.000
      Roughness       none beyond the timing's uncertainty
      """
    expect at_100.report(stations + [at_100.saw("Elm", -9.0, [])]).outcome() == (0, hemmed)

    bunched = """
      From 3 chords and 2 misses: only a minimum size.
      There's no acceptable outline, because the chords' tracks are too close together.
      Minimum size  50.0121 ± 0.0093 km
      """
    expect at_100.report(stations + [at_100.saw("Elm", -12.0, [])]).outcome() == (1, bunched)
  })
}

// --- Misses ---

test "a miss between two chords, or on one, rules out every outline" {
  chords = round.chords([-10.0, 0.0, 10.0])
  expect conclude_from(chords, [each(-10.0, 0.0, 5.0, 10.0)])
    == :minimum(chords[1], :miss_among_chords("Birch"))
}

test "an observer who can't confirm a miss doesn't limit the outline" {
  unsure = Observation { name: "Cedar", track: each(5.0, 12.0), finding: :doubt(:too_noisy) }
  observations = round.chords([-10.0, 0.0, 10.0]).map(line => saw_chord(line)) + [unsure]
  outline = conclude(observations, motion).outline() else panic("no outline")
  expect outline.top.is_near(18.0, 0.01)
}

test "a miss that the chords can't be squeezed inside gives no outline" {
  expect conclude_from(round.chords([-6.0, 2.0]), [-6.5, 2.5]) is :minimum(_, :too_rough)
}

// This walks around the ellipse that the report describes, by its center, its axes and its angle.
test "the outline stays on the chords' side of every miss, however wild they are" (seed: u32) {
  set_time_limit(120s)
  var rng = random.new(seed)
  tracks = List.filled_by(2 + rng.below(3), _ => 26.0 * rng.float() - 15.0)
  truth = Asteroid { angle: tau * rng.float() }
  chords = truth.rough_chords(tracks, 0.01 + rng.float(), 3.0 * rng.float(), seed)
  misses = List.filled_by(3, _ => 60.0 * rng.float() - 30.0)
  outline = conclude_from(chords, misses).outline() else return

  axes = outline.axes()
  for step in 0..360 {
    turn = tau * F64(step) / 360.0
    y = outline.center_y()
      + axes.long / 2.0 * turn.cos() * axes.angle.sin()
      + axes.short / 2.0 * turn.sin() * axes.angle.cos()
    for miss in misses { expect (y - miss) * (tracks[0] - miss) > -1e-6 }
  }
}

// Rebuilds the outline as a reader of the summary would.
fn read_outline(summary: Str) -> Asteroid? {
  center = try numbers_after("Center", summary)
  (x, y) = (center[0], center[2])
  if numbers_after("Diameter", summary) is some(diameter) {
    return Asteroid { x, y, long: diameter[0], short: diameter[0] }
  }

  long = (try numbers_after("Long axis", summary))[0]
  short = (try numbers_after("Short axis", summary))[0]
  bearing = (try numbers_after("Position angle", summary))[0]
  Asteroid { x, y, long, short, angle: (90.0 - bearing).to_radians() }
}

test "the printed outline doesn't cross the miss that it rests against" with scenarios {
  scenarios.run(main.main, autostart: false, () => {
    two: List<Station> = [
      at_zero.saw("Ash", -8.0, [(-1.8, 1.8)]),
      at_zero.saw("Birch", 8.0, [(-1.8, 1.8)]),
    ]
    three: List<Station> = [watched("Ash", -14.0), watched("Birch", 0.0), watched("Dogwood", 11.0)]
    (stations, miss) = each((two, 19.0), (three, 15.0), (two, -19.0), (three, -19.0))
    Report { summary, .. } = at_zero.report(stations + [at_zero.saw("Cedar", miss, [])])
    expect summary.contains("rests against Cedar's miss")
    outline = read_outline(summary) else panic("there's no outline")
    expect outline.chord(miss * (1.0 + 1e-10)) is none and outline.chord(miss * 0.99) is not none
  })
}

// --- Outlines that are too rough or too uncertain ---

test "chords that no ellipse comes near give no outline" {
  chords = [
    level_chord(-10.0, -15.0, 15.0),
    level_chord(0.0, 5.0, 45.0),
    level_chord(10.0, -15.0, 15.0),
  ]
  expect conclude_from(chords) == :minimum(chords[1], :too_rough)
}

// Sliding one of these chords along its track gives a roughness of 4% of the radius for each km.
test "the chords' ends may scatter by 15% of the radius, and no more" {
  fixed = level_chord(-12.0, -16.0, 16.0)
  expect conclude_from([fixed, level_chord(12.0, 3.7 - 16.0, 3.7 + 16.0)]) is :circle(_, _)
  expect conclude_from([fixed, level_chord(12.0, 3.8 - 16.0, 3.8 + 16.0)])
    is :minimum(_, :too_rough)
}

test "the long axis may be uncertain by half, and no more" {
  (timing, share, is_accepted) = each((13.6, 0.49, true), (14.2, 0.51, false))
  chords = round.chords([-14.0, 10.0], timing)
  long = Estimate(fit.best(:circle, chords, Room {})).long_axis()
  expect (long.sigma / long.value).is_near(share, 0.005)
  if is_accepted {
    expect conclude_from(chords) is :circle(_, _)
  } else {
    expect conclude_from(chords) is :minimum(_, :undetermined)
  }
}

test "chords that aren't bunched, but fix no ellipse, give a circle" {
  chords = [-7.0, 0.0, 7.0].map(track => level_chord(track, -20.0, 20.0))
  expect conclude_from(chords) is :circle(_, :undetermined)
}

test "chords that fix no ellipse and fit no circle give no outline" {
  chords = [-20.0, 0.0, 20.0].map(track => level_chord(track, track - 5.0, track + 5.0))
  expect conclude_from(chords) is :minimum(_, :undetermined)
}

test "timings of wildly different quality don't break the fit" {
  chords = round.chords([-10.0], each(1e-12, 1e-9, 1e-7)) + round.chords([3.0, 12.0], 0.5)
  if conclude_from(chords).outline() is some(outline) {
    expect outline.mean_radius().is_near(20.0, 0.1)
  }
}

test "very uncertain clocks whose errors happen to line up don't give a long, thin ellipse" {
  (clock_sigma, slope) = (each(40.0, 600.0, 36000.0), each(-0.12, 0.12, 0.18))
  chords = Asteroid {}.chords(five_tracks)
  slanted = chords.map(line => mistimed(line, slope * line.track * clock_sigma, clock_sigma))
  expect conclude_from(slanted) is :circle(_, :undetermined)
}
