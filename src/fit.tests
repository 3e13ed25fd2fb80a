import ./helpers/asteroids { Asteroid, five_tracks, mistimed, with_clocks }

test "exact chords give back the ellipse, at any angle and any scale" {
  scale = each(0.002, 1.0, 40.0)
  angle = each(-1.2, -0.4, 0.0, 0.7, 1.5)
  truth = Asteroid { x: 9e5, y: -9e5, long: 50.0 * scale, short: 30.0 * scale, angle }
  tracks = [-11.0, 2.0, 9.0].map(offset => truth.y + offset * scale)
  fitted = best(:ellipse, truth.chords(tracks, 0.1 * scale), Room {})
  axes = fitted.outline.axes()
  expect (axes.long - truth.long).abs() < 0.01 * scale
  expect (axes.short - truth.short).abs() < 0.01 * scale
  expect (axes.angle - angle).abs() < 0.001
  expect (fitted.outline.center_x - truth.x).abs() < 0.01 * scale
  expect (fitted.outline.center_y() - truth.y).abs() < 0.01 * scale
  expect fitted.roughness == 0.0 and fitted.is_bounded
}

test "two chords give back a circle, even from one side of it" {
  truth = Asteroid { long: 40.0, short: 40.0 }
  fitted = best(:circle, truth.chords([each(-15.0, 8.0), 17.9]), Room {})
  expect fitted.outline.mean_radius().is_near(20.0, 0.01)
  expect fitted.outline.center_y().is_near(-2.0, 0.01)
}

test "a miss holds the outline back, and one that's clear of it changes nothing" {
  chords = Asteroid { long: 40.0, short: 40.0 }.chords([-10.0, 0.0, 10.0])
  shape = each(Shape.all)
  expect best(shape, chords, Room { ceiling: 16.0 }).outline.top == 16.0
  expect best(shape, chords, Room { floor: -19.0 }).outline.bottom == -19.0
  expect best(shape, chords, Room { floor: -23.0, ceiling: 19.0 }).outline.top.is_near(18.0, 0.01)
}

test "a badly timed end counts for less" {
  var chords = Asteroid {}.chords([-14.0, -5.0, 3.0, 11.0])
  chords[1].front.x += 8.0
  chords[1].front.sigma = 10.0
  expect best(:ellipse, chords, Room {}).outline.axes().long.is_near(50.0, 0.02)
}

test "the roughness is the height of the bumps" {
  tracks = List.filled_by(60, i => F64(i) * 0.5 - 17.0)
  fitted = best(:ellipse, Asteroid {}.rough_chords(tracks, 0.3, 0.8, each(0..3)), Room {})
  expect 0.65 < fitted.roughness < 0.95
}

test "chords that don't shorten toward either side have no bound" {
  line = Asteroid {}.chords([0.0])[0]
  chords = [-5.0, 0.0, 5.0].map(track => Chord { ..line, track })
  expect not best(:ellipse, chords, Room {}).is_bounded
}

test "no top and bottom on a grid fit better than the search's" (seed: u32) {
  chords = Asteroid {}.rough_chords([-15.0, -6.0, 1.0, 9.0], 0.3, 1.5, seed)
  Fit { problem, outline, .. } = best(each(Shape.all), chords, Room { floor: -24.0 })
  least = problem.misfit(outline.top, outline.bottom)
  for up in 1..=15 {
    for down in 1..=9 {
      expect problem.misfit(9.0 + F64(up), -15.0 - F64(down)) > least - 0.001
    }
  }
}

test "a chord whose clock is very uncertain still gives its length" {
  var chords = Asteroid {}.chords([-14.0, 0.0, 11.0], 0.003)
  (at, clock_sigma) = (each(0..3), each(20.0, 600.0, 1e5))
  chords[at] = mistimed(chords[at], each(-2.9, 0.5) * clock_sigma, clock_sigma)
  Fit { outline, roughness, .. } = best(:ellipse, chords, Room {})
  expect outline.axes().long.is_near(50.0, 0.01) and outline.axes().short.is_near(30.0, 0.01)
  expect outline.center_x.is_near(3.0, 0.01) and roughness == 0.0
}

test "very loose chords aren't lost in the rounding of a sharp one" {
  var chords = Asteroid {}.chords(five_tracks, 0.0003).map(line => mistimed(line, 0.0, 1e5))
  chords[each(0..5)].clock_sigma = 0.0
  expect best(:ellipse, chords, Room {}).outline.axes().angle.is_near(0.5, 0.001)
}

test "clocks that err as stated don't make a smooth asteroid rough" {
  seed = each(0..100)
  smooth = Asteroid {}.rough_chords(five_tracks, 0.01, 0.0, seed)
  expect best(:ellipse, with_clocks(smooth, [each(1.0, 10.0); 5], seed), Room {}).roughness < 0.05
}

test "a slide that's far beyond its clock's uncertainty is roughness" {
  var chords = Asteroid {}.chords(five_tracks, 0.003)
  chords[2] = mistimed(chords[2], 3.0)
  certain = best(:ellipse, chords, Room {})
  chords[2].clock_sigma = each(1e-300, 0.01, 0.1)
  expect certain.roughness > 1.0
  expect best(:ellipse, chords, Room {}).roughness.is_near(certain.roughness, 0.05)
}

test "uncertain clocks don't hide the bumps" {
  (tracks, seed) = (List.filled_by(300, i => F64(i) * 0.1 - 17.0), each(0..3))
  rough = Asteroid {}.rough_chords(tracks, 0.3, 0.8, seed)
  chords = with_clocks(rough, [each(0.3, 1.0, 10.0); 300], seed)
  expect 0.65 < best(:ellipse, chords, Room {}).roughness < 0.95
}

// The textbook's misfit, from the inverse of each chord's covariance matrix.
fn correlated_misfit(pairs: [Pair], outline: Outline) -> F64 {
  math.sum_of(pairs, pair => {
    shared = pair.clock_sigma.powi(2)
    (a, b) = (1.0 / pair.front.weight + shared, 1.0 / pair.back.weight + shared)
    (front, back) = (pair.front.residual(outline), pair.back.residual(outline))
    (b * front * front - 2.0 * shared * front * back + a * back * back) / (a * b - shared * shared)
  })
}

test "no nudge to the outline suits sliding chords better" (seed: u32) {
  rough = Asteroid {}.rough_chords(five_tracks, 0.3, 0.3, seed)
  var chords = with_clocks(rough, [0.5, 0.0, 30.0, 0.1, 2.0], seed)
  chords[0].front.sigma = 1.5
  chords[2].back.sigma = 1.0
  Fit { problem, outline, .. } = best(:ellipse, chords, Room {})
  for step in [-0.01, 0.01] {
    for nudged in [
      Outline { ..outline, top: outline.top + step },
      Outline { ..outline, bottom: outline.bottom + step },
      Outline { ..outline, center_x: outline.center_x + step },
      Outline { ..outline, half_width: outline.half_width + step },
      Outline { ..outline, lean: outline.lean + step },
    ] {
      expect correlated_misfit(problem.pairs, nudged) > correlated_misfit(problem.pairs, outline)
    }
  }
}

test "a clock that's as uncertain as its chord's timing takes half of the error" {
  var chords = Asteroid {}.chords(five_tracks, 0.001)
  chords[2] = mistimed(Asteroid {}.chords([-1.0], F64.sqrt(2.0))[0], 1.0, 1.0)
  fitted = best(:ellipse, chords, Room {})
  expect fitted.slide_of(chords[2]).is_near(-0.5, 0.001) and fitted.slide_of(chords[0]) == 0.0
}
