import math { tau }
import random
import ./helpers/asteroids { Asteroid }

fn Printed.number(self) -> F64 { @digits.to_float() else panic("a figure holds numbers") }

// Walks around the figure on the plane, and returns the lowest and highest tracks that it meets.
fn Figure.walk(self, heading: F64) -> (F64, F64) {
  (long, short, bearing) = match @form {
    :circle(diameter) => (diameter.number(), diameter.number(), 0.0)
    :ellipse(a, b, degrees) => (a.number(), b.number(), degrees.number().to_radians())
  }

  var lowest = F64.infinity(), highest = -F64.infinity()
  for step in 0..3600 {
    turn = tau * F64(step) / 3600.0
    (p, q) = (long / 2.0 * turn.cos(), short / 2.0 * turn.sin())
    east = @east.number() + p * bearing.sin() + q * bearing.cos()
    north = @north.number() + p * bearing.cos() - q * bearing.sin()
    track = north * heading.sin() - east * heading.cos()
    (lowest, highest) = (min(lowest, track), max(highest, track))
  }

  (lowest, highest)
}

test "a fit that misses hold back can be printed, and its digits cross neither" (seed: u32) {
  set_time_limit(120s)
  var rng = random.new(seed)
  truth = Asteroid { angle: tau * rng.float() }
  chords = truth.rough_chords([-12.0, 0.0, 9.0], 0.01 + rng.float(), rng.float(), seed)
  room = Room { floor: -15.0 - 10.0 * rng.float(), ceiling: 11.0 + 10.0 * rng.float() }
  estimate = Estimate(fit.best(fit.Shape.all[rng.below(2)], chords, room))
  for _ in 0..8 {
    heading = tau * rng.float()
    velocity = Velocity { east: 7.0 * heading.sin(), north: 7.0 * heading.cos() }
    figure = round(estimate, room, velocity) else panic("no rounding fits")
    (lowest, highest) = figure.walk(heading)
    expect room.floor - 1e-9 <= lowest and highest <= room.ceiling + 1e-9

    (bottom, top) = figure.span(velocity) else panic("it has no span")
    expect bottom.is_near(lowest, 1e-3) and top.is_near(highest, 1e-3)
  }
}

// Returns a circle that's 20.004 ± 0.2 km across, and 0.06 ± 2 km to the left of the origin.
fn unsure_circle() -> Estimate {
  fitted = fit.best(:circle, Asteroid {}.chords([-5.0, 5.0]), Room {})
  outlines = [(0.06, 10.002), (2.06, 10.102)].map(((y, radius)) => {
    Outline { top: y + radius, bottom: y - radius, center_x: y, half_width: radius, lean: 0.0 }
  })

  Estimate { fit: fit.Fit { ..fitted, outline: outlines[0] }, repeats: [outlines[1]] }
}

fn digits_under(ceiling: F64) -> Text? {
  figure = try round(unsure_circle(), Room { ceiling }, Velocity { east: 1.0, north: 0.0 })
  :circle(diameter) = figure.form else panic("it isn't a circle")
  "{diameter.text()} at {figure.north.text()}"
}

test "a figure is trimmed, and then gets more digits, only if a miss needs that" {
  expect digits_under(11.0) == "20.00 ± 0.20 at 0.1 ± 2.0"
  expect digits_under(10.098) == "19.99 ± 0.20 at 0.1 ± 2.0"
  expect digits_under(10.062) == "20.00 ± 0.20 at 0.06 ± 2.00"
  expect digits_under(10.0) is none
}
