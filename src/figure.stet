// An outline as a reader takes it away: its printed axes, angle and center, on the shadow plane.
//
// A fit may rest against a miss, and then plain rounding would cross it about half of the time.
import ./estimate { Estimate, Measure }
import ./event { Velocity }
import ./fit { Room }
import ./outline { Outline }
import ./printed { Printed, places_for }

const max_extra_digits = 6

// The axes are whole lengths, in km. `bearing` is the long one's, in degrees east of north.
pub type Form = circle(diameter: Printed) | ellipse(long: Printed, short: Printed, bearing: Printed)

// `east` and `north` are where its center is at the predicted time, in km.
pub data Figure { form: Form, east: Printed, north: Printed }

// Returns how wide it is across the shadow's path.
fn Form.breadth(self, velocity: Velocity) -> F64? {
  match self {
    :circle(diameter) => diameter.value()
    :ellipse(long, short, bearing) => {
      angle = (try bearing.value()).to_radians()
      (east, north) = (angle.sin(), angle.cos())
      long_part = (try long.value()) * velocity.across(east, north)
      short_part = (try short.value()) * velocity.along(east, north)
      long_part.hypot(short_part)
    }
  }
}

// Returns the lowest and the highest track that touch the figure, from its digits alone. Returns
// none if any of those isn't a number.
pub fn Figure.span(self, velocity: Velocity) -> (F64, F64)? {
  middle = velocity.across(try @east.value(), try @north.value())
  breadth = try @form.breadth(velocity)
  (middle - breadth / 2.0, middle + breadth / 2.0)
}

pub fn Figure.fits_in(self, room: Room, velocity: Velocity) -> Bool {
  @span(velocity) is some((bottom, top)) and room.floor <= bottom and top <= room.ceiling
}

// Returns `degrees` less a whole number of turns, so that it's from 0 to `turn`.
pub fn within_turn(degrees: F64, turn: F64) -> F64 { degrees - turn * (degrees / turn).floor() }

fn center_of(outline: Outline, velocity: Velocity) -> (F64, F64) {
  velocity.to_plane(outline.center_x, outline.center_y())
}

// The ways to keep clear of a miss: more digits for the center and the angle, and one less in the
// last digit of each axis.
type Rounding { extra_digits: Int, is_trimmed: Bool }

fn Rounding.axis(self, length: Measure) -> Printed {
  trim = if @is_trimmed { F64.powi(10.0, -places_for(length.sigma, 2)) } else { 0.0 }
  Printed(max(length.value - trim, 0.0), length.sigma)
}

fn Rounding.form(self, estimate: Estimate, velocity: Velocity) -> Form {
  claim (result is :circle(_)) == (estimate.fit.problem.shape is :circle)

  match estimate.fit.problem.shape {
    :circle => :circle(@axis(estimate.measure(outline => 2.0 * outline.mean_radius())))
    :ellipse => {
      long = @axis(estimate.long_axis())
      short = @axis(estimate.measure(outline => outline.axes().short))
      angle = estimate.angle()
      bearing = within_turn(velocity.heading() - angle.value.to_degrees(), 180.0)
      :ellipse(long, short, Printed(bearing, angle.sigma.to_degrees(), @extra_digits))
    }
  }
}

// Rounds an estimate as plainly as the room allows. Returns none if no rounding stays inside it.
pub fn round(estimate: Estimate, room: Room, velocity: Velocity) -> Figure? {
  claim if result is some(figure) {
    figure.fits_in(room, velocity)
      and (figure.form is :circle(_)) == (estimate.fit.problem.shape is :circle)
  }

  east = estimate.measure(outline => center_of(outline, velocity).0)
  north = estimate.measure(outline => center_of(outline, velocity).1)
  for extra_digits in 0..=max_extra_digits {
    for is_trimmed in [false, true] {
      figure = Figure {
        form: Rounding { extra_digits, is_trimmed }.form(estimate, velocity),
        east: Printed(east.value, east.sigma, extra_digits),
        north: Printed(north.value, north.sigma, extra_digits),
      }

      if figure.fits_in(room, velocity) { return figure }
    }
  }

  none
}
