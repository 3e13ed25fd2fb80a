// An ellipse in the shadow's axes.
//
// It's held by its top and bottom, and not by its own axes, because every observer's track is a
// line of constant y. So whether it crosses a track is just a comparison.

// Its points are (center_x + half_width cos t + lean sin t, center_y + half_height sin t).
pub data Outline {
  top: F64,
  bottom: F64,
  center_x: F64,
  half_width: F64,  // half of the chord through its center
  lean: F64,        // how far its top is ahead of its center
}

pub table Side | sign: F64 {
  front        | 1.0
  back         | -1.0
}

// The whole lengths of an ellipse's axes, and the angle from x to the long one, in radians.
pub data Axes { long: F64, short: F64, angle: F64 }

pub fn Outline.crosses(self, track: F64) -> Bool { @bottom < track < @top }

pub fn Outline.center_y(self) -> F64 { (@top + @bottom) / 2.0 }

pub fn Outline.half_height(self) -> F64 { (@top - @bottom) / 2.0 }

pub spec fn Outline.is_round(self) -> Bool {
  @lean == 0.0 and identical(@half_width, (@top - @bottom) / 2.0)
}

// Returns the radius of a circle of the same area.
pub fn Outline.mean_radius(self) -> F64 { (@half_width.abs() * @half_height()).sqrt() }

// Returns (cos t, sin t) where a track meets one side. Rounding can put a track that grazes the
// outline just outside it.
pub fn Outline.phase(self, track: F64, side: Side) -> (F64, F64) {
  sine = (track - @center_y()) / @half_height()
  (side.sign * max(1.0 - sine * sine, 0.0).sqrt(), sine)
}

pub fn Outline.x_at(self, track: F64, side: Side) -> F64 {
  (cosine, sine) = @phase(track, side)
  @center_x + @half_width * cosine + @lean * sine
}

// Returns the cosine of the angle between a track and the outline's normal: 1 where the track meets
// it squarely, and 0 where it grazes it.
pub fn Outline.squareness(self, track: F64, side: Side) -> F64 {
  (cosine, sine) = @phase(track, side)
  rise = @half_height() * cosine
  rise.abs() / rise.hypot(@lean * cosine - @half_width * sine)
}

pub fn Outline.axes(self) -> Axes {
  xx = @half_width.powi(2) + @lean.powi(2)
  yy = @half_height().powi(2)
  xy = @lean * @half_height()
  half_long = ((xx + yy) / 2.0 + xy.hypot((xx - yy) / 2.0)).sqrt()
  Axes {
    long: 2.0 * half_long,
    short: 2.0 * @mean_radius().powi(2) / half_long,
    angle: F64.atan2(2.0 * xy, xx - yy) / 2.0,
  }
}

// Returns the same ellipse with x and y exchanged.
pub fn Outline.transposed(self) -> Outline {
  half_extent = @half_width.hypot(@lean)
  Outline {
    top: @center_x + half_extent,
    bottom: @center_x - half_extent,
    center_x: @center_y(),
    half_width: @half_width * @half_height() / half_extent,
    lean: @lean * @half_height() / half_extent,
  }
}

// Returns the ellipse whose chords are as long as this one's, but which has another lean. The chord
// on the track `pivot` stays where it is.
pub fn Outline.leaning(self, lean: F64, pivot: F64) -> Outline {
  (_, sine) = @phase(pivot, :front)
  Outline { ..self, lean, center_x: @center_x + (@lean - lean) * sine }
}
