// Decides what the observations justify: an ellipse, a circle, a minimum size or nothing.
import ./chord { Chord, Observation, chords_in, not_set_aside }
import ./estimate { Estimate, Measure }
import ./event { Velocity }
import ./figure { Figure }
import ./fit { Fit, Room, Shape, max_roughness }
import ./outline { Outline }

// Tracks that are closer than this share of the minimum size say no more about shape than one does.
const min_spacing = 0.02

// Chords are bunched if their tracks span less than a third of the greatest length, and less than
// half of the room between the misses. Small bumps can then pass for the curve of a thin ellipse.
const length_divisor = 3.0
const room_divisor = 2.0

// An outline is refused if its long axis is uncertain by more than this share of its length.
const max_uncertainty = 0.5

// Why there's no ellipse, or no outline at all.
pub type Obstacle =
  | too_few_tracks
  | miss_among_chords(Text)
  | crossed_miss(Text)  // one that's set aside, and so didn't hold the fit back
  | bunched
  | too_rough
  | undetermined

// An acceptable fit, and the digits that describe it in the report.
pub data Accepted { estimate: Estimate, figure: Figure }

spec fn Accepted.is_circle(self) -> Bool {
  @estimate.fit.is_circle() and @figure.form is :circle(_)
}

pub type Conclusion =
  | no_chord
  | minimum(Chord, Obstacle)
  | circle(Accepted, Obstacle)
  | ellipse(Accepted)

// The outline that the observers who aren't set aside would give. It's a circle if something stood
// in the way of an ellipse.
type Proposal { accepted: Accepted, why_no_ellipse: Obstacle? }

pub fn Conclusion.fitted(self) -> read Fit? {
  match self {
    :no_chord | :minimum(_, _) => none
    :circle(accepted, _) | :ellipse(accepted) => accepted.estimate.fit
  }
}

pub fn Conclusion.outline(self) -> Outline? { @fitted()?.outline }

// Returns the observations to count and draw. Of those that are set aside, that's only a miss which
// ruled out the outline.
pub fn Conclusion.evidence(self, observations: [Observation]) -> List<Observation> {
  observations.filter(seen => not seen.is_set_aside or @is_limited_by(seen))
}

fn Conclusion.is_limited_by(self, seen: Observation) -> Bool {
  seen.finding is :miss
    and self is :minimum(_, :miss_among_chords(name) | :crossed_miss(name))
    and name == seen.name
}

// Returns an observation with its chord where the fit slid it to.
pub fn Conclusion.place(self, seen: Observation) -> Observation {
  claim result.name == seen.name and identical(result.track, seen.track)
  claim if seen.finding is :chord(line, _) {
    result.finding is :chord(moved, _) and line.may_slide_to(moved)
  } else {
    identical(result, seen)
  }

  // With no outline, nothing slides.
  claim if self is :no_chord | :minimum(_, _) { identical(result, seen) }

  :chord(line, blink) = seen.finding else return seen
  fitted = @fitted() else return seen
  Observation { ..seen, finding: :chord(line.slid(fitted.slide_of(line)), blink) }
}

fn count_distinct(tracks: [F64], spacing: F64) -> Int {
  claim result <= tracks.size

  var count = 0, last = -F64.infinity()
  for track in tracks.sorted_by(each_one => each_one) {
    if track - last >= spacing {
      count += 1
      last = track
    }
  }

  count
}

spec fn has_no_miss(room: Room, observations: [Observation]) -> Bool {
  every seen in observations {
    if seen.finding is :miss { seen.track <= room.floor or seen.track >= room.ceiling }
  }
}

spec fn ends_at_misses(room: Room, lowest: F64, highest: F64, observations: [Observation]) -> Bool {
  has_floor = any seen in observations {
    seen.finding is :miss and identical(seen.track, room.floor)
  }

  has_ceiling = any seen in observations {
    seen.finding is :miss and identical(seen.track, room.ceiling)
  }

  (room.floor == -F64.infinity() or (has_floor and room.floor < lowest))
    and (room.ceiling == F64.infinity() or (has_ceiling and room.ceiling > highest))
}

// Finds the nearest miss on each side. An ellipse can't reach past a miss that's among the chords.
fn room_around(lowest: F64, highest: F64, observations: [Observation]) -> Room {
  claim if succeeds { has_no_miss(result, observations) }
  claim if succeeds { ends_at_misses(result, lowest, highest, observations) }

  var room = Room {}
  for seen in observations {
    if seen.finding is not :miss { continue }
    if seen.track > highest {
      room.ceiling = min(room.ceiling, seen.track)
    } else if seen.track < lowest {
      room.floor = max(room.floor, seen.track)
    } else {
      fail Obstacle.miss_among_chords(seen.name)
    }
  }

  room
}

// Says that the distance between the outermost tracks is at least half of that between two misses,
// one on each side of them.
spec fn fills_half_of_room(lowest: F64, highest: F64, observations: [Observation]) -> Bool {
  any left in observations {
    left.finding is :miss and left.track > highest and any right in observations {
      right.finding is :miss
        and right.track < lowest
        and not (highest - lowest < (left.track - right.track) / 2.0)
    }
  }
}

// This is the rule in README.md. It's written out, so that the code's own numbers can't drift.
spec fn are_bunched(chords: [Chord], observations: [Observation]) -> Bool {
  tracks = chords.map(line => line.track)
  (some(lowest), some(highest)) = (tracks.min(), tracks.max()) else return false
  is_narrow = any line in chords { highest - lowest < line.length() / 3.0 }
  is_narrow and not fills_half_of_room(lowest, highest, observations)
}

// A room that's open on either side is endless, so the chords can't fill half of it.
proof fn narrow_room_has_two_misses(
  room: Room,
  lowest: F64,
  highest: F64,
  observations: [Observation],
) {
  require ends_at_misses(room, lowest, highest, observations)
  require highest - lowest < F64.infinity()
  require not (highest - lowest < (room.ceiling - room.floor) / 2.0)
  claim fills_half_of_room(lowest, highest, observations)

  prove room.ceiling != F64.infinity()
}

// These are the limits in README.md. They're written out, so that the code's own can't drift.
spec fn is_within_limits(estimate: Estimate, long: Measure) -> Bool {
  estimate.fit.roughness <= 0.15 * estimate.fit.outline.mean_radius()
    and long.sigma <= 0.5 * long.value
}

fn acceptable_fit(shape: Shape, chords: [Chord], room: Room, velocity: Velocity) -> Accepted {
  claim if succeeds { room.holds(result.estimate.fit.outline) }
  claim if succeeds { result.figure.fits_in(room, velocity) }
  claim if succeeds {
    is_within_limits(result.estimate, result.estimate.long_axis())
  }

  claim if succeeds and shape is :circle { result.is_circle() }

  fitted = fit.best(shape, chords, room)
  if not (fitted.is_bounded and fitted.outline.half_width > 0.0) { fail Obstacle.undetermined }
  if not (fitted.roughness <= max_roughness * fitted.outline.mean_radius()) {
    fail Obstacle.too_rough
  }

  estimate = Estimate(fitted)
  long = estimate.long_axis()
  if not (long.sigma <= max_uncertainty * long.value) { fail Obstacle.undetermined }

  // A fit that can't be printed clear of the misses is refused here, while a circle can be tried.
  rounded = figure.round(estimate, room, velocity) else fail Obstacle.undetermined
  Accepted { estimate, figure: rounded }
}

// If a circle won't do either, it's the ellipse's obstacle that explains the result.
fn circle_instead(obstacle: Obstacle, chords: [Chord], room: Room, velocity: Velocity) -> Proposal {
  accepted = acceptable_fit(:circle, chords, room, velocity) catch _ { fail obstacle }
  Proposal { accepted, why_no_ellipse: obstacle }
}

fn propose(
  chords: [Chord],
  minimum_size: F64,
  observations: [Observation],
  velocity: Velocity,
) -> Proposal {
  claim if succeeds and result.why_no_ellipse is none { not are_bunched(chords, observations) }

  tracks = chords.map(line => line.track)
  (some(lowest), some(highest)) = (tracks.min(), tracks.max()) else panic("there's a chord")
  room = room_around(lowest, highest, observations)

  track_count = count_distinct(tracks, min_spacing * minimum_size)
  if track_count < 2 { fail Obstacle.too_few_tracks }
  if track_count < 3 {
    circle = acceptable_fit(:circle, chords, room, velocity)
    return Proposal { accepted: circle, why_no_ellipse: :too_few_tracks }
  }

  spread = highest - lowest
  if chords.any(line => spread < line.length() / length_divisor)
      and spread < (room.ceiling - room.floor) / room_divisor {
    return circle_instead(:bunched, chords, room, velocity)
  }

  prove not are_bunched(chords, observations) by {
    if chords.any(line => spread < line.length() / length_divisor) {
      narrow_room_has_two_misses(room, lowest, highest, observations)
    }
  }

  accepted = acceptable_fit(:ellipse, chords, room, velocity) catch :undetermined {
    return circle_instead(:undetermined, chords, room, velocity)
  }

  Proposal { accepted, why_no_ellipse: none }
}

// A miss that's set aside took no part in the fit, but it's still confirmed. So the outline is
// refused if it crosses one.
fn Accepted.clear_of(take self, misses: [Observation], velocity: Velocity) -> Accepted {
  Fit { problem, outline, .. } = @estimate.fit
  room = room_around(problem.lowest, problem.highest, misses)
  crossed = misses.first_where(seen => outline.crosses(seen.track))
  if crossed is some(miss) { fail Obstacle.crossed_miss(miss.name) }
  if @figure.fits_in(room, velocity) { return self }

  // Only its digits cross such a miss, so they're rounded again, in the narrower room.
  rounded = figure.round(@estimate, room, velocity) else fail Obstacle.undetermined
  Accepted { ..self, figure: rounded }
}

fn Proposal.confirm(take self, misses: [Observation], velocity: Velocity) -> Conclusion {
  accepted = @accepted.clear_of(misses, velocity)
  if @why_no_ellipse is some(obstacle) { :circle(accepted, obstacle) } else { :ellipse(accepted) }
}

// Returns the chord that gives the minimum size. One that's long only by a doubtful timing isn't
// the best evidence of that.
fn minimum_size_chord(chords: [Chord]) -> Chord? {
  chords.max_by(line => line.length() - 2.0 * line.length_sigma())
}

pub fn conclude(observations: [Observation], velocity: Velocity) -> Conclusion {
  // An outline that crosses a confirmed miss is never presented, even if the miss is set aside.
  claim if result is :circle(accepted, _) | :ellipse(accepted) {
    every seen in observations {
      if seen.finding is :miss {
        not (accepted.estimate.fit.outline.bottom < seen.track < accepted.estimate.fit.outline.top)
      }
    }
  }

  // The outline that a reader would draw from the printed axes, angle and center crosses none.
  claim if result is :circle(accepted, _) | :ellipse(accepted) {
    accepted.figure.span(velocity) is some((bottom, top)) and every seen in observations {
      if seen.finding is :miss { seen.track <= bottom or seen.track >= top }
    }
  }

  // An outline is only presented if the chords' ends are near it, and they fix its size.
  claim if result is :circle(accepted, _) | :ellipse(accepted) {
    is_within_limits(accepted.estimate, accepted.estimate.long_axis())
  }

  // Fewer than three chords give only a circle or a minimum size, and one gives no outline.
  spec counted = not_set_aside(observations)
  spec chord_count = counted.count(seen => seen.finding is :chord(_, _))
  claim if result is :ellipse(_) { chord_count >= 3 }
  claim if result is :circle(accepted, _) { chord_count >= 2 and accepted.is_circle() }
  claim (result is :no_chord) == (chord_count == 0)

  // Bunched chords, however many, never give an ellipse.
  claim if result is :ellipse(_) { not are_bunched(chords_in(counted), counted) }

  used = not_set_aside(observations)
  misses = observations.filter(seen => seen.finding is :miss)
  chords = chords_in(used)
  minimum = minimum_size_chord(chords) else return :no_chord
  propose(chords, minimum.length(), used, velocity).confirm(misses, velocity) catch obstacle {
    :minimum(minimum, obstacle)
  }
}

// A chord that's set aside gives the conclusion and the evidence that deleting it would.
pub proof fn set_aside_is_as_deleted(observations: [Observation], at: Size, velocity: Velocity) {
  require at < observations.size
  require observations[at].is_set_aside, observations[at].finding is not :miss

  spec rest = observations[..at] + observations[at + 1..]
  spec concluded = conclude(observations, velocity)
  claim identical(conclude(rest, velocity), concluded)
  claim identical(concluded.evidence(rest), concluded.evidence(observations))

  prove identical(observations, observations[..at] + [observations[at]] + observations[at + 1..])
  prove identical(not_set_aside(rest), not_set_aside(observations))
  prove identical(
    rest.filter(seen => seen.finding is :miss),
    observations.filter(seen => seen.finding is :miss),
  )
}

// Whoever is set aside has no effect on a fit, though their miss may get it refused.
pub proof fn fit_ignores_set_aside(observations: [Observation], velocity: Velocity) {
  spec used = not_set_aside(observations)
  claim if conclude(observations, velocity) is :circle(found, _) | :ellipse(found)
      and conclude(used, velocity) is :circle(without, _) | :ellipse(without) {
    identical(found.estimate, without.estimate)
  }

  prove identical(not_set_aside(used), used)
}
