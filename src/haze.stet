// Finds and times a blink under a sky that slowly changes.
//
// There the star has no one usual level, and a run of dim frames may be mostly haze. So the blink
// is told by two sudden steps in the light, and each of its edges is timed against the light beside
// it. A step is the change in the mean brightness from one run of frames to the next.
import math
import ./edge { Edge, Model }
import ./fade { Light }
import ./record { Frame, FrameTime }
import ./wander

// The sky is hazy if following it takes this many times a frame's variance off the sum of squares.
// That's at least three and a half standard errors.
const haze_significance = 12.0

// A blink's fall and rise have to average this many times any other step in the light, and each
// has to be nearly as many.
const mean_steps = 2.0
const least_steps = 1.5

// A large star fades slowly, so the light this near an edge isn't taken for haze.
const fading_time = 300ms

// The noise at an edge is measured from at least this many frames beside it.
const nearby_frames = 10

// The steady frames on each side of a blink, as deviations from one level. Both run toward it.
type Sky { before: List<F64>, after: List<F64>, min_noise: F64 }

fn Sky.new(before: [Frame], after: [Frame], light: Light) -> Sky {
  Sky {
    before: wander.deviations(before, light),
    after: wander.deviations(after, light).reversed(),
    min_noise: fade.min_noise * light.level,
  }
}

// Returns 2, 4, 8 and so on, up to `most`.
fn doublings(most: Int) -> List<Int> {
  var lengths = List<Int>(), length = 2
  while length <= most {
    lengths.push(length)
    length *= 2
  }

  lengths
}

// The lengths of the runs by which the sky can be followed.
fn Sky.lengths(self) -> List<Int> { doublings(max(@before.size, @after.size) / 3) }

// Returns how far each value is from the mean of an earlier run. One value is skipped between them,
// as the partly dark frame is at an edge.
fn surprises(values: [F64], length: Int) -> List<F64> {
  sums = wander.running_sums(values)
  List.filled_by(max(values.size - length - 1, 0), i => {
    values[i + length + 1] - (sums[i + length] - sums[i]) / F64(length)
  })
}

// Returns the values that have a surprise, which are all but the first few.
fn foretold_part(values: [F64], length: Int) -> [F64] { values[min(length + 1, values.size)..] }

fn Sky.surprises(self, length: Int) -> List<F64> {
  surprises(@before, length) + surprises(@after, length)
}

fn mean_square(values: [F64]) -> F64 {
  math.sum_of(values, value => value * value) / F64(values.size)
}

// Takes the frames on each side of a blink. Says whether the light just before a frame foretells it
// better than their overall mean does. Under a steady sky, it only adds its own noise.
pub fn is_present(before: [Frame], after: [Frame], light: Light) -> Bool {
  sky = Sky(
    before.filter(frame => before[before.size - 1].time - frame.time >= fading_time),
    after.filter(frame => frame.time - after[0].time >= fading_time),
    light,
  )
  all = sky.before + sky.after
  mean = math.sum(all) / F64(all.size)
  sky.lengths().any(length => {
    errors = sky.surprises(length)
    foretold = foretold_part(sky.before, length) + foretold_part(sky.after, length)
    following = max(mean_square(errors), sky.min_noise.powi(2))
    gain = mean_square(foretold.map(value => value - mean)) - following
    gain * F64(errors.size) > haze_significance * following
  })
}

// The frames from `start` up to `end` are dark. The steps into and out of them were between runs of
// `step_length` frames, so each end may be off by that many.
type DarkRun { start: Int, end: Int, step_length: Int }

// Finds the greatest fall and the greatest rise, if they make a blink and no other step rivals
// them.
fn between_steps(values: [F64], length: Int) -> DarkRun? {
  steps = wander.steps(values, length)
  (fall, rise) = (try steps.find_min_by(step => step), try steps.find_max_by(step => step))
  if rise - fall < length { return none }

  (down, up) = (-steps[fall], steps[rise])
  rival = min((down + up) / 2.0 / mean_steps, min(down, up) / least_steps)
  is_alone = every at, step in steps {
    step.abs() < rival or (at - fall).abs() <= length or (at - rise).abs() <= length
  }

  if not is_alone { return none }
  DarkRun { start: fall + length, end: rise + length, step_length: length }
}

// Longer runs average out more noise, but the shortest that will do place the ends best.
fn find_dark_run(frames: [Frame]) -> DarkRun? {
  values = frames.map(frame => frame.brightness)
  for length in doublings(frames.size / 4) {
    if between_steps(values, length) is some(run) { return run }
  }

  none
}

// The sky is followed by runs of `length` frames, whose errors have this variance.
type Follower { length: Int, variance: F64, min_noise: F64 }

fn Sky.best_follower(self) -> Follower? {
  followers = @lengths().map(length => {
    Follower { length, variance: mean_square(@surprises(length)), min_noise: @min_noise }
  })

  followers.min_by(follower => follower.variance)
}

// Returns the light at an edge, from the `bright` frames beside it and that `side` of the sky. The
// follower's error stands in for the noise, so it allows for the sky's drift, too.
fn Follower.light_at_edge(self, bright: [Frame], side: [F64]) -> Light? {
  level = fade.mean_brightness(bright)
  if level <= 0.0 { return none }

  nearby = surprises(side, @length).last_items(max(@length, nearby_frames))
  variance = if nearby.is_empty() { @variance } else { max(@variance, mean_square(nearby)) }
  Light { level, noise: max(variance.sqrt(), @min_noise), frame_count: bright.size }
}

// Returns the disappearance and the return, or none if the blink can't be told from the haze.
// `depth` is the predicted one.
pub fn time_blink(
  frames: [Frame],
  light: Light,
  depth: F64,
  frame_time: FrameTime,
  exposure: FrameTime,
) -> (Edge, Edge)? {
  DarkRun { start, end, step_length } = try find_dark_run(frames)
  (before, dark, after) = (frames[..start - 1], frames[start..end], frames[end + 1..])
  sky = Sky(before, after, light)
  follower = try sky.best_follower()

  // The levels on both sides of an edge are measured from as many frames as follow the sky best.
  light_before = try follower.light_at_edge(before.last_items(follower.length), sky.before)
  light_after = try follower.light_at_edge(after.first_items(follower.length), sky.after)
  dark_count = follower.length + edge.partly_dark_frames
  vanishing = Model(light_before, dark.first_items(dark_count), depth, frame_time, exposure)
  returning = Model(light_after, dark.last_items(dark_count), depth, frame_time, exposure)
  if vanishing.is_shallow(depth) or returning.is_shallow(depth) { return none }

  // Those levels only hold nearby. So an edge is sought among those frames, and as many more as the
  // dark run's end may be off.
  reach = dark_count + step_length
  middle = (start + end) / 2
  (
    vanishing.time_disappearance(frames[max(start - reach, 0)..min(start + reach, middle)]),
    returning.time_reappearance(frames[max(end - reach, middle)..min(end + reach, frames.size)]),
  )
}
