// Finds and times a blink under a sky that slowly changes.
//
// There the star has no one usual level, and a run of dim frames may be mostly haze. So the blink
// is told by its two sudden steps, and each is timed against the light beside it.
import math
import ./edge { Edge, Step }
import ./fade { Light }
import ./record { Frame, FrameTime }
import ./wander

// The sky is hazy if following it takes this many times a frame's variance off the sum of squares.
// That's at least three and a half standard errors.
const haze_significance = 12.0

// A blink's fall and rise have to average this many times any other step in the light, and each
// has to be nearly as many.
const mean_steps = 2.0
const least_steps = 1.5

// A large star fades slowly, so the light this near an edge isn't taken for haze.
const fading_time = 300ms

// The noise at an edge is measured from at least this many frames beside it.
const nearby_frames = 10

// The steady frames on each side of a blink, as deviations from one level. Both run toward it.
type Sky { sides: [List<F64>; 2] }

fn Sky.new(before: [Frame], after: [Frame], light: Light) -> Sky {
  Sky { sides: [wander.deviations(before, light), wander.deviations(after, light).reversed()] }
}

// Returns 2, 4, 8 and so on, up to `most`.
fn doublings(most: Int) -> List<Int> {
  var lengths = List<Int>(), length = 2
  while length <= most {
    lengths.push(length)
    length *= 2
  }

  lengths
}

// The lengths of the runs by which the sky can be followed.
fn Sky.lengths(self) -> List<Int> { doublings(max(@sides[0].size, @sides[1].size) / 3) }

// Returns how far each value is from the mean of an earlier run. One value is skipped between them,
// as the partly dark frame is at an edge.
fn surprises(values: [F64], length: Int) -> List<F64> {
  sums = wander.running_sums(values)
  List.filled_by(max(values.size - length - 1, 0), i => {
    values[i + length + 1] - (sums[i + length] - sums[i]) / F64(length)
  })
}

fn Sky.surprises(self, length: Int) -> List<F64> {
  surprises(@sides[0], length) + surprises(@sides[1], length)
}

fn mean_square(values: [F64]) -> F64 {
  math.sum_of(values, value => value * value) / F64(values.size)
}

// Takes the frames on each side of a blink. Says whether the light just before a frame foretells it
// better than their overall mean does. Under a steady sky, it only adds its own noise.
pub fn is_present(before: [Frame], after: [Frame], light: Light) -> Bool {
  sky = Sky(
    before.filter(frame => before[before.size - 1].time - frame.time >= fading_time),
    after.filter(frame => frame.time - after[0].time >= fading_time),
    light,
  )
  all = sky.sides[0] + sky.sides[1]
  mean = math.sum(all) / F64(all.size)
  sky.lengths().any(length => {
    errors = sky.surprises(length)
    foretold = sky.sides.flat_map(side => copy side[min(length + 1, side.size)..])
    following = max(mean_square(errors), (fade.min_noise * light.level).powi(2))
    gain = mean_square(foretold.map(value => value - mean)) - following
    gain * F64(errors.size) > haze_significance * following
  })
}

// The frames from `start` up to `end` are dark. That's judged by runs of `length` frames.
type Steps { start: Int, end: Int, length: Int }

// Finds the greatest fall and the greatest rise, if they make a blink and no other step rivals
// them.
fn find_steps(values: [F64], length: Int) -> Steps? {
  steps = wander.steps(values, length)
  (fall, rise) = (try steps.find_min_by(step => step), try steps.find_max_by(step => step))
  if rise - fall < length { return none }

  (down, up) = (-steps[fall], steps[rise])
  rival = min((down + up) / 2.0 / mean_steps, min(down, up) / least_steps)
  is_alone = every at, step in steps {
    step.abs() < rival or (at - fall).abs() <= length or (at - rise).abs() <= length
  }

  if is_alone { Steps { start: fall + length, end: rise + length, length } } else { none }
}

// Returns the disappearance and the return, or none if the blink can't be told from the haze.
// `depth` is the predicted one.
pub fn time_blink(
  frames: [Frame],
  light: Light,
  depth: F64,
  frame_time: FrameTime,
  exposure: FrameTime,
) -> (Edge, Edge)? {
  values = frames.map(frame => frame.brightness)
  Steps { start, end, length: blur } =
    try doublings(frames.size / 4).filter_map(length => find_steps(values, length)).first()

  // The sky is followed by the runs that foretell it best. Their error stands in for the noise, so
  // it allows for the sky's drift, too.
  sky = Sky(frames[..start - 1], frames[end + 1..], light)
  length = try sky.lengths().min_by(length => mean_square(sky.surprises(length)))
  variance = mean_square(sky.surprises(length))

  dark = frames[start..end]
  brights = [frames[..start - 1].last_items(length), frames[end + 1..].first_items(length)]
  darks = [dark.first_items(length + 2), dark.last_items(length + 2)]
  var steps = List<Step>()
  for side in 0..2 {
    level = fade.mean_brightness(brights[side])
    nearby = surprises(sky.sides[side], length).last_items(max(length, nearby_frames))
    own = if nearby.is_empty() { variance } else { max(variance, mean_square(nearby)) }
    noise = max(own.sqrt(), fade.min_noise * light.level)
    beside = Light { level, noise, frame_count: brights[side].size }
    step = Step(beside, darks[side], depth, frame_time, exposure)
    if level <= 0.0 or step.is_shallow(depth) { return none }
    steps.push(step)
  }

  reach = length + blur + 2
  middle = (start + end) / 2
  (
    steps[0].time_disappearance(frames[max(start - reach, 0)..min(start + reach, middle)]),
    steps[1].time_reappearance(frames[max(end - reach, middle)..min(end + reach, frames.size)]),
  )
}
