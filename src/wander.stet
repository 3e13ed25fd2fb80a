// Measures noise that neighboring frames share, as they do if the camera repeats each exposure or
// the star twinkles slowly. That doesn't average out, so standard errors understate it.
import math
import ./fade { Light, min_steady_frames }
import ./record { Frame }

// Frames share their noise if neighbors are correlated by this many standard errors.
const sharing_significance = 4.0

// A cosmic ray only counts for this many times the noise.
const max_flash = 5.0

// `step` is the most that the steady light changes from one run of `frame_count` frames to the
// next. A slow change in the sky adds little to it.
pub data Wander { frame_count: Int, step: F64 }

fn are_correlated(values: [F64]) -> Bool {
  count = F64(values.size)
  mean = math.sum(values) / count
  squares = math.sum_of(values, value => (value - mean).powi(2))
  products =
    math.sum_of_pairs(values[1..], values[..values.size - 1], (a, b) => (a - mean) * (b - mean))
  products * count.sqrt() > sharing_significance * squares
}

// The item at i is the sum of the first i values.
pub fn running_sums(values: [F64]) -> List<F64> {
  var sums: List<F64> = [0.0]
  for i, value in values { sums.push(sums[i] + value) }
  sums
}

// The item at i is how far the mean rises from the `length` values that begin there to the next.
pub fn steps(values: [F64], length: Int) -> List<F64> {
  sums = running_sums(values)
  List.filled_by(max(sums.size - 2 * length, 0), i => {
    (before, after) = (sums[i + length] - sums[i], sums[i + 2 * length] - sums[i + length])
    (after - before) / F64(length)
  })
}

fn largest_step(values: [F64], length: Int) -> F64 {
  steps(values, length).map(step => step.abs()).max() else 0.0
}

pub fn deviations(frames: [Frame], light: Light) -> List<F64> {
  frames.map(frame => min(frame.brightness - light.level, max_flash * light.noise))
}

// Takes the steady frames on each side of a blink. Returns none if their noise is independent.
pub fn measure(before: [Frame], after: [Frame], light: Light, blink_frames: Int) -> Wander? {
  require before.size + after.size >= min_steady_frames

  (early, late) = (deviations(before, light), deviations(after, light))
  if not are_correlated(early + late) { return none }

  // The runs are kept short enough that there are many of them to compare.
  frame_count = min(blink_frames, (early.size + late.size) / min_steady_frames)
  step = max(largest_step(early, frame_count), largest_step(late, frame_count))
  Wander { frame_count, step }
}

// Returns the mean of the step down into a dark run, and the step up out of it.
pub fn Wander.step_of_blink(self, frames: [Frame], start: Int, end: Int) -> F64 {
  dark = frames[start..end]
  fall = fade.mean_brightness(frames[..start].last_items(@frame_count))
    - fade.mean_brightness(dark.first_items(@frame_count))
  rise = fade.mean_brightness(frames[end..].first_items(@frame_count))
    - fade.mean_brightness(dark.last_items(@frame_count))
  (fall + rise) / 2.0
}
