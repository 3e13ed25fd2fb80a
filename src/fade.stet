// Finds the stretch of a record in which the star was faintest, and weighs it against the noise.
import math
import sorted
import ./record { Frame }

// With fewer frames than this, the noise is measured too poorly to tell a blink from chance.
pub const min_steady_frames = 20

// A dip and a blink have to be this many standard errors deep. Noise almost never reaches a dip's,
// even in a long record.
pub const dip_significance = 5.0
const blink_significance = 6.0

// No photometry is steadier than this share of the light. It gives a made-up record some noise.
pub const min_noise = 0.001

// A star that's fainter than this wasn't seen at all. It keeps ratios of brightness finite.
const min_level = 1e-30

// A dip is a loss of this part of the predicted depth.
pub const shallow_divisor = 5.0

// This share of the frames is below the level plus the noise.
const within_noise = 0.84

// A frame may be in a dip if it's this many times the noise below the level.
const dip_frame_significance = 3.0

// The star's usual brightness, and the standard deviation of one frame.
pub data Light { level: F64, noise: F64, frame_count: Int }

// Says that the light rests on enough frames, and that its noise can't make any blink look certain.
pub spec fn Light.is_measured(self) -> Bool {
  @frame_count >= 20 and not (@level <= 0.0) and not (@noise < 0.001 * @level)
}

// The frames from `start` up to `end`, which may be none, and the light in the others.
pub data Fade { start: Int, end: Int, light: Light }

// Returns the share of the light that a blink has to take, which is half of the predicted depth.
pub fn blink_share(depth: F64) -> F64 { depth / 2.0 }

// Returns the brightness that's halfway down the predicted depth. A blink has to go below it.
pub fn blink_threshold(level: F64, depth: F64) -> F64 { level * (1.0 - blink_share(depth)) }

pub fn median_brightness(frames: [Frame]) -> F64 {
  values = frames.map(frame => frame.brightness)
  (sorted.quantiles(values, [0.5]) else panic("there are frames, and none is NaN"))[0]
}

pub fn mean_brightness(frames: [Frame]) -> F64 {
  math.sum_of(frames, frame => frame.brightness) / F64(frames.size)
}

// Only dips can pass for a blink, so the noise is measured below the level. That also leaves out
// the flashes of cosmic rays.
pub fn measure(frames: [Frame]) -> Light? {
  claim if result is some(light) { light.is_measured() }

  if frames.size < min_steady_frames { return none }
  level = median_brightness(frames)
  if level < min_level { return none }
  squares = math.sum_of(frames, frame => min(frame.brightness - level, 0.0).powi(2))
  noise = max((2.0 * squares / F64(frames.size)).sqrt(), min_noise * level)
  Light { level, noise, frame_count: frames.size }
}

// Several dips would pass for noise, and hide each other. So this leaves out the frames that are
// too dark for the scatter above the level, which dips hardly change, and are half a dip deep.
pub fn measure_between_dips(frames: [Frame], depth: F64) -> Light? {
  if frames.size < min_steady_frames { return none }
  levels = sorted.quantiles(frames.map(frame => frame.brightness), [0.5, within_noise])
    else panic("there are frames, and none is NaN")
  (level, scatter) = (levels[0], levels[1] - levels[0])
  floor = level - max(level * depth / shallow_divisor / 2.0, dip_frame_significance * scatter)
  measure(frames.filter(frame => frame.brightness >= floor))
}

// Returns the run of frames that falls farthest below the threshold in total (Kadane's algorithm).
// That's the likeliest place for a step whose halfway level is the threshold.
pub fn darkest_run(frames: [Frame], threshold: F64) -> (Int, Int) {
  var best = (0, 0), best_total = 0.0
  var start = 0, total = 0.0
  for i, frame in frames {
    total += threshold - frame.brightness
    if total <= 0.0 {
      start = i + 1
      total = 0.0
    } else if total > best_total {
      best = (start, i + 1)
      best_total = total
    }
  }

  best
}

// The frames on either side of a run may be partly dark, and that isn't noise.
pub fn steady_around(frames: [Frame], start: Int, end: Int) -> List<Frame> {
  frames[..max(start - 1, 0)] + frames[min(end + 1, frames.size)..]
}

fn fade_at(frames: [Frame], start: Int, end: Int) -> Fade? {
  Fade { start, end, light: try measure(steady_around(frames, start, end)) }
}

// Looks for a loss of more than `share` of the light, from a first guess at its usual level.
// Returns none if the star isn't seen steadily for long enough to measure it.
pub fn find(frames: [Frame], level: F64, share: F64) -> Fade? {
  (rough_start, rough_end) = darkest_run(frames, level * (1.0 - share))
  rough = try fade_at(frames, rough_start, rough_end)
  (start, end) = darkest_run(frames, rough.light.level * (1.0 - share))
  if start == rough_start and end == rough_end { rough } else { fade_at(frames, start, end) }
}

// Returns how many standard errors a loss of brightness is, if it lasts for `frame_count` frames.
pub fn Light.significance(self, loss: F64, frame_count: Int) -> F64 {
  loss / (@noise * (1.0 / F64(frame_count) + 1.0 / F64(@frame_count)).sqrt())
}

pub fn Light.significance_of(self, run: [Frame]) -> F64 {
  if run.is_empty() { return 0.0 }
  @significance(@level - mean_brightness(run), run.size)
}

// Returns the significance, less what an underestimate of the noise could have added to it. This is
// close to the normal score that's as rare as Student's t. Half of the frames measure the noise.
fn Light.sure_significance_of(self, run: [Frame]) -> F64 {
  freedom = F64(@frame_count) / 2.0
  t = max(@significance_of(run), 0.0)
  (freedom * (1.0 + t * t / freedom).ln()).sqrt()
}

// Says whether a run is too dark for noise.
pub fn Light.is_dip(self, run: [Frame]) -> Bool { @significance_of(run) >= dip_significance }

// Says whether the star clearly vanished in a dark run. One frame could be a fault of the camera.
pub fn Light.is_blink(self, dark: [Frame]) -> Bool {
  dark.size >= 2 and @sure_significance_of(dark) >= blink_significance
}
