// Finds the dips that hide by spoiling the measured light: they pass for its noise, or its level.
import math
import sorted
import ./fade { Light, min_steady_frames, shallow_divisor }
import ./record { Frame }

// The noise measures a little low in frames that were picked for it, so a dip then needs this many
// standard errors.
const masked_significance = 5.5

// Flashes in more than this share of the frames aren't cosmic rays.
const max_flash_share = 0.05

// Two levels are distinct if they're this many times the scatter about them apart. The two halves
// of normal noise are 2.6 times theirs apart.
const distinct_levels = 4.0

// Partly dark frames bring the levels closer than the half of the predicted depth that a blink
// takes.
const min_depth_share = 0.4

// A long dip fills at least this part of the frames, and leaves this many of them bright.
const long_divisor = 3
const min_bright_frames = 5

// A sudden change is half done in this many frames.
const sudden_frames = 10

// Returns the time of a loss of more than `share` of the light, against the light between the dips.
fn find_among_dips(frames: [Frame], depth: F64, share: F64) -> Duration? {
  light = try fade.measure_between_dips(frames, depth)
  (start, end) = fade.darkest_run(frames, light.level * (1.0 - share))
  if light.significance_of(frames[start..end]) < masked_significance { return none }

  // A burst of noise brightens as many frames as it dims.
  half_loss = (light.level - fade.mean_brightness(frames[start..end])) / 2.0
  dimmed = frames.count(frame => frame.brightness < light.level - half_loss)
  brightened = frames.count(frame => frame.brightness > light.level + half_loss)
  if dimmed > 2 * brightened { frames[start].time } else { none }
}

// Takes slow changes out of the light, by moving each short stretch to the same level.
fn leveled(frames: [Frame], level: F64) -> List<Frame> {
  var moved = List<Frame>()
  for stretch in frames.chunks(min_steady_frames) {
    shift = level - fade.median_brightness(stretch)
    for frame in stretch {
      moved.push(Frame { ..frame, brightness: frame.brightness + shift })
    }
  }

  moved
}

// The measured noise takes in any other dips, and the sky's slow changes. Returns the time of a dip
// that's clear without the former, or of a deeper one that's clear without both.
pub fn find_brief_dip(frames: [Frame], light: Light, depth: F64) -> Duration? {
  share = depth / shallow_divisor
  find_among_dips(frames, depth, share)
    else find_among_dips(leveled(frames, light.level), depth, 2.0 * share)
}

fn squares_about(frames: [Frame], level: F64) -> F64 {
  math.sum_of(frames, frame => (frame.brightness - level).powi(2))
}

// If blinks fill half of the frames or more, no light is left to measure between them. This says
// whether the light keeps to two levels that are about a blink apart, and too far for a slight
// rise.
pub fn has_two_levels(frames: [Frame], depth: F64) -> Bool {
  limits = sorted.quantiles(frames.map(frame => frame.brightness), [0.25, 1.0 - max_flash_share])
    else panic("there are frames, and none is NaN")
  halfway = (limits[0] + limits[1]) / 2.0
  bright = frames.filter(frame => frame.brightness > halfway)
  dark = frames.filter(frame => frame.brightness <= halfway)
  if F64(bright.size) < max_flash_share * F64(frames.size) { return false }

  (high, low) = (fade.mean_brightness(bright), fade.mean_brightness(dark))
  scatter = ((squares_about(bright, high) + squares_about(dark, low)) / F64(frames.size)).sqrt()
  min_loss = max(high * depth * min_depth_share, low * fade.blink_share(depth))
  high - low >= max(min_loss, distinct_levels * scatter)
}

// Returns how far the light falls from the few frames before this one to the few from it on.
fn fall_at(frames: [Frame], at: Int) -> F64 {
  if at == 0 or at == frames.size { return 0.0 }
  fade.mean_brightness(frames[..at].last_items(sudden_frames))
    - fade.mean_brightness(frames[at..].first_items(sudden_frames))
}

// The frames from `start` up to `end` are dimmer than the others, which are `bright`.
type LongRun { start: Int, end: Int, bright: List<Frame> }

fn long_run_below(frames: [Frame], threshold: F64) -> LongRun? {
  (start, end) = fade.darkest_run(frames, threshold)
  count = end - start
  if long_divisor * count < frames.size or frames.size - count < min_bright_frames { return none }
  LongRun { start, end, bright: frames[..start] + frames[end..] }
}

// A dip that fills much of the frames passes for the star's usual light. So this needs no guess at
// that, since the mean lies between the two levels.
fn find_long_run(frames: [Frame]) -> LongRun? {
  LongRun { start, end, bright } = try long_run_below(frames, fade.mean_brightness(frames))
  halfway = (fade.median_brightness(bright) + fade.median_brightness(frames[start..end])) / 2.0
  long_run_below(frames, halfway)
}

// Returns the star's usual brightness and how much of it the run loses, or none if that's no dip.
// The noise is measured in the run.
fn LongRun.measure_dip(self, frames: [Frame], depth: F64) -> (F64, F64)? {
  dim = try fade.measure(frames[@start..@end])
  mean_loss = fade.mean_brightness(@bright) - fade.mean_brightness(frames[@start..@end])
  if dim.significance(mean_loss, @bright.size) < masked_significance { return none }

  usual = fade.median_brightness(@bright)
  loss = usual - dim.level
  if loss < usual * depth / shallow_divisor { return none }

  // Without a sudden fall or rise, it's only a drift in the sky.
  if max(fall_at(frames, @start), -fall_at(frames, @end)) < loss / 2.0 { return none }
  (usual, loss)
}

pub fn find_long_dip(frames: [Frame], depth: F64) -> Duration? {
  run = try find_long_run(frames)
  if run.measure_dip(frames, depth) is none { none } else { frames[run.start].time }
}

// Finds a long dip only if it has brighter light on both sides, and is too shallow for a blink.
pub fn find_enclosed_dip(frames: [Frame], depth: F64) -> Duration? {
  run = try find_long_run(frames)
  if run.start == 0 or run.end == frames.size { return none }
  (usual, loss) = try run.measure_dip(frames, depth)
  if loss < usual * fade.blink_share(depth) { frames[run.start].time } else { none }
}
