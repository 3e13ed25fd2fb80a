// Finds the dips that hide by spoiling the measured light: they pass for its noise, or its level.
import math
import sorted
import ./fade { Light, min_steady_frames, shallow_divisor }
import ./record { Frame }

// Noise measures a little low without its darkest frames, so a dip then needs more standard errors.
const masked_significance = 5.5

// Flashes in more than this share of the frames aren't cosmic rays.
const max_flash_share = 0.05

// Two levels are distinct if they're this many times the scatter about them apart. The two halves
// of normal noise are 2.6 times theirs apart.
const distinct_levels = 4.0

// Returns the time of a loss of more than `share` of the light, against the light between the dips.
fn find_among_dips(frames: [Frame], depth: F64, share: F64) -> Duration? {
  light = try fade.measure_between_dips(frames, depth)
  (start, end) = fade.darkest_run(frames, light.level * (1.0 - share))
  if light.significance_of(frames[start..end]) < masked_significance { return none }

  // A burst of noise brightens as many frames as it dims.
  half_loss = (light.level - fade.mean_brightness(frames[start..end])) / 2.0
  dimmed = frames.count(frame => frame.brightness < light.level - half_loss)
  brightened = frames.count(frame => frame.brightness > light.level + half_loss)
  if dimmed > 2 * brightened { frames[start].time } else { none }
}

// Takes slow changes out of the light, by moving each short stretch to the same level.
fn leveled(frames: [Frame], level: F64) -> List<Frame> {
  var moved = List<Frame>()
  for stretch in frames.chunks(min_steady_frames) {
    shift = level - fade.median_brightness(stretch)
    for frame in stretch {
      moved.push(Frame { ..frame, brightness: frame.brightness + shift })
    }
  }

  moved
}

// The measured noise takes in any other dips, and the sky's slow changes. Returns the time of a dip
// that's clear without the former, or of a deeper one that's clear without both.
pub fn find_brief_dip(frames: [Frame], light: Light, depth: F64) -> Duration? {
  share = depth / shallow_divisor
  find_among_dips(frames, depth, share)
    else find_among_dips(leveled(frames, light.level), depth, 2.0 * share)
}

fn squares_about(frames: [Frame], level: F64) -> F64 {
  math.sum_of(frames, frame => (frame.brightness - level).powi(2))
}

// If blinks fill half of the frames or more, no light is left to measure between them. This says
// whether the light keeps to two levels that are about a blink apart.
pub fn has_two_levels(frames: [Frame], depth: F64) -> Bool {
  limits = sorted.quantiles(frames.map(frame => frame.brightness), [0.25, 1.0 - max_flash_share])
    else panic("there are frames, and none is NaN")
  halfway = (limits[0] + limits[1]) / 2.0
  bright = frames.filter(frame => frame.brightness > halfway)
  dark = frames.filter(frame => frame.brightness <= halfway)
  if F64(bright.size) < max_flash_share * F64(frames.size) { return false }

  (high, low) = (fade.mean_brightness(bright), fade.mean_brightness(dark))
  scatter = ((squares_about(bright, high) + squares_about(dark, low)) / F64(frames.size)).sqrt()
  high - low >= max(high * depth / 2.5, distinct_levels * scatter)
}
