// Decides whether a record with no blink and no gap confirms a miss.
import ./doubt { Doubt }
import ./fade { Fade, Light, min_steady_frames }
import ./freeze
import ./masked
import ./record { Record }
import ./search { Search, count_outside, search_margin }
import ./sweep { Sweep }
import ./wander

// A blink that should be this many standard errors deep will almost surely show as a dip.
const miss_significance = 8.0

// If frames share their noise, the predicted loss has to be this many times the largest step in the
// light. That's a little more than a blink needs.
const miss_steps = 2.5

// A miss has to rule out a blink of this part of the predicted duration.
const brief_divisor = 5

// A rise of fewer frames than this may be a cosmic ray.
const min_rise_frames = 5

// Says that a blink of a fifth of the predicted duration would have been eight standard errors
// deep, even without the frames that it only partly hid.
pub spec fn would_show_blink(search: Search, light: Light) -> Bool {
  whole_frames = search.forecast.duration.micros() / 5 / search.frame_time.micros() - 1
  whole_frames >= 1
    and light.level * search.forecast.depth
        / (light.noise * (1.0 / F64(whole_frames) + 1.0 / F64(light.frame_count)).sqrt())
      >= 8.0
}

// Says that each part of the record that's as long as the predicted event was searched in one
// piece, and showed no blink.
pub spec fn swept_all(search: Search, record: Record, light: Light) -> Bool {
  sweep_for(search, light).stride
      >= (search.forecast.end - search.forecast.start) / search.frame_time
    and every at in 0..record.frames.size {
      sweep_for(search, light).is_clear_from(record.frames, at)
    }
}

// Returns why the star might have been hidden after all, or none for a miss. If several reasons
// apply, the first one here wins.
pub fn find_doubt(search: Search, record: Record) -> Doubt? {
  claim if result is none {
    10 * search.frame_time.micros() <= search.forecast.duration.micros()
  }

  claim if result is none {
    search.find_dip() is some(dip) and would_show_blink(search, dip.light)
  }

  claim if result is none and search.find_dip() is some(dip) {
    swept_all(search, record, dip.light)
  }

  claim if result is none { count_outside(search.frames, search.forecast) >= 20 }
  claim if result is none { freeze.never_froze(record.frames, search.forecast) }

  Search { frames, sound_frames, forecast, .. } = search
  Fade { start, end, light } = search.find_dip() else return :unmeasured
  if light.is_dip(frames[start..end]) { return :dip(frames[start].time) }
  if not shows_usual_light(search) { return :unmeasured }
  if find_enclosed_dip(search, record) is some(time) { return :dip(time) }

  // Could the camera have shown a brief blink?
  hidden_frames = frames_in_brief_blink(search)
  if hidden_frames < 1 { return :too_slow }
  if is_too_noisy(search, light, hidden_frames) { return :too_noisy }
  if find_rise(search, light, hidden_frames) is some(time) { return :rise(time) }
  if shares_too_much_noise(search, light, hidden_frames) { return :too_noisy }

  // Does the record show anything that the search overlooked?
  if sweep_for(search, light).find_blink(record.frames) is some(time) { return :unpredicted(time) }
  if freeze.find(record.frames, forecast) is some(run) { return :frozen(run) }
  if masked.find_long_dip(sound_frames, forecast.depth) is some(time) { return :dip(time) }
  if masked.has_two_levels(frames, forecast.depth) { return :twice }
  if masked.find_brief_dip(frames, light, forecast.depth) is some(time) { return :dip(time) }

  none
}

fn shows_usual_light(search: Search) -> Bool {
  search.frames.count(frame => search.is_outside_event(frame)) >= min_steady_frames
}

// The light on each side of a long dip could be called a rise, but the dip is the better reason.
// Frozen frames have no noise, though, so beside them anything would pass for such a dip.
fn find_enclosed_dip(search: Search, record: Record) -> Duration? {
  time = try masked.find_enclosed_dip(search.sound_frames, search.forecast.depth)
  if freeze.find(record.frames, search.forecast) is none { time } else { none }
}

// A blink needn't begin when a frame does, so it's only sure to hide one frame fewer than it spans.
fn frames_in_brief_blink(search: Search) -> Int {
  search.forecast.duration / brief_divisor / search.frame_time - 1
}

fn is_too_noisy(search: Search, light: Light, frame_count: Int) -> Bool {
  not (light.significance(light.level * search.forecast.depth, frame_count) >= miss_significance)
}

fn shares_too_much_noise(search: Search, light: Light, frame_count: Int) -> Bool {
  noise = wander.measure(search.frames, [], light, frame_count) else return false
  light.level * search.forecast.depth < miss_steps * noise.step
}

// A blink may be no darker than what passes for the star's usual light, if the sky cleared for the
// event, or if the blink fills most of the search. Either way, the star is brighter somewhere.
fn find_rise(search: Search, light: Light, frame_count: Int) -> Duration? {
  for length in [min_rise_frames, max(frame_count, min_rise_frames)] {
    for start in 0..search.frames.size by length {
      // The last run is moved back, to keep its length.
      run = search.frames.first_items(start + length).last_items(length)
      gain = fade.median_brightness(run) - light.level
      if gain < light.level * fade.blink_share(search.forecast.depth) { continue }
      if light.significance(gain, run.size) >= miss_significance { return run[0].time }
    }
  }

  none
}

// The sweep's stretches are about as long as the search, so they measure the noise as well.
fn sweep_for(search: Search, light: Light) -> Sweep {
  Sweep {
    stride: search_margin(search.forecast, search.frame_time) / search.frame_time * 3 / 2,
    depth: search.forecast.depth,
    fault_size: max(
      light.level * fade.blink_share(search.forecast.depth),
      fade.dip_significance * light.noise,
    ),
  }
}
