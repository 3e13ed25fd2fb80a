// Decides what one observer saw: a blink, a confirmed miss, or nothing that can be relied on.
import ./blink { Blink }
import ./doubt { Doubt }
import ./event { Forecast }
import ./fade { Fade, Light, min_steady_frames, shallow_divisor }
import ./freeze
import ./masked
import ./record { Frame, FrameTime, Gap, Record, all_is_watched }
import ./search { Search, count_outside, search_margin }
import ./sweep { Sweep }
import ./wander

// A blink that should be this many standard errors deep will almost surely show as a dip.
const miss_significance = 8.0

// If frames share their noise, the predicted loss has to be this many times the largest step in the
// light. That's a little more than a blink needs.
const miss_steps = 2.5

// A miss has to rule out a blink of this part of the predicted duration.
const brief_divisor = 5

// A rise of fewer frames than this may be a cosmic ray.
const min_rise_frames = 5

pub type Sighting = blink(Blink) | miss | doubt(Doubt)

// A blink may be no darker than what passes for the star's usual light, if the sky cleared for the
// event, or if the blink fills most of the search. Either way, the star is brighter somewhere.
fn find_rise(search: Search, light: Light, frame_count: Int) -> Duration? {
  for length in [min_rise_frames, max(frame_count, min_rise_frames)] {
    for start in 0..search.frames.size by length {
      // The last run is moved back, to keep its length.
      run = search.frames.first_items(start + length).last_items(length)
      gain = fade.median_brightness(run) - light.level
      if gain < light.level * fade.blink_share(search.forecast.depth) { continue }
      if light.significance(gain, run.size) >= miss_significance { return run[0].time }
    }
  }

  none
}

// The sweep's stretches are about as long as the search, so they measure the noise as well.
fn sweep_for(search: Search, light: Light) -> Sweep {
  Sweep {
    stride: search_margin(search.forecast, search.frame_time) / search.frame_time * 3 / 2,
    depth: search.forecast.depth,
    fault_size: max(
      light.level * fade.blink_share(search.forecast.depth),
      fade.dip_significance * light.noise,
    ),
  }
}

// Says that a blink of a fifth of the predicted duration would have been eight standard errors
// deep, even without the frames that it only partly hid.
spec fn would_show_blink(search: Search, light: Light) -> Bool {
  whole_frames = search.forecast.duration.micros() / 5 / search.frame_time.micros() - 1
  whole_frames >= 1
    and light.level * search.forecast.depth
        / (light.noise * (1.0 / F64(whole_frames) + 1.0 / F64(light.frame_count)).sqrt())
      >= 8.0
}

// Says that each part of the record that's as long as the predicted event was searched in one
// piece, and showed no blink.
spec fn swept_all(search: Search, record: Record, light: Light) -> Bool {
  sweep_for(search, light).stride
      >= (search.forecast.end - search.forecast.start) / search.frame_time
    and every at in 0..record.frames.size {
      sweep_for(search, light).is_clear_from(record.frames, at)
    }
}

// Returns a reason why the star might have been hidden, though the search found no blink.
fn doubt_miss(search: Search, record: Record) -> Doubt? {
  claim if result is none {
    10 * search.frame_time.micros() <= search.forecast.duration.micros()
  }

  claim if result is none {
    search.find_dip() is some(dip) and would_show_blink(search, dip.light)
  }

  claim if result is none and search.find_dip() is some(dip) {
    swept_all(search, record, dip.light)
  }

  claim if result is none { count_outside(search.frames, search.forecast) >= 20 }
  claim if result is none { freeze.never_froze(record.frames, search.forecast) }

  Fade { start, end, light } = search.find_dip() else return :unmeasured
  if light.is_dip(search.frames[start..end]) { return :dip(search.frames[start].time) }

  if search.frames.count(frame => search.is_outside_event(frame)) < min_steady_frames {
    return :unmeasured
  }

  // Frozen frames have no noise, so the others would pass for masked dips.
  frozen = freeze.find(record.frames, search.forecast)
  long_dip = if frozen is none {
    masked.find_long_dip(search.sound_frames, search.forecast.depth)
  } else {
    none
  }

  // A plain dip is the best reason. One that's deep or cut short may as well be called a rise.
  if long_dip is some(found) and found.is_plain { return :dip(found.time) }

  // A blink needn't begin when a frame does, so it's only sure to hide one frame fewer than it
  // spans.
  hidden_frames = search.forecast.duration / brief_divisor / search.frame_time - 1
  if hidden_frames < 1 { return :too_slow }
  if not (light.significance(light.level * search.forecast.depth, hidden_frames)
      >= miss_significance) {
    return :too_noisy
  }

  if find_rise(search, light, hidden_frames) is some(time) { return :rise(time) }
  if wander.measure(search.frames, [], light, hidden_frames) is some(noise) {
    if light.level * search.forecast.depth < miss_steps * noise.step { return :too_noisy }
  }

  if sweep_for(search, light).find_blink(record.frames) is some(time) { return :unpredicted(time) }
  if frozen is some(run) { return :frozen(run) }
  if long_dip is some(found) { return :dip(found.time) }
  if masked.has_two_levels(search.frames, search.forecast.depth) { return :twice }
  :dip(try masked.find_brief_dip(search.frames, light, search.forecast.depth))
}

// Unless the exposure is given, the camera is taken to expose for the whole of its usual interval.
pub fn judge(record: Record, forecast: Forecast, given_exposure: FrameTime? = none) -> Sighting {
  // A record with a gap during the predicted event is never a miss.
  claim if result is :miss {
    record.frame_time(forecast) is some(pace) and record.is_unbroken(forecast, pace)
  }

  // Nor is one that has a gap by the exposure that's given.
  claim if result is :miss and given_exposure is some(length) {
    record.is_unbroken(forecast, length) and record.watched_all(forecast, length)
  }

  // The camera was looking: no blink of a fifth of the predicted duration fits between its frames.
  claim every moment: Duration {
    if result is :miss and forecast.start <= moment <= forecast.end {
      any frame in record.frames {
        10 * (frame.time.micros() - moment.micros()).abs() < forecast.duration.micros()
      }
    }
  }

  // Nor does such a blink fit in one of its exposures, however many rows it writes for each.
  claim if result is :miss and given_exposure is some(length) {
    5 * length.micros() < forecast.duration.micros()
  }

  // A record whose usual interval is under two thirds of its exposure is never used.
  claim if given_exposure is some(length) and record.frame_time(forecast) is some(pace) {
    if 3 * pace.micros() < 2 * length.micros() { result is :doubt(:repeated) }
  }

  // A record that's too noisy to show a brief blink is never a miss.
  claim if result is :miss and record.frame_time(forecast) is some(pace) {
    Search(record, forecast, pace).find_dip() is some(dip)
      and would_show_blink(Search(record, forecast, pace), dip.light)
      and dip.light.is_measured()
  }

  // No part of a miss's record is left out of the search for a blink.
  claim if result is :miss and record.frame_time(forecast) is some(pace) {
    Search(record, forecast, pace).find_dip() is some(dip)
      and swept_all(Search(record, forecast, pace), record, dip.light)
  }

  // The camera didn't freeze during the predicted event.
  claim if result is :miss { freeze.never_froze(record.frames, forecast) }

  // The camera showed what the star usually looks like.
  claim if result is :miss { count_outside(record.frames, forecast) >= 20 }

  frame_time = record.frame_time(forecast)
    else return :doubt(:gap(Gap { start: forecast.start, end: forecast.end }))
  exposure = given_exposure else frame_time
  if 3 * frame_time.micros() < 2 * exposure.micros() { return :doubt(:repeated) }

  search = Search(record, forecast, frame_time)
  timed = blink.find(search, exposure) catch doubt { return :doubt(doubt) }
  if timed is some(found) { return :blink(found) }
  if record.find_gap(forecast, frame_time, exposure) is some(gap) { return :doubt(:gap(gap)) }
  if doubt_miss(search, record) is some(doubt) { return :doubt(doubt) }

  proof all_is_watched(record, forecast, frame_time)
  proof all_is_watched(record, forecast, exposure)
  :miss
}

// Giving the exposure never makes a miss of a record that isn't one without it.
pub proof fn exposure_makes_no_miss(record: Record, forecast: Forecast, exposure: FrameTime) {
  claim if judge(record, forecast, exposure) is :miss { judge(record, forecast) is :miss }
}
