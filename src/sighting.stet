// Decides what one observer saw: a blink, a confirmed miss, or nothing that can be relied on.
import ./edge { Edge, Step }
import ./event { Forecast }
import ./fade { Fade, Light, min_steady_frames, shallow_divisor }
import ./freeze { Freeze }
import ./haze
import ./masked
import ./record { Frame, FrameTime, Gap, Record, all_is_watched }
import ./stray
import ./sweep { Sweep }
import ./twice
import ./wander

// A blink that should be this many standard errors deep will almost surely show as a dip.
const miss_significance = 8.0

// If frames share their noise, a blink has to be this many times the largest step in the steady
// light, and a miss's predicted loss a little more.
const blink_steps = 2.0
const miss_steps = 2.5

// A miss has to rule out a blink of this part of the predicted duration.
const brief_divisor = 5

// The search goes at least this many frames past each end of the predicted event.
const min_margin_frames = 50

// A rise of fewer frames than this may be a cosmic ray.
const min_rise_frames = 5

pub data Blink { disappearance: Edge, reappearance: Edge }

// Why a record is neither a chord nor a miss.
pub type Doubt =
  | gap(Gap)
  | frozen(Freeze)
  | repeated    // there are more rows than exposures
  | unmeasured  // the star isn't seen steadily for long enough
  | too_slow
  | too_noisy
  | dip(Duration)          // too shallow or too brief to be timed
  | rise(Duration)         // the star brightens by enough to hide a blink
  | unpredicted(Duration)  // a blink that's wholly outside the predicted event
  | twice
  | cut_short  // the star is hidden at one end of the record
  | hazy       // the blink can't be told from the changes in the sky

pub type Sighting = blink(Blink) | miss | doubt(Doubt)

// The frames near the predicted event. Farther off, the sky or the camera may have been different.
type Search { frames: List<Frame>, forecast: Forecast, frame_time: FrameTime }

spec fn count_outside(frames: [Frame], forecast: Forecast) -> Int {
  opaque

  frames.count(frame => frame.time < forecast.start or frame.time > forecast.end)
}

fn search_margin(forecast: Forecast, frame_time: FrameTime) -> Duration {
  max(forecast.end - forecast.start, frame_time * min_margin_frames)
}

fn Search.new(record: Record, forecast: Forecast, frame_time: FrameTime) -> Search {
  claim count_outside(result.frames, result.forecast) <= count_outside(record.frames, forecast)

  margin = search_margin(forecast, frame_time)
  frames =
    record.frames.filter(frame => forecast.start - margin <= frame.time <= forecast.end + margin)
  Search { frames, forecast, frame_time }
}

fn Search.is_outside_event(self, frame: Frame) -> Bool {
  frame.time < @forecast.start or frame.time > @forecast.end
}

// The first guess at the star's brightness comes from the frames outside the predicted event, or
// from both ends of a record that's been trimmed too closely for that.
fn Search.find_fade(self, share: F64) -> Fade? {
  if @frames.size < min_steady_frames { return none }
  var steady = @frames.filter(frame => @is_outside_event(frame))
  if steady.size < min_steady_frames {
    steady = @frames.first_items(min_steady_frames / 2) + @frames.last_items(min_steady_frames / 2)
  }

  fade.find(@frames, fade.median_brightness(steady), share)
}

fn Search.without_strays(self) -> Search {
  if @frames.size < min_steady_frames { return self }
  min_size = fade.median_brightness(@frames) * @forecast.depth / shallow_divisor
  Search { ..self, frames: stray.without_strays(@frames, min_size) }
}

fn Search.judge_hazy_blink(self, light: Light, exposure: FrameTime) -> Sighting {
  claim result is not :miss

  edges = haze.time_blink(@frames, light, @forecast.depth, @frame_time, exposure)
  (disappearance, reappearance) = edges else return :doubt(:hazy)
  if reappearance.time < @forecast.start or disappearance.time > @forecast.end {
    return :doubt(:unpredicted(disappearance.time))
  }

  :blink(Blink { disappearance, reappearance })
}

// Returns none if the star never seemed to lose half of the predicted depth.
fn Search.judge_blink(self, exposure: FrameTime) -> Sighting? {
  claim result is not some(:miss)

  sound = @without_strays()
  frames = sound.frames
  found = try sound.find_fade(fade.blink_share(@forecast.depth))
  Fade { start, end, light: sound_light } = found
  dark = frames[start..end]
  has_others = twice.is_one_of_several(found, frames, @forecast.depth)
  if not has_others and not sound_light.is_dip(dark) { return none }

  first = dark[0].time
  last = dark[dark.size - 1].time
  if not has_others and not sound_light.is_blink(dark) { return :doubt(:dip(first)) }
  if last < @forecast.start or first > @forecast.end { return :doubt(:unpredicted(first)) }
  if start == 0 or end == frames.size { return :doubt(:cut_short) }
  if has_others { return :doubt(:twice) }

  lead = start - edge.count_unsteady(frames[..start + 1].reversed(), sound_light, @frame_time)
  trail = end + edge.count_unsteady(frames[end - 1..], sound_light, @frame_time)

  // Stray frames still count as noise, since a camera that gives many may give two in a row.
  (before, after) = (frames[lead].time, frames[trail - 1].time)
  light = try fade.measure(@frames.filter(frame => not (before <= frame.time <= after)))
  if not light.is_blink(dark) { return :doubt(:dip(first)) }

  // Under haze, the dark run may be mostly haze, so it can't show a second blink or time the first.
  is_hazy = haze.is_present(frames[..lead], frames[trail..], light)
  threshold = fade.blink_threshold(light.level, @forecast.depth)
  measured = Fade { start, end, light }
  if twice.has_another_beside(measured, frames, @forecast.depth)
      or (not is_hazy and twice.has_another_inside(measured, frames, @forecast.depth)) {
    return :doubt(:twice)
  }

  if wander.measure(frames[..start - 1], frames[end + 1..], light, dark.size) is some(noise) {
    if noise.step_of_blink(frames, start, end) < blink_steps * noise.step {
      return :doubt(:dip(first))
    }
  }

  step = Step(light, dark, @forecast.depth, @frame_time, exposure)
  if step.dark_level > threshold { return :doubt(:dip(first)) }
  if is_hazy { return sound.judge_hazy_blink(light, exposure) }

  middle = (start + end) / 2
  :blink(Blink {
    disappearance: step.time_disappearance(frames[..middle]),
    reappearance: step.time_reappearance(frames[middle..]),
  })
}

// A blink may be no darker than what passes for the star's usual light, if the sky cleared for the
// event, or if the blink fills most of the search. Either way, the star is brighter somewhere.
fn Search.find_rise(self, light: Light, frame_count: Int) -> Duration? {
  for length in [min_rise_frames, max(frame_count, min_rise_frames)] {
    for start in 0..@frames.size by length {
      // The last run is moved back, to keep its length.
      run = @frames.first_items(start + length).last_items(length)
      gain = fade.median_brightness(run) - light.level
      if gain < light.level * fade.blink_share(@forecast.depth) { continue }
      if light.significance(gain, run.size) >= miss_significance { return run[0].time }
    }
  }

  none
}

// The sweep's stretches are about as long as the search, so they measure the noise as well.
fn Search.sweep(self, light: Light) -> Sweep {
  Sweep {
    stride: search_margin(@forecast, @frame_time) / @frame_time * 3 / 2,
    depth: @forecast.depth,
    fault_size: max(
      light.level * fade.blink_share(@forecast.depth),
      fade.dip_significance * light.noise,
    ),
  }
}

// Returns the faintest stretch of the search, however shallow, and the light that a miss rests on.
fn Search.find_dip(self) -> Fade? { @find_fade(@forecast.depth / shallow_divisor) }

// Says that a blink of a fifth of the predicted duration would have been eight standard errors
// deep, even without the frames that it only partly hid.
spec fn Search.would_show_blink(self, light: Light) -> Bool {
  whole_frames = @forecast.duration.micros() / 5 / @frame_time.micros() - 1
  whole_frames >= 1
    and light.level * @forecast.depth
        / (light.noise * (1.0 / F64(whole_frames) + 1.0 / F64(light.frame_count)).sqrt())
      >= 8.0
}

// Says that each part of the record that's as long as the predicted event was searched in one
// piece, and showed no blink.
spec fn Search.swept_all(self, record: Record, light: Light) -> Bool {
  @sweep(light).stride >= (@forecast.end - @forecast.start) / @frame_time
    and every at in 0..record.frames.size { @sweep(light).is_clear_from(record.frames, at) }
}

// Returns a reason why the star might have been hidden, though the search found no blink.
fn Search.doubt_miss(self, record: Record) -> Doubt? {
  claim if result is none { 10 * @frame_time.micros() <= @forecast.duration.micros() }
  claim if result is none { @find_dip() is some(dip) and @would_show_blink(dip.light) }
  claim if result is none and @find_dip() is some(dip) { @swept_all(record, dip.light) }
  claim if result is none { count_outside(@frames, @forecast) >= 20 }
  claim if result is none { freeze.never_froze(record.frames, @forecast) }

  Fade { start, end, light } = @find_dip() else return :unmeasured
  if light.is_dip(@frames[start..end]) { return :dip(@frames[start].time) }

  if @frames.count(frame => @is_outside_event(frame)) < min_steady_frames { return :unmeasured }

  // Frozen frames have no noise, so the others would pass for masked dips.
  frozen = freeze.find(record.frames, @forecast)
  long_dip = if frozen is none {
    masked.find_long_dip(@without_strays().frames, @forecast.depth)
  } else {
    none
  }

  // A plain dip is the best reason. One that's deep or cut short may as well be called a rise.
  if long_dip is some(found) and found.is_plain { return :dip(found.time) }

  // A blink needn't begin when a frame does, so it's only sure to hide one frame fewer than it
  // spans.
  hidden_frames = @forecast.duration / brief_divisor / @frame_time - 1
  if hidden_frames < 1 { return :too_slow }
  if not (light.significance(light.level * @forecast.depth, hidden_frames) >= miss_significance) {
    return :too_noisy
  }

  if @find_rise(light, hidden_frames) is some(time) { return :rise(time) }
  if wander.measure(@frames, [], light, hidden_frames) is some(noise) {
    if light.level * @forecast.depth < miss_steps * noise.step { return :too_noisy }
  }

  if @sweep(light).find_blink(record.frames) is some(time) { return :unpredicted(time) }
  if frozen is some(run) { return :frozen(run) }
  if long_dip is some(found) { return :dip(found.time) }
  if masked.has_two_levels(@frames, @forecast.depth) { return :twice }
  :dip(try masked.find_brief_dip(@frames, light, @forecast.depth))
}

// Unless the exposure is given, the camera is taken to expose for the whole of its usual interval.
pub fn judge(record: Record, forecast: Forecast, given_exposure: FrameTime? = none) -> Sighting {
  // A record with a gap during the predicted event is never a miss.
  claim if result is :miss {
    record.frame_time(forecast) is some(pace) and record.is_unbroken(forecast, pace)
  }

  // Nor is one that has a gap by the exposure that's given.
  claim if result is :miss and given_exposure is some(length) {
    record.is_unbroken(forecast, length) and record.watched_all(forecast, length)
  }

  // The camera was looking: no blink of a fifth of the predicted duration fits between its frames.
  claim every moment: Duration {
    if result is :miss and forecast.start <= moment <= forecast.end {
      any frame in record.frames {
        10 * (frame.time.micros() - moment.micros()).abs() < forecast.duration.micros()
      }
    }
  }

  // Nor does such a blink fit in one of its exposures, however many rows it writes for each.
  claim if result is :miss and given_exposure is some(length) {
    5 * length.micros() < forecast.duration.micros()
  }

  // A record whose usual interval is under two thirds of its exposure is never used.
  claim if given_exposure is some(length) and record.frame_time(forecast) is some(pace) {
    if 3 * pace.micros() < 2 * length.micros() { result is :doubt(:repeated) }
  }

  // A record that's too noisy to show a brief blink is never a miss.
  claim if result is :miss and record.frame_time(forecast) is some(pace) {
    Search(record, forecast, pace).find_dip() is some(dip)
      and Search(record, forecast, pace).would_show_blink(dip.light)
      and dip.light.is_measured()
  }

  // No part of a miss's record is left out of the search for a blink.
  claim if result is :miss and record.frame_time(forecast) is some(pace) {
    Search(record, forecast, pace).find_dip() is some(dip)
      and Search(record, forecast, pace).swept_all(record, dip.light)
  }

  // The camera didn't freeze during the predicted event.
  claim if result is :miss { freeze.never_froze(record.frames, forecast) }

  // The camera showed what the star usually looks like.
  claim if result is :miss { count_outside(record.frames, forecast) >= 20 }

  frame_time = record.frame_time(forecast)
    else return :doubt(:gap(Gap { start: forecast.start, end: forecast.end }))
  exposure = given_exposure else frame_time
  if 3 * frame_time.micros() < 2 * exposure.micros() { return :doubt(:repeated) }

  search = Search(record, forecast, frame_time)
  if search.judge_blink(exposure) is some(sighting) { return sighting }
  if record.find_gap(forecast, frame_time, exposure) is some(gap) { return :doubt(:gap(gap)) }
  if search.doubt_miss(record) is some(doubt) { return :doubt(doubt) }

  proof all_is_watched(record, forecast, frame_time)
  proof all_is_watched(record, forecast, exposure)
  :miss
}

// Giving the exposure never makes a miss of a record that isn't one without it.
pub proof fn exposure_makes_no_miss(record: Record, forecast: Forecast, exposure: FrameTime) {
  claim if judge(record, forecast, exposure) is :miss { judge(record, forecast) is :miss }
}
