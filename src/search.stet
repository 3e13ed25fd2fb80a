// The frames near the predicted event, in which blinks and dips are sought. Farther off, the sky or
// the camera may have been different.
import ./event { Forecast }
import ./fade { Fade, min_steady_frames, shallow_divisor }
import ./record { Frame, FrameTime, Record }
import ./stray

// The search goes at least this many frames past each end of the predicted event.
const min_margin_frames = 50

// `sound_frames` is `frames` without the stray ones.
pub data Search {
  frames: List<Frame>,
  sound_frames: List<Frame>,
  forecast: Forecast,
  frame_time: FrameTime,
}

pub spec fn count_outside(frames: [Frame], forecast: Forecast) -> Int {
  opaque

  frames.count(frame => frame.time < forecast.start or frame.time > forecast.end)
}

pub fn search_margin(forecast: Forecast, frame_time: FrameTime) -> Duration {
  max(forecast.end - forecast.start, frame_time * min_margin_frames)
}

fn without_strays(frames: [Frame], depth: F64) -> List<Frame> {
  if frames.size < min_steady_frames { return frames }
  stray.without_strays(frames, fade.median_brightness(frames) * depth / shallow_divisor)
}

pub fn Search.new(record: Record, forecast: Forecast, frame_time: FrameTime) -> Search {
  claim count_outside(result.frames, result.forecast) <= count_outside(record.frames, forecast)

  margin = search_margin(forecast, frame_time)
  frames =
    record.frames.filter(frame => forecast.start - margin <= frame.time <= forecast.end + margin)
  sound_frames = without_strays(frames, forecast.depth)
  Search { frames, sound_frames, forecast, frame_time }
}

pub fn Search.is_outside_event(self, frame: Frame) -> Bool {
  frame.time < @forecast.start or frame.time > @forecast.end
}

// The first guess at the star's brightness comes from the frames outside the predicted event, or
// from both ends of a record that's been trimmed too closely for that.
fn Search.find_fade(self, frames: [Frame], share: F64) -> Fade? {
  if frames.size < min_steady_frames { return none }
  var steady = frames.filter(frame => @is_outside_event(frame))
  if steady.size < min_steady_frames {
    steady = frames.first_items(min_steady_frames / 2) + frames.last_items(min_steady_frames / 2)
  }

  fade.find(frames, fade.median_brightness(steady), share)
}

// Returns the likeliest place for a blink among `sound_frames`.
pub fn Search.find_dark_run(self) -> Fade? {
  @find_fade(@sound_frames, fade.blink_share(@forecast.depth))
}

// Returns the faintest stretch of `frames`, however shallow, and the light that a miss rests on.
pub fn Search.find_dip(self) -> Fade? { @find_fade(@frames, @forecast.depth / shallow_divisor) }
