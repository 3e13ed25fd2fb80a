// Looks through a whole record for a clear blink, since a wrong clock can put one anywhere.
//
// The sky may change in a long record, so each stretch is weighed against its own light.
import ./fade
import ./record { Frame }
import ./twice

// A stretch begins every `stride` frames, and is twice that long. `depth` is the share of the light
// that a blink should take. A frame that's darker than both its neighbors by more than `fault_size`
// is a fault of the camera.
pub data Sweep { stride: Int, depth: F64, fault_size: F64 } where stride > 0

// If the neighbors differ, one of them is dark too, and this may be the darker frame of a blink.
fn Sweep.is_fault(self, frames: [Frame], at: Int) -> Bool {
  before = (frames.get(at - 1) else frames.get(at + 1) else return false).brightness
  after = frames.get(at + 1)?.brightness else before
  min(before, after) - frames[at].brightness > @fault_size and (before - after).abs() <= @fault_size
}

// A fault would pass for noise, or for the darkest run, and either could hide a blink near it.
fn Sweep.without_faults(self, frames: [Frame]) -> List<Frame> {
  var sound = List<Frame>()
  sound.reserve(frames.size)
  for i, frame in frames {
    if not @is_fault(frames, i) { sound.push(frame) }
  }

  sound
}

// Returns when the star clearly vanished, if it did. A blink may fill one half of the stretch, so
// the first guess at the star's brightness comes from the brighter half.
fn Sweep.blink_in(self, stretch: [Frame]) -> Duration? {
  frames = @without_faults(stretch)
  if frames.size < fade.min_steady_frames { return none }
  middle = frames.size / 2
  level = max(fade.median_brightness(frames[..middle]), fade.median_brightness(frames[middle..]))

  // Most stretches have no two dark frames in a row, and then there's no need to measure the noise.
  if not has_dark_pair(frames, fade.blink_threshold(level, @depth)) { return none }

  found = try fade.find(frames, level, fade.blink_share(@depth))
  dark = frames[found.start..found.end]
  is_clear = found.light.is_blink(dark) or twice.is_one_of_several(found, frames, @depth)
  if is_clear { dark[0].time } else { none }
}

fn has_dark_pair(frames: [Frame], threshold: F64) -> Bool {
  any i in 1..frames.size {
    frames[i - 1].brightness < threshold and frames[i].brightness < threshold
  }
}

// Says that the `stride` frames from `at` on were all in one stretch, which showed no blink.
pub spec fn Sweep.is_clear_from(self, frames: [Frame], at: Int) -> Bool {
  any start in 0..=at {
    any end in min(at + @stride, frames.size)..=frames.size {
      start <= end and @blink_in(frames[start..end]) is none
    }
  }
}

pub fn Sweep.find_blink(self, frames: [Frame]) -> Duration? {
  claim if result is none {
    every at in 0..frames.size { @is_clear_from(frames, at) }
  }

  var swept = 0
  while swept < frames.size {
    // The last stretches are moved back, to keep their length.
    end = min(swept + 2 * @stride, frames.size)
    start = max(end - 2 * @stride, 0)
    if @blink_in(frames[start..end]) is some(time) { return time }
    swept += @stride
  }

  none
}
