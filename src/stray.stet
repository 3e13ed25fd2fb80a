// Leaves out single frames that no blink explains: cosmic rays, and faults of the camera.
//
// The light only falls as a blink begins, and only rises as it ends. So a frame that's well above
// or below both its neighbors isn't part of an edge, but it could be taken for one.
import sorted
import ./record { Frame }

// Four steps in five from one frame to the next are within 1.8 times the noise, so this makes a
// stray frame stand out by five times the noise.
const usual_step_share = 0.8
const usual_steps_per_stray = 2.8

// The darkest frame of a brief blink is below its neighbors too, but one of them is partly dark.
fn is_stray(frames: [Frame], at: Int, size: F64) -> Bool {
  if at < 2 or at >= frames.size - 2 { return false }
  (before, after) = (frames[at - 1].brightness, frames[at + 1].brightness)
  if frames[at].brightness > max(before, after) + size { return true }

  beyond = min(frames[at - 2].brightness, frames[at + 2].brightness)
  frames[at].brightness < min(before, after) - size and min(before, after) >= beyond - size
}

// A frame that stands out by no more than `min_size` is kept, however steady the others are.
pub fn without_strays(frames: [Frame], min_size: F64) -> List<Frame> {
  require frames.size >= 2

  steps =
    List.filled_by(frames.size - 1, i => (frames[i + 1].brightness - frames[i].brightness).abs())
  usual_step = (sorted.quantiles(steps, [usual_step_share]) else panic("no step is NaN"))[0]
  size = max(usual_steps_per_stray * usual_step, min_size)

  var kept = List<Frame>()
  for i, frame in frames {
    if not is_stray(frames, i, size) { kept.push(frame) }
  }

  kept
}
