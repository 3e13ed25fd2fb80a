// Times the star's disappearance or return to a fraction of a frame.
//
// The model is a sudden step, which the camera averages over each exposure. Every moment at which
// the step could have come is weighed by its likelihood. So the answer widens by itself when the
// noise makes several frames doubtful, or when the step falls in a gap.
import math
import ./fade { Light }
import ./record { Frame, FrameTime }

const slices_per_frame = 100
const negligible_misfit = 30.0

// `sigma` is the standard deviation of the time, in seconds.
pub data Edge { time: Duration, sigma: F64 }

pub data Step { light: Light, dark_level: F64, frame_time: FrameTime }

// A stretch of time in which the step may lie, in seconds outward from the blink's middle frame.
// Its misfit is minus the log of its likelihood.
type Slice { middle: F64, width: F64, misfit: F64 }

// Returns what the misfit gains if the star was hidden for this share of a frame's exposure.
fn Step.misfit(self, frame: Frame, hidden: F64) -> F64 {
  loss = hidden * (@light.level - @dark_level) / @light.noise
  loss * (loss / 2.0 + (frame.brightness - @light.level) / @light.noise)
}

// The frames run outward from the middle of the blink, so they begin dark and end bright.
fn Step.slices(self, frames: [Frame]) -> List<Slice> {
  exposure = @frame_time.float_seconds()
  offsets = frames.map(frame => (frame.time - frames[0].time).abs().float_seconds())

  // misfits[i] is for a step that leaves just the first i frames dark.
  var misfits: List<F64> = [0.0]
  for i, frame in frames { misfits.push(misfits[i] + @misfit(frame, 1.0)) }

  // A step inside an exposure can only fit a little better than one at either end of it.
  gain = ((@light.level - @dark_level) / @light.noise).powi(2) / 8.0
  worst = (misfits.min() else panic("it begins with 0")) + gain + negligible_misfit

  var slices = List<Slice>()
  for i, frame in frames {
    if min(misfits[i], misfits[i + 1]) > worst { continue }
    for part in 0..slices_per_frame {
      hidden = (F64(part) + 0.5) / F64(slices_per_frame)
      slices.push(Slice {
        middle: offsets[i] + (hidden - 0.5) * exposure,
        width: exposure / F64(slices_per_frame),
        misfit: misfits[i] + @misfit(frame, hidden),
      })
    }

    if offsets.get(i + 1) is some(next) and next - offsets[i] > exposure {
      slices.push(Slice {
        middle: (offsets[i] + next) / 2.0,
        width: next - offsets[i] - exposure,
        misfit: misfits[i + 1],
      })
    }
  }

  slices
}

// Returns how far the step is from the first frame, and the standard deviation of that.
fn Step.locate(self, frames: [Frame]) -> (Duration, F64) {
  slices = @slices(frames)
  best = slices.map(slice => slice.misfit).min() else panic("the best frame has slices")
  weights = slices.map(slice => slice.width * (best - slice.misfit).exp())
  total = math.sum(weights)
  mean = math.sum_of_pairs(slices, weights, (slice, weight) => weight * slice.middle) / total
  squares = math.sum_of_pairs(slices, weights, (slice, weight) => {
    weight * ((slice.middle - mean).powi(2) + slice.width.powi(2) / 12.0)
  })

  offset = Duration.from_float_seconds(mean) else panic("the step is among the frames")
  (offset, (squares / total).sqrt())
}

// The last of the frames is in the middle of the blink.
pub fn Step.time_disappearance(self, frames: [Frame]) -> Edge {
  outward = frames.reversed()
  (offset, sigma) = @locate(outward)
  Edge { time: outward[0].time - offset, sigma }
}

// The first of the frames is in the middle of the blink.
pub fn Step.time_reappearance(self, frames: [Frame]) -> Edge {
  (offset, sigma) = @locate(frames)
  Edge { time: frames[0].time + offset, sigma }
}
