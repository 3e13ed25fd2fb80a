// Times an edge, which is the star's disappearance or return, to a fraction of a frame.
//
// The edge is taken to be sudden, and each exposure to average over it. Every moment at which
// the edge could have come is weighed by its likelihood. So the answer widens by itself when the
// noise makes several frames doubtful, or when the edge falls in a gap.
part edge_near_gap

import math
import ./fade { Light }
import ./record { Frame, FrameTime, is_gap }

const slices_per_frame = 100
const negligible_misfit = 30.0

// An edge that's anywhere in a slice is this near its middle 68% of the time, as a share of its
// width. The standard deviation would cover only 58%, and a whole gap is one slice.
const slice_spread = 0.34

// If the camera is idle between exposures, the odds are flat there, and noise spreads them more
// than their deviation shows. An uncertainty grows by this times the idle share, which keeps two in
// three simulated edges within theirs. Without it, as few as 61% are.
const idle_widening = 0.3

// If an exposure is longer than the frame time, some are on two rows, and a row's time may be
// anywhere in its exposure. It's within this share of one from the middle four times in five.
const max_drift = 0.4

// A slight excess is likelier to be a rounded clock, so the drift is at most this many times it.
const drift_per_excess = 12.0

// The star may be only partly hidden in the first and last of the dark frames that a model is
// given, so they can't show the depth.
pub const partly_dark_frames = 2

// A median's standard error is this many times a mean's.
const median_error = 1.25

// `sigma` is the uncertainty of the time, in seconds.
pub data Edge { time: Duration, sigma: F64 }

// What the camera should show on each side of an edge. `dark_level` is the brightness while the
// star is hidden, which may be as far off as `dark_limits`.
pub data Model {
  light: Light,
  dark_level: F64,
  dark_limits: [F64; 2],
  frame_time: FrameTime,
  exposure: FrameTime,
}

// With no wholly dark frame, this falls back on the predicted depth, which is only a guess.
pub fn Model.new(
  light: Light,
  dark: [Frame],
  predicted_depth: F64,
  frame_time: FrameTime,
  exposure: FrameTime,
) -> Model {
  require dark.size >= partly_dark_frames

  if dark.size == partly_dark_frames {
    guess = light.level * (1.0 - predicted_depth)
    darker = min(dark[0].brightness, dark[1].brightness)
    return Model { light, dark_level: guess, dark_limits: [0.0, darker], frame_time, exposure }
  }

  inner = dark[1..dark.size - 1]
  dark_level = fade.median_brightness(inner)
  error = median_error * light.noise / F64(inner.size).sqrt()
  dark_limits = [dark_level - error, dark_level + error]
  Model { light, dark_level, dark_limits, frame_time, exposure }
}

// Says whether the star loses too little of the predicted depth for a chord.
pub fn Model.is_shallow(self, predicted_depth: F64) -> Bool {
  @dark_level > fade.blink_threshold(@light.level, predicted_depth)
}

// A stretch of time in which the edge may lie, in seconds outward from the blink's middle frame.
// Its misfit is minus the log of its likelihood.
type Slice { middle: F64, width: F64, misfit: F64 }

// Returns what the misfit gains if the star was hidden for this share of a frame's exposure.
fn Model.misfit(self, frame: Frame, hidden: F64) -> F64 {
  loss = hidden * (@light.level - @dark_level) / @light.noise
  loss * (loss / 2.0 + (frame.brightness - @light.level) / @light.noise)
}

// The item at i is for an edge that leaves just the first i frames dark.
fn Model.misfits(self, frames: [Frame]) -> List<F64> {
  var misfits: List<F64> = [0.0]
  for i, frame in frames { misfits.push(misfits[i] + @misfit(frame, 1.0)) }
  misfits
}

// The frames run outward from the middle of the blink, so they begin dark and end bright.
fn Model.slices(self, frames: [Frame]) -> List<Slice> {
  exposure = @exposure.float_seconds()
  offsets = frames.map(frame => (frame.time - frames[0].time).abs().float_seconds())
  misfits = @misfits(frames)

  // An edge inside an exposure can only fit a little better than one at either end of it.
  gain = ((@light.level - @dark_level) / @light.noise).powi(2) / 8.0
  worst = (misfits.min() else panic("it begins with 0")) + gain + negligible_misfit

  var slices = List<Slice>()
  for i, frame in frames {
    if min(misfits[i], misfits[i + 1]) > worst { continue }
    for part in 0..slices_per_frame {
      hidden = (F64(part) + 0.5) / F64(slices_per_frame)
      slices.push(Slice {
        middle: offsets[i] + (hidden - 0.5) * exposure,
        width: exposure / F64(slices_per_frame),
        misfit: misfits[i] + @misfit(frame, hidden),
      })
    }

    if offsets.get(i + 1) is some(next) and next - offsets[i] > exposure {
      slices.push(Slice {
        middle: (offsets[i] + next) / 2.0,
        width: next - offsets[i] - exposure,
        misfit: misfits[i + 1],
      })
    }
  }

  slices
}

// Returns how far the edge is from the first frame, and its uncertainty if the depth is right.
fn Model.locate_at_depth(self, frames: [Frame]) -> (Duration, F64) {
  slices = @slices(frames)
  best = slices.map(slice => slice.misfit).min() else panic("the best frame has slices")
  weights = slices.map(slice => slice.width * (best - slice.misfit).exp())
  total = math.sum(weights)
  mean = math.sum_of_pairs(slices, weights, (slice, weight) => weight * slice.middle) / total
  squares = math.sum_of_pairs(slices, weights, (slice, weight) => {
    weight * ((slice.middle - mean).powi(2) + (slice_spread * slice.width).powi(2))
  })

  offset = Duration.from_float_seconds(mean) else panic("the edge is among the frames")
  (offset, (squares / total).sqrt())
}

// Returns the share of its frame time for which the camera isn't exposing.
fn Model.idle_share(self) -> F64 {
  max(1.0 - @exposure.float_seconds() / @frame_time.float_seconds(), 0.0)
}

// Returns the uncertainty of a row's own time, in seconds.
fn Model.drift(self) -> F64 {
  excess = max(@exposure - @frame_time, 0s).float_seconds()
  min(drift_per_excess * excess, max_drift * @exposure.float_seconds())
}

// Widens the uncertainty by as far as a wrong depth could move the edge. That moves both ends of a
// chord outward together, so it's scaled up for their errors to add like independent ones.
fn Model.locate_in_steady_light(self, frames: [Frame]) -> (Duration, F64) {
  (offset, sigma) = @locate_at_depth(frames)
  var shift = 0.0
  for dark_level in @dark_limits {
    (moved, moved_sigma) = Model { ..self, dark_level }.locate_at_depth(frames)

    // It may move out of an exposure, to anywhere in the idle time.
    loosening = @idle_share() * max(moved_sigma - sigma, 0.0)
    shift = max(shift, (moved - offset).abs().float_seconds() + loosening)
  }

  widened = sigma.hypot(F64.sqrt(2.0) * shift) * (1.0 + idle_widening * @idle_share())
  (offset, widened.hypot(@drift()))
}

// The frames run outward from the middle of the blink. Returns how far the edge is from the first,
// and its uncertainty.
fn Model.locate(self, frames: [Frame]) -> (Duration, F64) {
  dark_count = @misfits(frames).find_min_by(misfit => misfit) else panic("it begins with 0")
  if @gaps_near(frames, dark_count).is_empty() {
    @locate_in_steady_light(frames)
  } else {
    @locate_near_gap(frames, dark_count)
  }
}

// The last of the frames is in the middle of the blink.
pub fn Model.time_disappearance(self, frames: [Frame]) -> Edge {
  outward = frames.reversed()
  (offset, sigma) = @locate(outward)
  Edge { time: outward[0].time - offset, sigma }
}

// The first of the frames is in the middle of the blink.
pub fn Model.time_reappearance(self, frames: [Frame]) -> Edge {
  (offset, sigma) = @locate(frames)
  Edge { time: frames[0].time + offset, sigma }
}
