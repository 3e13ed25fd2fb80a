// Times an edge, which is the star's disappearance or return, to a fraction of a frame.
//
// The edge is taken to be sudden, and each exposure to average over it. Every moment at which
// the edge could have come is weighed by its likelihood. So the answer widens by itself when the
// noise makes several frames doubtful, or when the edge falls in a gap.
import math
import ./fade { Light }
import ./record { Frame, FrameTime }

const slices_per_frame = 100
const negligible_misfit = 30.0

// An edge that's anywhere in a slice is this near its middle 68% of the time, as a share of its
// width. The standard deviation would cover only 58%, and a whole gap is one slice.
const slice_spread = 0.34

// If the camera is idle between exposures, the odds are flat there, and noise spreads them more
// than their deviation shows. An uncertainty grows by this times the idle share, which keeps two in
// three simulated edges within theirs. Without it, as few as 61% are.
const idle_widening = 0.3

// If an exposure is longer than the frame time, some are on two rows, and a row's time may be
// anywhere in its exposure. It's within this share of one from the middle four times in five.
const max_drift = 0.4

// A slight excess is likelier to be a rounded clock, so the drift is at most this many times it.
const drift_per_excess = 12.0

// The star may be only partly hidden in the first and last of the dark frames that a model is
// given, so they can't show the depth.
pub const partly_dark_frames = 2

// A median's standard error is this many times a mean's.
const median_error = 1.25

// Whatever made a gap may also change the light beside it. That's judged from this many frames, and
// looked for this many frames from the gap.
const beside_frames = 3
const near_frames = 10

// These count standard errors, for a change that's likely and one that's clear.
const likely_change = 2.0
const clear_change = 2.5

// Two frames have changed alike if the first is off by no more than this many times the second.
const alike_ratio = 2.5

// A frame isn't wholly dark if it has this share of the light that the star adds.
const min_lit_share = 0.1

// `sigma` is the uncertainty of the time, in seconds.
pub data Edge { time: Duration, sigma: F64 }

// What the camera should show on each side of an edge. `dark_level` is the brightness while the
// star is hidden, which may be as far off as `dark_limits`.
pub data Model {
  light: Light,
  dark_level: F64,
  dark_limits: [F64; 2],
  frame_time: FrameTime,
  exposure: FrameTime,
}

// With no wholly dark frame, this falls back on the predicted depth, which is only a guess.
pub fn Model.new(
  light: Light,
  dark: [Frame],
  predicted_depth: F64,
  frame_time: FrameTime,
  exposure: FrameTime,
) -> Model {
  require dark.size >= partly_dark_frames

  if dark.size == partly_dark_frames {
    guess = light.level * (1.0 - predicted_depth)
    darker = min(dark[0].brightness, dark[1].brightness)
    return Model { light, dark_level: guess, dark_limits: [0.0, darker], frame_time, exposure }
  }

  inner = dark[1..dark.size - 1]
  dark_level = fade.median_brightness(inner)
  error = median_error * light.noise / F64(inner.size).sqrt()
  dark_limits = [dark_level - error, dark_level + error]
  Model { light, dark_level, dark_limits, frame_time, exposure }
}

// Says whether the star loses too little of the predicted depth for a chord.
pub fn Model.is_shallow(self, predicted_depth: F64) -> Bool {
  @dark_level > fade.blink_threshold(@light.level, predicted_depth)
}

// A stretch of time in which the edge may lie, in seconds outward from the blink's middle frame.
// Its misfit is minus the log of its likelihood.
type Slice { middle: F64, width: F64, misfit: F64 }

// Returns what the misfit gains if the star was hidden for this share of a frame's exposure.
fn Model.misfit(self, frame: Frame, hidden: F64) -> F64 {
  loss = hidden * (@light.level - @dark_level) / @light.noise
  loss * (loss / 2.0 + (frame.brightness - @light.level) / @light.noise)
}

// The item at i is for an edge that leaves just the first i frames dark.
fn Model.misfits(self, frames: [Frame]) -> List<F64> {
  var misfits: List<F64> = [0.0]
  for i, frame in frames { misfits.push(misfits[i] + @misfit(frame, 1.0)) }
  misfits
}

// The frames run outward from the middle of the blink, so they begin dark and end bright.
fn Model.slices(self, frames: [Frame]) -> List<Slice> {
  exposure = @exposure.float_seconds()
  offsets = frames.map(frame => (frame.time - frames[0].time).abs().float_seconds())
  misfits = @misfits(frames)

  // An edge inside an exposure can only fit a little better than one at either end of it.
  gain = ((@light.level - @dark_level) / @light.noise).powi(2) / 8.0
  worst = (misfits.min() else panic("it begins with 0")) + gain + negligible_misfit

  var slices = List<Slice>()
  for i, frame in frames {
    if min(misfits[i], misfits[i + 1]) > worst { continue }
    for part in 0..slices_per_frame {
      hidden = (F64(part) + 0.5) / F64(slices_per_frame)
      slices.push(Slice {
        middle: offsets[i] + (hidden - 0.5) * exposure,
        width: exposure / F64(slices_per_frame),
        misfit: misfits[i] + @misfit(frame, hidden),
      })
    }

    if offsets.get(i + 1) is some(next) and next - offsets[i] > exposure {
      slices.push(Slice {
        middle: (offsets[i] + next) / 2.0,
        width: next - offsets[i] - exposure,
        misfit: misfits[i + 1],
      })
    }
  }

  slices
}

// Returns how far the edge is from the first frame, and its uncertainty if the depth is right.
fn Model.locate_at_depth(self, frames: [Frame]) -> (Duration, F64) {
  slices = @slices(frames)
  best = slices.map(slice => slice.misfit).min() else panic("the best frame has slices")
  weights = slices.map(slice => slice.width * (best - slice.misfit).exp())
  total = math.sum(weights)
  mean = math.sum_of_pairs(slices, weights, (slice, weight) => weight * slice.middle) / total
  squares = math.sum_of_pairs(slices, weights, (slice, weight) => {
    weight * ((slice.middle - mean).powi(2) + (slice_spread * slice.width).powi(2))
  })

  offset = Duration.from_float_seconds(mean) else panic("the edge is among the frames")
  (offset, (squares / total).sqrt())
}

// Returns the share of its frame time for which the camera isn't exposing.
fn Model.idle_share(self) -> F64 {
  max(1.0 - @exposure.float_seconds() / @frame_time.float_seconds(), 0.0)
}

// Returns the uncertainty of a row's own time, in seconds.
fn Model.drift(self) -> F64 {
  excess = max(@exposure - @frame_time, 0s).float_seconds()
  min(drift_per_excess * excess, max_drift * @exposure.float_seconds())
}

// Widens the uncertainty by as far as a wrong depth could move the edge. That moves both ends of a
// chord outward together, so it's scaled up for their errors to add like independent ones.
fn Model.locate_in_steady_light(self, frames: [Frame]) -> (Duration, F64) {
  (offset, sigma) = @locate_at_depth(frames)
  var shift = 0.0
  for dark_level in @dark_limits {
    (moved, moved_sigma) = Model { ..self, dark_level }.locate_at_depth(frames)

    // It may move out of an exposure, to anywhere in the idle time.
    loosening = @idle_share() * max(moved_sigma - sigma, 0.0)
    shift = max(shift, (moved - offset).abs().float_seconds() + loosening)
  }

  widened = sigma.hypot(F64.sqrt(2.0) * shift) * (1.0 + idle_widening * @idle_share())
  (offset, widened.hypot(@drift()))
}

fn follows_gap(frames: [Frame], at: Int, pace: FrameTime) -> Bool {
  0 < at < frames.size and 2 * (frames[at].time - frames[at - 1].time).abs() > 3 * pace
}

// The frames run outward from a blink's last dark one. Returns how many after it can't show the
// noise: the first may be partly dark, and after a gap more may be dim.
pub fn count_unsteady(frames: [Frame], light: Light, pace: FrameTime) -> Int {
  if not follows_gap(frames, 1, pace) { return 1 }
  floor = light.level - likely_change * light.noise
  max(frames[1..].find_where(frame => frame.brightness >= floor) else frames.size - 1, 1)
}

fn Model.follows_gap(self, frames: [Frame], at: Int) -> Bool {
  follows_gap(frames, at, min(@frame_time, @exposure))
}

// Returns how far the first few frames are off `level` toward `other`, as a share of the way there.
// That's 0 unless it's at least `significance` standard errors.
fn Model.change(self, frames: [Frame], level: F64, other: F64, significance: F64) -> F64 {
  noise = @light.noise / (other - level).abs()
  for count in 1..=min(frames.size, beside_frames) {
    share = (fade.mean_brightness(frames[..count]) - level) / (other - level)
    if share * F64(count).sqrt() >= significance * noise { return share }
  }

  0.0
}

fn Model.dimming(self, frames: [Frame], significance: F64) -> F64 {
  @change(frames, @light.level, @dark_level, significance)
}

// The frames run away from a gap. A sudden edge leaves only one frame partly dark, so if the next
// is off its level much as the first is, the first wasn't the edge. This returns its brightness.
fn Model.settled(self, frames: [Frame], level: F64, other: F64) -> F64 {
  first = (frames[0].brightness - level) / (other - level)
  next = @change(frames[1..], level, other, likely_change)
  if 0.0 < first <= alike_ratio * next { level } else { frames[0].brightness }
}

// Says whether the star is partly back from the frame at `at` up to the edge, and in two or more.
fn Model.is_half_lit(self, frames: [Frame], at: Int, dark_count: Int) -> Bool {
  lit = frames[at..max(dark_count - 1, at + 1)]
  gain = fade.median_brightness(lit) - @dark_level
  gain >= min_lit_share * (@light.level - @dark_level)
    and @light.significance(gain, lit.size) >= clear_change
    and @dimming(frames[at..at + 1], clear_change) > 0.0
    and @dimming(frames[at + 1..], clear_change) > 0.0
}

// Allows for frames beside a gap that are neither dark nor bright, though the edge isn't in them.
fn Model.locate(self, outward: [Frame]) -> (Duration, F64) {
  dark_count = @misfits(outward).find_min_by(misfit => misfit) else panic("it begins with 0")
  var frames = copy outward
  if @follows_gap(frames, dark_count) {
    (dark, bright) = (outward[..dark_count].reversed(), outward[dark_count..])
    frames[dark_count - 1].brightness = @settled(dark, @dark_level, @light.level)
    frames[dark_count].brightness = @settled(bright, @light.level, @dark_level)
  }

  (offset, sigma) = @locate_in_steady_light(frames)
  exposure = @exposure.float_seconds()
  nearby = List.filled_by(2 * near_frames + 1, i => dark_count - near_frames + i)
  after_gaps = nearby.filter(at => @follows_gap(frames, at))
  if after_gaps.is_empty() { return (offset, sigma) }

  // The edge may be in the gap, or where it seems to be, so the uncertainty takes in both.
  if after_gaps.last_where(at => at <= dark_count) is some(at)
      and @is_half_lit(frames, at, dark_count) {
    gap = frames[at].time - frames[at - 1].time
    middle = (frames[at].time - gap / 2 - frames[0].time).abs()
    return (middle, (offset - middle).abs().float_seconds() + max(sigma, exposure))
  }

  // If the frames after the edge are dim, so is the one that it's in.
  dimming = @dimming(frames[min(dark_count + 1, frames.size)..], likely_change)
  (offset, sigma.hypot(dimming * exposure))
}

// The last of the frames is in the middle of the blink.
pub fn Model.time_disappearance(self, frames: [Frame]) -> Edge {
  outward = frames.reversed()
  (offset, sigma) = @locate(outward)
  Edge { time: outward[0].time - offset, sigma }
}

// The first of the frames is in the middle of the blink.
pub fn Model.time_reappearance(self, frames: [Frame]) -> Edge {
  (offset, sigma) = @locate(frames)
  Edge { time: frames[0].time + offset, sigma }
}
