// Times an edge that's near a gap. Whatever made the gap may also have changed the light beside it,
// and frames that are neither dark nor bright could then be taken for the edge.
//
// Frames run outward from the middle of the blink, and the first `dark_count` of them seem dark.
part of edge

// A change in the light is judged from this many frames, and a gap is near within this many.
const beside_frames = 3
const near_frames = 10

// These count standard errors, for a change that's likely and one that's clear.
const likely_change = 2.0
const clear_change = 2.5

// Two frames have changed alike if the first is off by no more than this many times the second.
const alike_ratio = 2.5

// A frame isn't wholly dark if it has this share of the light that the star adds.
const min_lit_share = 0.1

fn follows_gap(frames: [Frame], at: Int, pace: FrameTime) -> Bool {
  if not (0 < at < frames.size) { return false }
  (inner, outer) = (frames[at - 1].time, frames[at].time)
  is_gap(min(inner, outer), max(inner, outer), pace)
}

// The frames run outward from a blink's last dark one. Returns how many after it can't show the
// noise: the first may be partly dark, and after a gap more may be dim.
pub fn count_unsteady(frames: [Frame], light: Light, pace: FrameTime) -> Int {
  if not follows_gap(frames, 1, pace) { return 1 }
  floor = light.level - likely_change * light.noise
  max(frames[1..].find_where(frame => frame.brightness >= floor) else frames.size - 1, 1)
}

fn Model.follows_gap(self, frames: [Frame], at: Int) -> Bool {
  follows_gap(frames, at, min(@frame_time, @exposure))
}

// Returns the number of the frame that follows each gap near the edge.
fn Model.gaps_near(self, frames: [Frame], dark_count: Int) -> List<Int> {
  nearby = List.filled_by(2 * near_frames + 1, i => dark_count - near_frames + i)
  nearby.filter(at => @follows_gap(frames, at))
}

// Returns how far the first few frames are off `level` toward `other`, as a share of the way there.
// That's 0 unless it's at least `significance` standard errors.
fn Model.change(self, frames: [Frame], level: F64, other: F64, significance: F64) -> F64 {
  noise = @light.noise / (other - level).abs()
  for count in 1..=min(frames.size, beside_frames) {
    share = (fade.mean_brightness(frames[..count]) - level) / (other - level)
    if share * F64(count).sqrt() >= significance * noise { return share }
  }

  0.0
}

fn Model.dimming(self, frames: [Frame], significance: F64) -> F64 {
  @change(frames, @light.level, @dark_level, significance)
}

// These frames run away from a gap. A sudden edge leaves only one frame partly dark, so if the next
// is off its level much as the first is, the first wasn't the edge.
fn Model.begins_with_false_edge(self, frames: [Frame], level: F64, other: F64) -> Bool {
  first = (frames[0].brightness - level) / (other - level)
  0.0 < first <= alike_ratio * @change(frames[1..], level, other, likely_change)
}

// Returns a copy of the frames. If a gap parts the dark ones from the bright, a false edge on
// either side of it is put back at that side's level, so that it can't draw the edge out of the
// gap.
fn Model.without_false_edges(self, frames: [Frame], dark_count: Int) -> List<Frame> {
  var mended = copy frames
  if not @follows_gap(frames, dark_count) { return mended }

  if @begins_with_false_edge(frames[..dark_count].reversed(), @dark_level, @light.level) {
    mended[dark_count - 1].brightness = @dark_level
  }

  if @begins_with_false_edge(frames[dark_count..], @light.level, @dark_level) {
    mended[dark_count].brightness = @light.level
  }

  mended
}

// Says whether the star is partly back from the frame at `at` up to the edge, and in two or more.
fn Model.is_half_lit(self, frames: [Frame], at: Int, dark_count: Int) -> Bool {
  lit = frames[at..max(dark_count - 1, at + 1)]
  gain = fade.median_brightness(lit) - @dark_level
  gain >= min_lit_share * (@light.level - @dark_level)
    and @light.significance(gain, lit.size) >= clear_change
    and @dimming(frames[at..at + 1], clear_change) > 0.0
    and @dimming(frames[at + 1..], clear_change) > 0.0
}

// Returns how far the middle of the last gap before the edge is from the first frame, if the star
// is already partly back after that gap.
fn Model.half_lit_gap(self, frames: [Frame], dark_count: Int) -> Duration? {
  at = try @gaps_near(frames, dark_count).last_where(after => after <= dark_count)
  if not @is_half_lit(frames, at, dark_count) { return none }
  gap = frames[at].time - frames[at - 1].time
  (frames[at].time - gap / 2 - frames[0].time).abs()
}

fn Model.locate_near_gap(self, frames: [Frame], dark_count: Int) -> (Duration, F64) {
  mended = @without_false_edges(frames, dark_count)
  (offset, sigma) = @locate_in_steady_light(mended)
  exposure = @exposure.float_seconds()

  // The edge may be in the gap, or where it seems to be, so the uncertainty takes in both.
  if @half_lit_gap(mended, dark_count) is some(middle) {
    return (middle, (offset - middle).abs().float_seconds() + max(sigma, exposure))
  }

  // If the frames after the edge are dim, so is the one that it's in.
  dimming = @dimming(mended[min(dark_count + 1, mended.size)..], likely_change)
  (offset, sigma.hypot(dimming * exposure))
}
