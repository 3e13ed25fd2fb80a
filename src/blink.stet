// Finds and times the blink in a search, in three stages: find the dark run, weigh it against the
// light around it, and time its edges. A stage that finds it unfit for a chord fails with a Doubt.
import ./doubt { Doubt }
import ./edge { Edge, Model }
import ./event { Forecast }
import ./fade { Fade }
import ./haze
import ./record { Frame, FrameTime }
import ./search { Search }
import ./twice
import ./wander

// If frames share their noise, a blink has to be this many times the largest step in the steady
// light.
const blink_steps = 2.0

pub data Blink { disappearance: Edge, reappearance: Edge }

// A clear dark run that's the only one in the search, and has starlight on both sides.
type Candidate {
  frames: [Frame],  // the search's sound frames
  run: Fade,
  steady_before: [Frame],
  steady_after: [Frame],
  forecast: Forecast,
  frame_time: FrameTime,
}

// Returns none if the star never seemed to lose half of the predicted depth.
pub fn find(search: Search, exposure: FrameTime) -> Blink? {
  candidate = try weigh(search, try find_clear_run(search))
  if haze.is_present(candidate.steady_before, candidate.steady_after, candidate.run.light) {
    candidate.time_under_haze(exposure)
  } else {
    candidate.time_under_steady_sky(exposure)
  }
}

fn find_clear_run(search: Search) -> Fade? {
  run = try search.find_dark_run()
  if twice.is_one_of_several(run, search.sound_frames, search.forecast.depth) {
    check_place(search, run)
    fail Doubt.twice
  }

  dark = search.sound_frames[run.start..run.end]
  if not run.light.is_dip(dark) { return none }
  if not run.light.is_blink(dark) { fail Doubt.dip(dark[0].time) }
  check_place(search, run)
  run
}

fn check_place(search: Search, run: Fade) {
  frames = search.sound_frames
  check_predicted(search.forecast, frames[run.start].time, frames[run.end - 1].time)
  if run.start == 0 or run.end == frames.size { fail Doubt.cut_short }
}

fn check_predicted(forecast: Forecast, from: Duration, to: Duration) {
  if to < forecast.start or from > forecast.end { fail Doubt.unpredicted(from) }
}

// The light that found the run was only rough, so this measures it again. Dim frames after a gap
// are left out. Stray frames count as noise, since a camera that gives many may give two in a row.
fn weigh(search: Search, rough: Fade) -> Candidate? {
  Fade { start, end, .. } = rough
  frames = search.sound_frames[..]
  lead = start - edge.count_unsteady(frames[..start + 1].reversed(), rough.light, search.frame_time)
  trail = end + edge.count_unsteady(frames[end - 1..], rough.light, search.frame_time)
  (from, to) = (frames[lead].time, frames[trail - 1].time)
  light = try fade.measure(search.frames.filter(frame => not (from <= frame.time <= to)))

  run = Fade { start, end, light }
  if not light.is_blink(frames[start..end]) { fail Doubt.dip(frames[start].time) }
  if twice.has_another_beside(run, frames, search.forecast.depth) { fail Doubt.twice }
  Candidate {
    frames,
    run,
    steady_before: frames[..lead],
    steady_after: frames[trail..],
    forecast: search.forecast,
    frame_time: search.frame_time,
  }
}

fn Candidate.time_under_steady_sky(self, exposure: FrameTime) -> Blink {
  if twice.has_another_inside(@run, @frames, @forecast.depth) { fail Doubt.twice }
  model = @model(exposure)
  @check_depth(model)

  middle = (@run.start + @run.end) / 2
  Blink {
    disappearance: model.time_disappearance(@frames[..middle]),
    reappearance: model.time_reappearance(@frames[middle..]),
  }
}

// The dark run may be mostly haze, so it can't show a second blink inside it, or time the first.
// It may even reach the predicted event though the blink doesn't.
fn Candidate.time_under_haze(self, exposure: FrameTime) -> Blink {
  @check_depth(@model(exposure))
  edges = haze.time_blink(@frames, @run.light, @forecast.depth, @frame_time, exposure)
  (disappearance, reappearance) = edges else fail Doubt.hazy
  check_predicted(@forecast, disappearance.time, reappearance.time)
  Blink { disappearance, reappearance }
}

fn Candidate.model(self, exposure: FrameTime) -> Model {
  Model(@run.light, @frames[@run.start..@run.end], @forecast.depth, @frame_time, exposure)
}

fn Candidate.check_depth(self, model: Model) {
  if model.is_shallow(@forecast.depth) or @is_lost_in_shared_noise() {
    fail Doubt.dip(@frames[@run.start].time)
  }
}

fn Candidate.is_lost_in_shared_noise(self) -> Bool {
  Fade { start, end, light } = @run
  noise =
    wander.measure(@frames[..start - 1], @frames[end + 1..], light, end - start) else return false
  noise.step_of_blink(@frames, start, end) < blink_steps * noise.step
}
