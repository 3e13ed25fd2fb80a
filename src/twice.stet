// Looks for a second blink, once one has been found. There are three ways in which it may show:
// among so many that they pass for noise, beside the first, or inside what seemed to be one.
//
// In each, `found` is the first blink's place among the frames, and `depth` is the predicted one.
import ./fade { Fade, Light }
import ./record { Frame }

// Says whether the darkest run before the first blink counts, or the darkest after it.
fn any_run_beside(found: Fade, frames: [Frame], depth: F64, counts: fn([Frame]) -> Bool) -> Bool {
  threshold = fade.blink_threshold(found.light.level, depth)
  [frames[..found.start], frames[found.end..]].any(side => {
    (start, end) = fade.darkest_run(side, threshold)
    counts(side[start..end])
  })
}

// Several blinks spoil the measured light, and then none of them looks clear. So this says whether
// the first and another are both clear against the light between the blinks.
pub fn is_one_of_several(found: Fade, frames: [Frame], depth: F64) -> Bool {
  others = fade.steady_around(frames, found.start, found.end)
  light = fade.measure_between_dips(others, depth) else return false
  light.is_blink(frames[found.start..found.end])
    and any_run_beside(Fade { ..found, light }, frames, depth, run => light.is_blink(run))
}

// A second blink needn't be quite as clear as the first.
fn spoils_chord(run: [Frame], light: Light) -> Bool { run.size >= 2 and light.is_dip(run) }

pub fn has_another_beside(found: Fade, frames: [Frame], depth: F64) -> Bool {
  any_run_beside(found, frames, depth, run => spoils_chord(run, found.light))
}

// A run bridges a return that's shorter than the blinks on either side, but only if its threshold
// is halfway down them. So in case the star went darker than predicted, this finds the run's core
// by its true depth, and looks outward from there for the star to return and fade again.
pub fn has_another_inside(found: Fade, frames: [Frame], depth: F64) -> Bool {
  (dark, light) = (frames[found.start..found.end], found.light)
  rough_halfway = (light.level + fade.mean_brightness(dark)) / 2.0
  dark_level = fade.median_brightness(dark.filter(frame => frame.brightness <= rough_halfway))
  (core_start, core_end) = fade.darkest_run(dark, (light.level + dark_level) / 2.0)
  fades_again(dark[..core_start].reversed(), light, depth)
    or fades_again(dark[core_end..], light, depth)
}

fn fades_again(outward: [Frame], light: Light, depth: F64) -> Bool {
  (start, end) = fade.darkest_run(outward, fade.blink_threshold(light.level, depth))
  if start == 0 or not spoils_chord(outward[start..end], light) { return false }
  between = Light { ..light, level: fade.mean_brightness(outward[..start]), frame_count: start }
  between.is_dip(outward[start..end])
}
