// Finds where a camera froze, and wrote its last frame again and again while it saw nothing.
import ./event { Forecast }
import ./record { Frame }

// Counts the neighboring pairs that differ, among the first `count` frames.
spec fn differing_pairs(frames: [Frame], count: Int) -> Int {
  if count < 2 or count > frames.size { return 0 }
  differs = frames[count - 2].brightness != frames[count - 1].brightness
  differing_pairs(frames, count - 1) + (if differs { 1 } else { 0 })
}

// Says that the frames from `start` up to `end` are a frozen run, at its full length. None of its
// own pairs differs, so all that do are among the others.
pub spec fn is_frozen_run(frames: [Frame], forecast: Forecast, start: Int, end: Int) -> Bool {
  0 <= start
    and start + 10 <= end <= frames.size
    and every i in start + 1..end { frames[i - 1].brightness == frames[i].brightness }
    and (start == 0 or frames[start - 1].brightness != frames[start].brightness)
    and (end == frames.size or frames[end - 1].brightness != frames[end].brightness)
    and any i in start..end { forecast.start <= frames[i].time <= forecast.end }
    and 2 * differing_pairs(frames, frames.size) > (frames.size - 1) - (end - start - 1)
}

pub spec fn never_froze(frames: [Frame], forecast: Forecast) -> Bool {
  every end in 0..=frames.size {
    every start in 0..end { not is_frozen_run(frames, forecast, start, end) }
  }
}
