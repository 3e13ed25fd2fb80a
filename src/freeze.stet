// Finds where a camera froze, and wrote its last frame again and again while it saw nothing.
import ./event { Forecast }
import ./record { Frame }

const min_frozen_frames = 10

// The times of the first and last frames of a frozen run.
pub data Freeze { first: Duration, last: Duration }

// Counts the neighboring pairs that differ, among the first `count` frames.
spec fn differing_pairs(frames: [Frame], count: Int) -> Int {
  if count < 2 or count > frames.size { return 0 }
  differs = frames[count - 2].brightness != frames[count - 1].brightness
  differing_pairs(frames, count - 1) + (if differs { 1 } else { 0 })
}

// Says that the frames from `start` up to `end` are a frozen run, at its full length. None of its
// own pairs differs, so all that do are among the others.
pub spec fn is_frozen_run(frames: [Frame], forecast: Forecast, start: Int, end: Int) -> Bool {
  0 <= start
    and start + 10 <= end <= frames.size
    and every i in start + 1..end { frames[i - 1].brightness == frames[i].brightness }
    and (start == 0 or frames[start - 1].brightness != frames[start].brightness)
    and (end == frames.size or frames[end - 1].brightness != frames[end].brightness)
    and any i in start..end { forecast.start <= frames[i].time <= forecast.end }
    and 2 * differing_pairs(frames, frames.size) > (frames.size - 1) - (end - start - 1)
}

pub spec fn never_froze(frames: [Frame], forecast: Forecast) -> Bool {
  every end in 0..=frames.size {
    every start in 0..end { not is_frozen_run(frames, forecast, start, end) }
  }
}

fn count_changes(frames: [Frame]) -> Int {
  claim result == differing_pairs(frames, frames.size)

  var count = 0
  for at, frame in frames {
    if at > 0 and frames[at - 1].brightness != frame.brightness { count += 1 }
  }

  count
}

// Returns the earliest frozen run.
pub fn find(frames: [Frame], forecast: Forecast) -> Freeze? {
  claim if result is none { never_froze(frames, forecast) }
  claim if result is some(run) {
    any end in 0..=frames.size {
      any start in 0..end {
        is_frozen_run(frames, forecast, start, end)
          and run.first == frames[start].time
          and run.last == frames[end - 1].time
      }
    }
  }

  changes = count_changes(frames)
  var start = 0
  for at, frame in frames {
    // The run that's under way began at `start`, and none that has ended was frozen.
    invariant 0 <= start <= at
    invariant every i in start + 1..min(at + 1, frames.size) {
      frames[i - 1].brightness == frames[i].brightness
    }

    invariant start == 0
      or start == frames.size
      or frames[start - 1].brightness != frames[start].brightness
    invariant every to in 0..=at {
      every from in 0..to { not is_frozen_run(frames, forecast, from, to) }
    }

    end = at + 1
    if end < frames.size and frame.brightness == frames[end].brightness { continue }
    other_pairs = frames.size - (end - start)
    if end - start >= min_frozen_frames
        and 2 * changes > other_pairs
        and any i in start..end { forecast.start <= frames[i].time <= forecast.end } {
      return Freeze { first: frames[start].time, last: frame.time }
    }

    start = end
  }

  none
}
