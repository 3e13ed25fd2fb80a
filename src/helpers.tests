// Made-up observations, whose truth the tests know.
import random
import ./record { Frame, Record }

pub fn seconds(value: F64) -> Duration {
  Duration.from_float_seconds(value) else panic("the test's times are small")
}

// A camera that exposes without a pause, on a star whose brightness is 100. Times are in seconds.
pub data Camera {
  start: F64 = -8.0,
  end: F64 = 8.0,
  frame_time: F64 = 0.1,
  noise: F64 = 5.0,
  depth: F64 = 0.9,
}

// Each of `blinks` says when the star vanishes and when it returns.
pub fn Camera.film(self, blinks: [(F64, F64)], seed: Int = 1) -> Record {
  var rng = random.new(seed)
  count = ((@end - @start) / @frame_time).round().to_int() else panic("the count is small")
  var frames = List<Frame>()
  for i in 0..=count {
    time = @start + F64(i) * @frame_time
    var hidden = 0.0
    for (from, to) in blinks {
      hidden += max(min(to, time + @frame_time / 2.0) - max(from, time - @frame_time / 2.0), 0.0)
    }

    brightness = 100.0 * (1.0 - @depth * hidden / @frame_time) + @noise * rng.normal()
    frames.push(Frame { time: seconds(time), brightness })
  }

  Record { frames }
}

pub fn without(record: Record, from: F64, to: F64) -> Record {
  Record { frames: record.frames.filter(frame => not (from < frame.time.float_seconds() < to)) }
}
