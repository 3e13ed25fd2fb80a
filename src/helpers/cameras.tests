// Made-up records, whose truth the tests know.
import math { tau }
import random
import ../record { Frame, Record }

pub fn seconds(value: F64) -> Duration {
  Duration.from_float_seconds(value) else panic("the test's times are small")
}

pub fn between(edit rng: random.Rng, low: F64, high: F64) -> F64 {
  low + (high - low) * rng.float()
}

// --- Filming ---

// A camera on a star whose brightness is 100. Times are in seconds.
pub data Camera {
  start: F64 = -8.0,
  end: F64 = 8.0,
  frame_time: F64 = 0.1,
  duty: F64 = 1.0,  // the length of an exposure, as a share of the frame time
  noise: F64 = 5.0,
  depth: F64 = 0.9,
  repeats: Int = 1,   // how many frames in a row have the same noise, as in an integrating camera
  memory: F64 = 0.0,  // how much of the noise carries over to the next, as in slow twinkling
}

// A minute of video, around an event of 4 s that may be 1.5 s early or late.
pub const video = Camera { start: -30.0, end: 30.0, frame_time: 0.04 }

// Each of `blinks` says when the star vanishes and when it returns.
pub fn Camera.film(self, blinks: [(F64, F64)], seed: Int = 1) -> Record {
  var rng = random.new(seed)
  count = ((@end - @start) / @frame_time).round().to_int() else panic("the count is small")
  exposure = @duty * @frame_time
  var frames = List<Frame>(), error = 0.0
  for i in 0..=count {
    time = @start + F64(i) * @frame_time
    var hidden = 0.0
    for (from, to) in blinks {
      hidden += max(min(to, time + exposure / 2.0) - max(from, time - exposure / 2.0), 0.0)
    }

    if i % @repeats == 0 {
      error = @memory * error + (1.0 - @memory.powi(2)).sqrt() * rng.normal()
    }

    brightness = 100.0 * (1.0 - @depth * hidden / exposure) + @noise * error
    frames.push(Frame { time: seconds(time), brightness })
  }

  Record { frames }
}

// Returns a record with no blink, whose frames are in turn at 100, below it, at 100 and above it.
pub fn flickering(camera: Camera, deviation: F64) -> Record {
  var record = camera.film([])
  for i, edit frame in record.frames {
    frame.brightness = 100.0 + deviation * F64.sqrt(2.0) * [0.0, -1.0, 0.0, 1.0][i % 4]
  }

  record
}

// Makes a frame for each tenth of a second. The limits, and the argument of `light`, are in tenths.
pub fn in_tenths(first: Int, last: Int, light: fn(Int) -> F64) -> Record {
  frames = List.filled_by(last - first + 1, i => {
    Frame { time: 100ms * (first + i), brightness: light(first + i) }
  })

  Record { frames }
}

// A little noise that repeats every five frames, and leaves no two neighbors alike.
pub fn flutter(at: Int) -> F64 { [7.0, -5.0, 3.0, -8.0, 6.0][at % 5] }

// A record with no blink, which is at 1000 in each of these runs. Times are in tenths of a second.
pub fn frozen_in(runs: [(Int, Int)], start: Int = 900, end: Int = 1100) -> Record {
  in_tenths(start, end, at => {
    is_frozen = runs.any(((first, last)) => first <= at <= last)
    if is_frozen { 1000.0 } else { 1000.0 + flutter(at) }
  })
}

// --- Several blinks ---

// Returns `count` blinks of one length, which begin `period` apart.
pub fn train(start: F64, count: Int, length: F64, period: F64) -> List<(F64, F64)> {
  List.filled_by(count, i => (start + F64(i) * period, start + F64(i) * period + length))
}

// Returns two or more blinks that fill the predicted event, with longer returns between them.
pub fn drawn_blinks(edit rng: random.Rng, length: F64) -> List<(F64, F64)> {
  most = (5.8 / (2.0 * length + 0.2)).to_int_clamped(2, 20)
  count = 2 + rng.below(most - 1)
  train(between(edit rng, -3.0, -2.9), count, length, 5.8 / F64(count))
}

// --- Changing the light ---

// `clarity` gives the share of the starlight that gets through, at a time in seconds.
pub fn under_sky(take record: Record, clarity: fn(F64) -> F64) -> Record {
  for edit frame in record.frames { frame.brightness *= clarity(frame.time.float_seconds()) }
  record
}

// Dims and clears the sky smoothly, over 12 to 40 s, by up to `amplitude` either way.
pub fn under_haze(take record: Record, amplitude: F64, edit rng: random.Rng) -> Record {
  (period, phase) = (between(edit rng, 12.0, 40.0), rng.float())
  under_sky(record, time => 1.0 + amplitude * (tau * (time / period + phase)).cos())
}

// Brightens the star to 1000, and gives it a little noise that repeats every eleven frames.
pub fn rippled(take record: Record) -> Record {
  ripple = [0.0, 7.0, -5.0, 3.0, -8.0, 6.0, -2.0, 9.0, -6.0, 1.0, -4.0]
  for i, edit frame in record.frames {
    frame.brightness = (10.0 * frame.brightness + ripple[i % ripple.size]).round()
  }

  record
}

// Puts these values in the record, from the frame at `time` on.
pub fn with_frames(take record: Record, time: Duration, values: [F64]) -> Record {
  at = record.frames.find_where(frame => frame.time >= time) else panic("it's in the record")
  for i, value in values { record.frames[at + i].brightness = value }
  record
}

// --- Losing and repeating frames ---

pub fn without(record: Record, from: F64, to: F64) -> Record {
  Record { frames: record.frames.filter(frame => not (from < frame.time.float_seconds() < to)) }
}

// Loses the frames whose numbers `is_lost` picks, and leaves no row for them.
pub fn losing(record: Record, is_lost: fn(Int) -> Bool) -> Record {
  var frames = List<Frame>()
  for i, frame in record.frames {
    if not is_lost(i) { frames.push(frame) }
  }

  Record { frames }
}

// Writes a row at each `interval`, with the brightness of the exposure that was under way.
pub fn repeating(record: Record, exposure: Duration, interval: Duration) -> Record {
  start = record.frames[0].time - exposure / 2
  frames = List.filled_by(exposure * record.frames.size / interval, i => {
    elapsed = interval * i + interval / 2
    Frame { time: start + elapsed, brightness: record.frames[elapsed / exposure].brightness }
  })

  Record { frames }
}
