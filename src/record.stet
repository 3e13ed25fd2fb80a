// One observer's light record, and the gaps in it.
import csv
import ./epoch { Epoch }
import ./event { Forecast }

type Brightness = F64 where -1e30 <= it <= 1e30  // This keeps sums of squares finite.

// `time` is the middle of the exposure.
pub data Frame { time: Duration, brightness: F64 }

// Both lists are in order of time. A dropped frame is a row that has no brightness.
pub data Record { frames: List<Frame>, dropped: List<Duration> = [] }

pub type FrameTime = Duration where it > 0s

pub data Gap { start: Duration, end: Duration }

pub data BadRecord { message: Text }

fn bad_line(line: Int, problem: Str) -> BadRecord {
  BadRecord { message: "line {line}: {problem}" }
}

fn read_rows(text: Str, epoch: Epoch) -> Record {
  var rows = csv.named_reader(text, ',')
  rows.rename_columns(name => name.trim().lower_ascii())
  (some(time_column), some(brightness_column)) = (
    rows.names.find("time"),
    rows.names.find("brightness"),
  ) else fail BadRecord { message: "the first line must name the columns time and brightness" }

  var record = Record { frames: [] }
  var previous: Duration? = none
  while rows.next() {
    time = epoch.read(rows.row[time_column].trim())
      else fail bad_line(rows.line, "the time must be {epoch.describe_notation()}, as in the event")
    if previous is some(earlier) and time <= earlier {
      fail bad_line(rows.line, "the time must be later than the one before it")
    }

    previous = time
    cell = rows.row[brightness_column].trim()
    if cell.is_empty() {
      record.dropped.push(time)
    } else {
      brightness = parse_brightness(cell)
        else fail bad_line(rows.line, "the brightness must be a number within 1e30 of 0, or blank")
      record.frames.push(Frame { time, brightness })
    }
  }

  record
}

fn parse_brightness(text: Str) -> Brightness? { Brightness.of(try text.to_float()) }

pub fn parse(text: Str, epoch: Epoch) -> Record {
  read_rows(text, epoch) catch csv.ParseError(e) { fail BadRecord { message: "{e}" } }
}

// Of two middle intervals this takes the shorter, which errs toward finding a gap.
fn lower_median(take intervals: List<Duration>) -> Duration {
  require intervals.size > 0

  // Long intervals can only pass for the usual one if they're in the majority.
  claim 2 * (old intervals).count(interval => interval >= result) > (old intervals).size

  intervals.sort()
  intervals[(intervals.size - 1) / 2]
}

fn median_interval(times: [Duration]) -> Duration? {
  if times.size < 2 { return none }
  lower_median(List.filled_by(times.size - 1, i => times[i + 1] - times[i]))
}

// Returns the usual time from one frame to the next. If the camera ran faster during the predicted
// event, that pace counts, so that slower frames elsewhere can't hide a gap.
pub fn Record.frame_time(self, forecast: Forecast) -> FrameTime? {
  times = (@frames.map(frame => frame.time) + @dropped).sorted()
  overall = try median_interval(times)
  during = times.filter(time => forecast.start <= time <= forecast.end)
  min(overall, median_interval(during) else overall)
}

// Says that the record spans the predicted event, and lost no frame in it. Clocks jitter, so a
// frame only counts as lost where two others are more than one and a half frame times apart.
pub spec fn Record.is_unbroken(self, forecast: Forecast, frame_time: FrameTime) -> Bool {
  @frames.size > 0
    and @frames[0].time <= forecast.start
    and @frames[@frames.size - 1].time >= forecast.end
    and every time in @dropped { time < forecast.start or time > forecast.end }
    and every i in 1..@frames.size {
      @frames[i].time <= forecast.start
        or @frames[i - 1].time >= forecast.end
        or 2 * (@frames[i].time.micros() - @frames[i - 1].time.micros()) <= 3 * frame_time.micros()
    }
}

// Says that each moment of the event is within three quarters of an exposure of a frame's middle.
pub spec fn Record.watched_all(self, forecast: Forecast, exposure: FrameTime) -> Bool {
  every moment: Duration {
    if forecast.start <= moment <= forecast.end {
      any frame in @frames {
        4 * (frame.time.micros() - moment.micros()).abs() <= 3 * exposure.micros()
      }
    }
  }
}

// In an unbroken record, each moment of the event is within three quarters of a frame time of a
// frame. The proof walks on from a frame that's no later than the moment.
pub proof fn frame_is_near(
  record: Record,
  forecast: Forecast,
  frame_time: FrameTime,
  moment: Duration,
  from: Int,
) {
  require record.is_unbroken(forecast, frame_time)
  require forecast.start <= moment <= forecast.end
  require 0 <= from < record.frames.size and record.frames[from].time <= moment
  claim any frame in record.frames {
    4 * (frame.time.micros() - moment.micros()).abs() <= 3 * frame_time.micros()
  }

  decreases record.frames.size - from

  if from + 1 < record.frames.size and record.frames[from + 1].time <= moment {
    frame_is_near(record, forecast, frame_time, moment, from + 1)
  }
}

pub proof fn all_is_watched(record: Record, forecast: Forecast, frame_time: FrameTime) {
  require record.is_unbroken(forecast, frame_time)
  claim record.watched_all(forecast, frame_time)

  prove every moment: Duration {
    if forecast.start <= moment <= forecast.end {
      any frame in record.frames {
        4 * (frame.time.micros() - moment.micros()).abs() <= 3 * frame_time.micros()
      }
    }
  } by {
    frame_is_near(record, forecast, frame_time, moment, 0)
  }
}

// Says whether neighboring frames at these times have a gap between them, if one is due every
// `pace`.
pub fn is_gap(before: Duration, after: Duration, pace: FrameTime) -> Bool {
  2 * (after.micros() - before.micros()) > 3 * pace.micros()
}

// Returns a stretch of the predicted event that the record doesn't cover, if there is one. A camera
// that steadily loses frames has a long frame time, and then only its exposure shows the gaps.
pub fn Record.find_gap(
  self,
  forecast: Forecast,
  frame_time: FrameTime,
  exposure: FrameTime,
) -> Gap? {
  claim (result is none)
    == (@is_unbroken(forecast, frame_time) and @is_unbroken(forecast, exposure))

  Forecast { start, end, .. } = forecast
  if @frames.is_empty() { return Gap { start, end } }
  first = @frames[0].time
  last = @frames[@frames.size - 1].time
  if first > start { return Gap { start, end: min(first, end) } }
  if last < end { return Gap { start: max(last, start), end } }

  for i in 1..@frames.size {
    before = @frames[i - 1].time
    after = @frames[i].time
    is_wide = is_gap(before, after, min(frame_time, exposure))
    if is_wide and after > start and before < end { return Gap { start: before, end: after } }
  }

  dropped = try @dropped.first_where(time => start <= time <= end)
  Gap { start: dropped - frame_time / 2, end: dropped + frame_time / 2 }
}
