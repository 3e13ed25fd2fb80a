// Times as observers write them. Everywhere else, a time is a Duration since the predicted time.
import time

type Notation = time_of_day | seconds

// The predicted time, which also sets the notation of every other time in the event.
pub type Epoch { notation: Notation, predicted: Duration }

const day = 24h

// Reads HH:MM:SS with any fraction. The fraction is read here, since std keeps only milliseconds.
fn parse_time_of_day(text: Str) -> Duration? {
  (whole, digits) = text.cut('.')
  if whole.size != "HH:MM:SS".size { return none }
  start = Duration.from_ms((try time.TimeOfDay.parse(whole)).ms_since_midnight())
  fraction = digits else return start
  if fraction.is_empty() or not fraction.bytes.all(byte => byte.is_digit()) { return none }
  start + try parse_seconds("0.{fraction}")
}

fn parse_seconds(text: Str) -> Duration? { Duration.from_float_seconds(try text.to_float()) }

fn within_a_day(span: Duration) -> Duration { span - span.round_down(day) }

pub fn Epoch.at(predicted: Str) -> Epoch? {
  if predicted.has(':') {
    Epoch { notation: :time_of_day, predicted: try parse_time_of_day(predicted) }
  } else {
    Epoch { notation: :seconds, predicted: try parse_seconds(predicted) }
  }
}

// Returns the predicted time as it's shown by a clock that's behind by `lag`.
pub fn Epoch.on_slow_clock(self, lag: Duration) -> Epoch {
  Epoch { ..self, predicted: @predicted - lag }
}

// A time of day is taken to be within 12 hours of the prediction, so a record may pass midnight.
pub fn Epoch.read(self, text: Str) -> Duration? {
  match @notation {
    :seconds => (try parse_seconds(text)) - @predicted
    :time_of_day => within_a_day((try parse_time_of_day(text)) - @predicted + day / 2) - day / 2
  }
}

// Writes a time to the nearest millisecond.
pub fn Epoch.write(self, since_predicted: Duration) -> Text {
  rounded = (@predicted + since_predicted + 500us).round_down(1ms)
  match @notation {
    :seconds => rounded.float_seconds().to_fixed(3)
    :time_of_day => {
      clock = time.TimeOfDay.from_ms_since_midnight(within_a_day(rounded).ms())
      minutes = "{clock.hour.zero_pad(2)}:{clock.minute.zero_pad(2)}"
      "{minutes}:{clock.second.zero_pad(2)}.{clock.ms.zero_pad(3)}"
    }
  }
}

pub fn Epoch.describe_notation(self) -> Str {
  match @notation {
    :seconds => "a number of seconds"
    :time_of_day => "HH:MM:SS.sss"
  }
}
