// Decides what one observer saw: a blink, a confirmed miss, or nothing that can be relied on.
import ./blink { Blink }
import ./doubt { Doubt }
import ./event { Event, Forecast, Observer }
import ./freeze
import ./miss
import ./record { FrameTime, Gap, Record, all_is_watched }
import ./search { Search, count_outside }

pub type Sighting = blink(Blink) | miss | doubt(Doubt)

// Unless the exposure is given, the camera is taken to expose for the whole of its usual interval.
pub fn judge(record: Record, forecast: Forecast, given_exposure: FrameTime? = none) -> Sighting {
  // A record with a gap during the predicted event is never a miss.
  claim if result is :miss {
    record.frame_time(forecast) is some(pace) and record.is_unbroken(forecast, pace)
  }

  // Nor is one that has a gap by the exposure that's given.
  claim if result is :miss and given_exposure is some(length) {
    record.is_unbroken(forecast, length) and record.watched_all(forecast, length)
  }

  // The camera was looking: no blink of a fifth of the predicted duration fits between its frames.
  claim every moment: Duration {
    if result is :miss and forecast.start <= moment <= forecast.end {
      any frame in record.frames {
        10 * (frame.time.micros() - moment.micros()).abs() < forecast.duration.micros()
      }
    }
  }

  // Nor does such a blink fit in one of its exposures, however many rows it writes for each.
  claim if result is :miss and given_exposure is some(length) {
    5 * length.micros() < forecast.duration.micros()
  }

  // A record whose usual interval is under two thirds of its exposure is never used.
  claim if given_exposure is some(length) and record.frame_time(forecast) is some(pace) {
    if 3 * pace.micros() < 2 * length.micros() { result is :doubt(:repeated) }
  }

  // A record that's too noisy to show a brief blink is never a miss.
  claim if result is :miss and record.frame_time(forecast) is some(pace) {
    Search(record, forecast, pace).find_dip() is some(dip)
      and miss.would_show_blink(Search(record, forecast, pace), dip.light)
      and dip.light.is_measured()
  }

  // No part of a miss's record is left out of the search for a blink.
  claim if result is :miss and record.frame_time(forecast) is some(pace) {
    Search(record, forecast, pace).find_dip() is some(dip)
      and miss.swept_all(Search(record, forecast, pace), record, dip.light)
  }

  // The camera didn't freeze during the predicted event.
  claim if result is :miss { freeze.never_froze(record.frames, forecast) }

  // The camera showed what the star usually looks like.
  claim if result is :miss { count_outside(record.frames, forecast) >= 20 }

  frame_time = record.frame_time(forecast)
    else return :doubt(:gap(Gap { start: forecast.start, end: forecast.end }))
  exposure = given_exposure else frame_time
  if 3 * frame_time.micros() < 2 * exposure.micros() { return :doubt(:repeated) }

  search = Search(record, forecast, frame_time)
  timed = blink.find(search, exposure) catch doubt { return :doubt(doubt) }
  if timed is some(found) { return :blink(found) }
  if record.find_gap(forecast, frame_time, exposure) is some(gap) { return :doubt(:gap(gap)) }
  if miss.find_doubt(search, record) is some(doubt) { return :doubt(doubt) }

  proof all_is_watched(record, forecast, frame_time)
  proof all_is_watched(record, forecast, exposure)
  :miss
}

// Giving the exposure never makes a miss of a record that isn't one without it.
pub proof fn exposure_makes_no_miss(record: Record, forecast: Forecast, exposure: FrameTime) {
  claim if judge(record, forecast, exposure) is :miss { judge(record, forecast) is :miss }
}

// If an observer's two events give different sightings, the weightier one is reported. A frozen run
// only stands in for a miss, so it gives way to any other reason.
table weight_of(seen: Sighting) -> Int {
  :miss              => 0
  :doubt(:frozen(_)) => 1
  else               => decisive_weight
}

const decisive_weight = 2

fn weightier(widened: Sighting, plain: Sighting) -> Sighting {
  if weight_of(plain) > weight_of(widened) { plain } else { widened }
}

// An uncertain clock widens the event. That takes in more of the record, whose light or pace may
// hide what spoils a miss, so the plain event is judged too.
pub fn seen_by(given: Event, observer: Observer, record: Record) -> Sighting {
  // The plain event is skipped only when it couldn't change the answer.
  spec in_widened = judge(record, given.widened_forecast(observer), observer.exposure())
  spec in_plain = judge(record, given.forecast(observer), observer.exposure())
  claim identical(result, weightier(in_widened, in_plain))

  widened = judge(record, given.widened_forecast(observer), observer.exposure())
  if observer.clock_uncertainty_s == 0.0 or weight_of(widened) == decisive_weight { return widened }

  plain = judge(record, given.forecast(observer), observer.exposure())
  weightier(widened, plain)
}
