// A record with a frozen run is never a miss.
import server/scenarios
import ./event { Observer }
import ./helpers/cameras { Camera, frozen_in, with_frames, without }
import ./helpers/judging { event_toward, finding_in, forecast }
import ./helpers/nights { Station, alone }
import ./main
import ./record { Record }
import ./sighting { judge }

test "a camera that froze during the predicted event isn't a miss" with scenarios {
  scenarios.run(main.main, autostart: false, () => {
    cases: List<(List<(Int, Int)>, Text)> = [
      ([(960, 1040)], "not used: the camera froze from 96.000 to 104.000"),
      ([(957, 966)], "not used: the camera froze from 95.700 to 96.600"),
      ([(956, 965)], "not used: the camera froze from 95.600 to 96.500"),
      ([(970, 981), (1000, 1060)], "not used: the camera froze from 97.000 to 98.100"),
      ([(995, 1003)], "miss"),
      ([(955, 964)], "miss"),
      ([(900, 1100)], "miss"),
      ([(900, 995), (1000, 1100)], "miss"),
    ]
    for (runs, expected) in cases { expect alone(frozen_in(runs)).verdict() == expected }

    uncertain = Station { ..alone(frozen_in([(955, 964), (1000, 1020)])), uncertainty_s: 0.1 }
    expect uncertain.verdict() == "not used: the camera froze from 95.500 to 96.400"
  })
}

// --- Which reason wins (reasons.tests has more) ---

// Repeats the frame at `time`, until there are `count` alike.
fn freezing(take record: Record, time: Duration, count: Int) -> Record {
  held = record.frames.first_where(frame => frame.time >= time) else panic("it's in the record")
  values = List.filled(count, held.brightness)
  with_frames(record, time, values)
}

test "a frozen run is the reason, though the other frames look like dips beside it" {
  camera = Camera { noise: each(1.0, 12.0) }
  count = each(61, 80)
  record = with_frames(camera.film([], each(0..5)), -6s, List.filled(count, 100.0))
  expect judge(record, forecast)
    == :doubt(:frozen(Freeze { first: -6s, last: -6.1s + 100ms * count }))
}

test "a frozen run changes no chord, and no other reason" {
  expect judge(freezing(Camera {}.film([(-2.0, 0.0)]), 1s, 15), forecast) is :blink(_)
  expect judge(freezing(Camera { depth: 0.3 }.film([(-2.0, 0.0)]), 1s, 15), forecast)
    is :doubt(:dip(_))
  expect judge(without(freezing(Camera {}.film([]), 1s, 15), -2.0, -1.0), forecast)
    is :doubt(:gap(_))
}

test "a frozen run in the widened event doesn't replace the plain event's reason" {
  var record = Camera { start: -60.0, end: 100.0, noise: 2.0 }.film([])
  for i in 700..900 {
    record.frames[i].brightness += [0.0, -45.0, 0.0, 45.0][i % 4]
  }

  for i in 685..700 { record.frames[i].brightness = 100.0 }

  given = event_toward(90)
  widened = given.widened_forecast(Observer { ..given.observers[0], clock_uncertainty_s: 3.0 })
  expect judge(record, widened) is :doubt(:frozen(_))
  expect finding_in(record, clock_uncertainty_s: 3.0) is :doubt(:too_noisy)
}
