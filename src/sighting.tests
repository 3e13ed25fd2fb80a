import ./helpers { Camera, without }

const forecast = Forecast { start: -3s, end: 3s, duration: 4s, depth: 0.9 }

fn sight(camera: Camera, blinks: [(F64, F64)], seed: Int = 1) -> Sighting {
  judge(camera.film(blinks, seed), forecast)
}

test "a blink is found, even with no noise or in a closely trimmed record" {
  camera = each(Camera {}, Camera { noise: 0.0 }, Camera { start: -2.5, end: 2.5 })
  :blink(blink) = sight(camera, [(-1.25, 1.55)]) else panic("no blink was found")
  expect blink == Blink { disappearance: -1.25s, reappearance: 1.55s }
}

expect sight(Camera {}, []) is :miss
expect sight(Camera { noise: 0.0 }, []) is :miss
expect sight(Camera { frame_time: 0.5, start: -30.0 }, []) is :doubt(:too_slow)
expect sight(Camera { noise: 40.0 }, []) is :doubt(:too_noisy)
expect sight(Camera { start: -3.5, end: 3.5 }, []) is :doubt(:unmeasured)
expect sight(Camera { depth: 0.3 }, [(-1.0, 1.0)]) is :doubt(:dip(_))
expect sight(Camera {}, [(0.95, 1.05)]) == :doubt(:dip(1s))
expect sight(Camera {}, [(4.95, 6.0)]) == :doubt(:unpredicted(5s))
expect sight(Camera {}, [(-2.5, -1.5), (1.0, 2.0)]) is :doubt(:twice)
expect sight(Camera { end: 1.0 }, [(0.0, 2.0)]) is :doubt(:cut_short)
expect sight(Camera { start: 1.0 }, [(0.0, 2.0)]) is :doubt(:cut_short)
expect sight(Camera { depth: 1.0 }, [(-9.0, 9.0)]) is :doubt(_)
expect judge(Record { frames: [] }, forecast) == :doubt(:gap(Gap { start: -3s, end: 3s }))

test "a blink that falls in a gap isn't a miss" {
  record = without(Camera {}.film([(0.0, 1.0)]), -0.15, 1.15)
  expect judge(record, forecast) == :doubt(:gap(Gap { start: -0.2s, end: 1.2s }))
}

test "a miss stands with a gap before the event, or with a cosmic ray" {
  expect judge(without(Camera {}.film([]), -6.0, -3.5), forecast) is :miss

  var record = Camera {}.film([])
  record.frames[80].brightness = 1e5
  expect judge(record, forecast) is :miss
}

test "a blink that fills most of the record isn't a miss" {
  camera = Camera { start: each(-3.0, -4.1), end: each(3.0, 4.1), depth: each(0.3, 0.6) }
  expect sight(camera, [(-2.9, 2.9)]) is not :miss
}

test "noise is never a chord" (seed: u32) {
  noise = each(2.0, 20.0, 50.0, 200.0)
  expect sight(Camera { noise }, [], seed) is not :blink(_)
}

test "a blink of a fifth of the predicted duration is never a miss" (seed: u32, place: u8) {
  camera = Camera {
    start: -12.0,
    end: 12.0,
    frame_time: each(0.1, 0.4, 1.0),
    noise: each(5.0, 11.0, 28.0, 60.0),
  }

  start = -3.0 + 5.2 * F64(place) / 255.0
  expect sight(camera, [(start, start + 0.8)], seed) is not :miss
}

test "losing any one frame of the predicted event spoils a miss" {
  lost = F64(each(-30..=30)) / 10.0
  expect judge(without(Camera {}.film([]), lost - 0.05, lost + 0.05), forecast) is :doubt(:gap(_))
}
