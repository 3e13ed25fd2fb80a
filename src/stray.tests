// Cosmic rays and black frames near the predicted event.
import ./event { Forecast }
import ./helpers/cameras { Camera, with_frames }
import ./helpers/judging { blink_in, forecast, sigmas_from }
import ./sighting { judge }

test "a cosmic ray before the blink doesn't disturb its timing" {
  var record = Camera {}.film([(-1.0, 1.0)])
  record.frames[50].brightness = 1e30
  expect sigmas_from(blink_in(record).disappearance, -1.0) < 3.0
}

test "a black frame after a shallow blink doesn't lengthen it" {
  record = with_frames(Camera { noise: 1.0, depth: 0.3 }.film([(-1.0, 1.0)]), 1.5s, [0.0])
  :blink(blink) = judge(record, Forecast { ..forecast, depth: 0.3 }) else panic("no blink")
  expect (blink.reappearance.time - 1s).abs() < 50ms
}

test "one stray frame never moves an edge beyond its uncertainty, wherever it falls" {
  var record = Camera { noise: 1.0, depth: 0.5 }.film([(-1.03, 0.98)])
  brightness = each(-9999.0, 0.0, 150.0, 1e5)
  record.frames[each(50..=110)].brightness = brightness
  match judge(record, Forecast { ..forecast, depth: 0.5 }) {
    :blink(blink) => {
      expect sigmas_from(blink.disappearance, -1.03) < 3.0 and blink.disappearance.sigma < 0.1
      expect sigmas_from(blink.reappearance, 0.98) < 3.0 and blink.reappearance.sigma < 0.1
    }
    :doubt(_) => expect brightness == -9999.0  // That swamps the measured noise.
    :miss => panic("it's a miss")
  }
}

test "a cosmic ray inside a brief, noisy blink doesn't make it a miss" {
  record = Camera { noise: 25.0 }.film([(0.0, 0.8)], each(0..200))
  expect judge(with_frames(record, each(0.3s, 0.4s), [5000.0]), forecast) is not :miss
}

test "a camera that often gives a black frame gives no chord when two come together" {
  var record = with_frames(Camera {}.film([]), 0s, [0.0, 0.0])
  for at in 5..record.frames.size by 15 { record.frames[at].brightness = 0.0 }
  expect judge(record, forecast) is :doubt(_)
}
