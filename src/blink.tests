// Telling a blink from noise and from a dip.
import ./helpers/cameras { Camera, with_frames }
import ./helpers/judging { blink_in, forecast, sight }
import ./sighting { judge }

test "a blink is found, even with no noise or in a closely trimmed record" {
  camera = each(Camera {}, Camera { noise: 0.0 }, Camera { start: -2.5, end: 2.5 })
  blink = blink_in(camera.film([(-1.25, 1.55)]))
  expect (blink.disappearance.time + 1.25s).abs() < 10ms
  expect (blink.reappearance.time - 1.55s).abs() < 10ms
}

test "a chord stands beside a single dark frame, or partly outside the predicted event" {
  expect judge(with_frames(Camera {}.film([(-1.0, 1.0)]), 4s, [0.0]), forecast) is :blink(_)
  expect sight(Camera {}, [each((-5.0, -2.5), (2.5, 5.0))]) is :blink(_)
}

test "a fifth of the predicted depth is a dip, and half of it is a chord" {
  blinks = [(-1.05, 1.05)]
  expect sight(Camera { noise: 0.0, depth: 0.17 }, blinks) is :miss
  expect sight(Camera { noise: 0.0, depth: each(0.19, 0.44) }, blinks) is :doubt(:dip(_))
  expect sight(Camera { noise: 0.0, depth: 0.46 }, blinks) is :blink(_)
}

test "two dark frames with a shallow dip between them aren't a chord" {
  record = with_frames(Camera {}.film([]), 0s, [10.0, 60.0, 60.0, 60.0, 10.0])
  expect judge(record, forecast) is :doubt(:dip(_))
}

test "noise is never a chord" (seed: u32) {
  noise = each(2.0, 20.0, 50.0, 200.0)
  expect sight(Camera { noise }, [], seed) is not :blink(_)
}

test "noise that happens to look low isn't a chord" {
  (end, noise, seed) =
    each((8.0, 20.0, 44395), (8.0, 20.0, 63318), (1.5, 50.0, 120), (1.5, 200.0, 3321))
  expect sight(Camera { start: -end, end, noise }, [], seed) is :doubt(_)
}
