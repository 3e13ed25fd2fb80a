// Noise that neighboring frames share.
import ./helpers/cameras { Camera, video }
import ./helpers/judging { video_forecast }
import ./sighting { judge }

test "the noise of a camera that repeats each exposure for eight frames isn't a chord" {
  record = Camera { ..video, noise: 25.0, repeats: 8 }.film([], 31)
  expect judge(record, video_forecast) is not :blink(_)
}

// Each is a camera whose neighboring frames share their noise.
fn sharing_noise(camera: Camera) -> List<Camera> {
  [2, 3, 4, 8, 16].map(repeats => Camera { ..camera, repeats })
    + [0.5, 0.8, 0.95].map(memory => Camera { ..camera, memory })
}

test "noise that frames share is never a chord" {
  camera = Camera { ..video, start: -11.0, end: 11.0, noise: each(20.0, 40.0) }
  record = each(sharing_noise(camera)).film([], each(0..40))
  expect judge(record, video_forecast) is not :blink(_)
}

test "noise that a miss allows in independent frames is too much if they share it" {
  camera = Camera { ..video, start: -6.0, end: 6.0, noise: 42.0 }
  expect judge(camera.film([]), video_forecast) is :miss

  shared = each(Camera { ..camera, repeats: 3 }, Camera { ..camera, memory: 0.6 })
  expect judge(shared.film([], each(0..40)), video_forecast) is not :miss
}

test "mild noise that frames share leaves a chord a chord, and a miss a miss" {
  camera = each(sharing_noise(Camera { ..video, start: -11.0, end: 11.0, noise: 4.0 }))
  seed = each(0..10)
  expect judge(camera.film([(-1.0, 1.0)], seed), video_forecast) is :blink(_)
  expect judge(camera.film([], seed), video_forecast) is :miss
}
