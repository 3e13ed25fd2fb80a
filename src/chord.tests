import ./helpers/cameras { Camera }
import ./helpers/judging { event_toward }

test "an observer's place and the shadow's velocity put the chord in the shadow's axes" {
  given = event.parse("""
    \{
      "velocity_km_s": \{ "east": 3, "north": 4 },
      "prediction": \{ "time": "0", "uncertainty_s": 1, "duration_s": 4, "magnitude_drop": 2.5 },
      "observers": [\{ "name": "Ash", "east_km": -2, "north_km": 14, "record": "ash.csv" }]
    }
    """)

  // Ash is 10 km along the path, where the shadow's center passes at 2 s, and 10 km to its left.
  record = Camera { end: 12.0, noise: 0.0 }.film([(0.5, 3.0)])
  :chord(chord, _) = observe(given, given.observers[0], record).finding else panic("no chord")
  expect chord.track == 10.0
  expect chord.front.x.is_near(7.5, 0.01) and chord.back.x.is_near(-5.0, 0.01)
  expect chord.length().is_near(12.5, 0.01) and 0.0 < chord.length_sigma() < 0.01
}

test "a chord is the same whichever way the shadow moves" {
  given = event_toward(30 * each(0..12))
  record = Camera { start: 10.0, end: 30.0 }.film([(19.0, 21.5)])
  seen = observe(given, given.observers[0], record)
  :chord(chord, blink) = seen.finding else panic("no chord")
  expect seen.track.is_near(6.0, 1e-9) and chord.track == seen.track
  expect chord.front.x.is_near(8.0, 0.1) and chord.back.x.is_near(-12.0, 0.1)
  expect chord.front.sigma.is_near(8.0 * blink.disappearance.sigma, 1e-9)
}
