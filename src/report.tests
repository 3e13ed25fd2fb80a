import server/scenarios
import ./helpers/cameras { Camera, without }
import ./helpers/nights { Station, at_zero, blinked, loose_100 }
import ./main

// --- The table of observers ---

test "each observer's result is listed, from the left of the path to its right" with scenarios {
  scenarios.run(main.main, autostart: false, () => {
    ran = at_zero.run([
      at_zero.saw("Ash", -12.5, []),
      at_zero.saw("Birch", 3.0, [(-1.23, 1.52)]),
      Station { name: "Cedar", north_km: 20.0, record: without(Camera {}.film([]), 0.0, 1.0) },
      at_zero.saw("Dogwood", -2.0, [(0.95, 1.05)]),
    ])
    expect ran.stdout.starts_with("""
      Observer  Track (km)  Saw
      Cedar          20.00  not used: a gap from 0.000 to 1.000
      Birch           3.00  -1.221 ± 0.005 to 1.521 ± 0.005, a chord of 27.415 ± 0.070 km
      Dogwood        -2.00  not used: a dip at 1.000, too brief or shallow to time
      Ash           -12.50  miss
      """)
  })
}

test "a record that isn't used is listed with the reason" {
  cases: List<(Doubt, Text)> = [
    (:unmeasured, "too little steady starlight outside the predicted event"),
    (:too_slow, "too slow to rule out a brief blink"),
    (:too_noisy, "too noisy to rule out a brief blink"),
    (:rise(1s), "the star brightens at 101.000, which could hide a blink"),
    (:twice, "the star vanishes more than once"),
    (:cut_short, "the star isn't seen both before and after the blink"),
    (:hazy, "the sky changes too much to time the blink"),
  ]
  predicted = Epoch.at("100") else panic("100 is a time")
  for (doubt, reason) in cases {
    expect describe_finding(:doubt(doubt), predicted) == "not used: {reason}"
  }
}

// --- Numbers ---

expect plus_or_minus(41.2345, 0.312) == "41.23 ± 0.31"
expect plus_or_minus(412.6, 31.2) == "413 ± 31"
expect plus_or_minus(0.41234, 0.0031) == "0.4123 ± 0.0031"
expect plus_or_minus(-0.004, 0.31) == "0.00 ± 0.31"
expect plus_or_minus(-0.006, 0.31) == "-0.01 ± 0.31"
expect plus_or_minus(-0.4, 31.0) == "0 ± 31"
expect plus_or_minus(-100.0, 31.0) == "-100 ± 31"

test "a slide that rounds to nothing is later" {
  (ahead, expected) = each(
    (10.0, "1.000 s earlier"),
    (-2.5, "0.250 s later"),
    (0.006, "0.001 s earlier"),
    (0.004, "0.000 s later"),
    (-0.004, "0.000 s later"),
    (-0.0, "0.000 s later"),
  )
  expect earlier_or_later(ahead, Velocity { east: -6.0, north: 8.0 }) == expected
}

// Three chords across an asteroid of 40 by 30 km, which is a few meters from the origin.
fn nearly_centered() -> List<Station> {
  [
    blinked("Ash", -12.0, (988, 547.902), (1012, 542.502)),
    blinked("Birch", -0.001, (980, 552.7), (1020, 547.3)),
    blinked("Cedar", 10.0, (985, 639.513), (1015, 634.113)),
  ]
}

test "a track or a center that rounds to zero has no sign" with scenarios {
  scenarios.run(main.main, autostart: false, () => {
    stdout = loose_100.run(nearly_centered()).stdout
    expect stdout.contains("Birch           0.00  98.001 ± 0.001")
    expect stdout.contains(" 0.00 ± 0.11 km east and 0.00 ± 0.12 km north, at 100.000")
  })
}

test "no number in a report has a minus sign if all of its digits are zero" with scenarios {
  scenarios.run(main.main, autostart: false, () => {
    var stations = nearly_centered()
    stations.truncate(each(1..=3))
    offset = each(0.001, 0.0, -0.004, -0.04)
    for edit station in stations {
      station.north_km += offset
      station.uncertainty_s = 0.01
    }

    // With a predicted time of 0, the star vanishes for Birch just before it.
    is_at_zero = each(false, true)
    if is_at_zero {
      for edit station in stations { station.set_clock_ahead(-98.001s) }
    }

    night = if is_at_zero { at_zero } else { loose_100 }
    ran = night.run(stations)
    expect ran.exit_code < 2
    for word in ran.stdout.replace(",", " ").words() {
      expect not (word.starts_with("-") and word.to_float() == 0.0)
    }
  })
}
