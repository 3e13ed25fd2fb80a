expect plus_or_minus(41.2345, 0.312) == "41.23 ± 0.31"
expect plus_or_minus(412.6, 31.2) == "413 ± 31"
expect plus_or_minus(0.41234, 0.0031) == "0.4123 ± 0.0031"

test "a record that isn't used is listed with the reason" {
  cases: List<(Doubt, Text)> = [
    (:unmeasured, "too little steady starlight outside the predicted event"),
    (:too_slow, "too slow to rule out a brief blink"),
    (:too_noisy, "too noisy to rule out a brief blink"),
    (:rise(1s), "the star brightens at 101.000, which could hide a blink"),
    (:twice, "the star vanishes more than once"),
    (:cut_short, "the star isn't seen both before and after the blink"),
    (:hazy, "the sky changes too much to time the blink"),
  ]
  predicted = Epoch.at("100") else panic("100 is a time")
  for (doubt, reason) in cases {
    expect describe_finding(:doubt(doubt), predicted) == "not used: {reason}"
  }
}

test "a slide that rounds to nothing is later" {
  (ahead, expected) = each(
    (10.0, "1.000 s earlier"),
    (-2.5, "0.250 s later"),
    (0.006, "0.001 s earlier"),
    (0.004, "0.000 s later"),
    (-0.004, "0.000 s later"),
    (-0.0, "0.000 s later"),
  )
  expect earlier_or_later(ahead, Velocity { east: -6.0, north: 8.0 }) == expected
}

expect plus_or_minus(-0.004, 0.31) == "0.00 ± 0.31"
expect plus_or_minus(-0.006, 0.31) == "-0.01 ± 0.31"
expect plus_or_minus(-0.4, 31.0) == "0 ± 31"
expect plus_or_minus(-100.0, 31.0) == "-100 ± 31"
