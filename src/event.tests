const valid = """
  \{
    "velocity_km_s": \{ "east": 3, "north": 4 },
    "prediction": \{ "time": "100", "uncertainty_s": 3, "duration_s": 4, "magnitude_drop": 2.5 },
    "observers": [
      \{ "name": "Ash", "east_km": 30, "north_km": 40, "record": "ash.csv" },
      \{ "name": "Birch", "east_km": -8, "north_km": 6, "record": "birch.csv" }
    ]
  }
  """

fn with_field(name: Str, value: Str) -> Text {
  valid.replace(`"ash.csv"`, "\"ash.csv\", \"{name}\": {value}")
}

fn mistake_in(source: Str) -> Text {
  _ = parse(source) catch e { return e.message }
  panic("the event was accepted")
}

test "an observer farther along the path expects the shadow later" {
  event = parse(valid)
  forecast = event.forecast(event.observers[0])
  expect forecast.start == 5s and forecast.end == 15s and forecast.duration == 4s
  expect forecast.depth.is_near(0.9, 1e-12)
  expect event.track(event.observers[0]) == 0.0
}

test "a track to the left of the shadow's motion is positive" {
  event = parse(valid)
  expect event.track(event.observers[1]) == 10.0
  expect event.forecast(event.observers[1]).start == -5s
}

test "the slowest shadow and the farthest observer still have a forecast" {
  slow = valid.replace(`"east": 3, "north": 4`, `"east": 1e-5, "north": 1e-7`)
  event = parse(slow.replace(`30`, `1e6`).replace(`40`, `1e6`))
  forecast = event.forecast(event.observers[0])
  expect forecast.start < forecast.end
}

test "the shadow's axes turn back into east and north" {
  velocity = Velocity { east: each(3.0, -3.0), north: each(4.0, -4.0) }
  (east, north) = velocity.to_plane(velocity.along(7.0, -2.0), velocity.across(7.0, -2.0))
  expect east.is_near(7.0, 1e-9) and north.is_near(-2.0, 1e-9)
}

test "an observer may give their exposure" {
  (value, expected) = each(("0.04", 40ms), ("0.3", 300ms), ("1e-300", 1us), ("1000000", 1000000s))
  event = parse(with_field("exposure_s", value))
  expect event.observers[0].exposure() == expected
  expect event.observers[1].exposure() is none
}

test "an observer's correction is added to their own times alone" {
  (value, expected) = each(("0", 0s), ("-0.25", -250ms), ("86400", 24h), ("-86400", -24h))
  event = parse(with_field("clock_correction_s", value))
  expect event.epoch_of(event.observers[0]).read("100") == expected
  expect event.epoch_of(event.observers[1]).read("100") == 0s
}

test "an uncertain clock widens its observer's event alone" {
  (value, margin) = each(("0", 0s), ("0.5", 1.5s), ("3600", 3h))
  event = parse(with_field("clock_uncertainty_s", value))
  (ash, birch) = (event.observers[0], event.observers[1])
  expect event.widened_forecast(ash)
    == Forecast { ..event.forecast(ash), start: 5s - margin, end: 15s + margin }
  expect event.widened_forecast(birch) == event.forecast(birch)
}

test "an observer may be set aside, and false is the same as leaving it out" {
  event = parse(with_field("set_aside", "true"))
  expect event.observers.map(observer => observer.set_aside) == [true, false]
  expect parse(with_field("set_aside", "false")) == parse(valid)
}

test "a mistake in the event is named" {
  (right, wrong, expected) = each(
    (`"east": 3, "north": 4`, `"east": 0, "north": 0`, "the shadow has to move"),
    (`"duration_s": 4`, `"duration_s": 0`, "duration_s must be above 0"),
    (`"uncertainty_s": 3`, `"uncertainty_s": -3`, "uncertainty_s"),
    (`2.5`, `0`, "magnitude_drop"),
    (`"100"`, `"noon"`, "the prediction's time"),
    (`"east_km": 30`, `"east_km": 1e99`, "east_km"),
    (`"east_km": 30`, `"east_km": "NaN"`, "east_km"),
    (`"east_km": 30`, `"east_km": 30, "height": 1`, "isn't allowed here"),
    (`"Birch"`, `"Ash"`, "two observers are named Ash"),
    (`birch.csv`, `ash.csv`, "Ash and Birch both give the record ash.csv"),
    (`"Birch"`, `" "`, "can't be blank"),
  )
  expect mistake_in(valid.replace(right, wrong)).contains(expected)
}

test "any other value of an observer's option is a mistake, which is named" {
  mistakes: List<(Text, List<Text>)> = [
    ("exposure_s", ["0", "-0.0", "-0.1", "1000000.1", "true", `"0.1"`]),
    ("clock_correction_s", ["86400.001", "-86400.001", "true"]),
    ("clock_uncertainty_s", ["-0.1", "3600.001", "true"]),
    ("set_aside", ["0", "1", "[true]", `"yes"`, `"true"`]),
  ]
  never_right: List<Text> = ["1e999", "null", "[1]", `{}`, `"1"`, `"NaN"`]
  (name, values) = each(mistakes)
  expect mistake_in(with_field(name, each(values + never_right))).contains(name)
}

test "an observer who's set aside still needs their own name and record" {
  (right, wrong, message) = each(
    (`"Birch"`, `"Ash"`, "two observers are named Ash"),
    (`birch.csv`, `ash.csv`, "Ash and Birch both give the record ash.csv"),
  )
  expect mistake_in(with_field("set_aside", "true").replace(right, wrong)) == message
}
