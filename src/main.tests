// These tests run the real main on a simulated machine.
import math { tau }
import server/scenarios { CommandResult, read_file, run_command, write_file }
import ./helpers { Asteroid, Camera, losing, repeating, without }
import ./record { Frame }

test "an event that can't be read exits with 2" with scenarios {
  scenarios.run(main, autostart: false, files: [("bad/event.json", "[]")], () => {
    expect run_command("none")
      == CommandResult { exit_code: 2, stderr: "shadow: none/event.json: no such file or folder\n" }
    expect run_command("bad").exit_code == 2
    expect run_command("bad").stderr.starts_with("shadow: bad/event.json: ")
    expect run_command("--help").stdout.contains("usage")
  })
}

fn event_with_record(name: Str) -> Text {
  """
    \{
      "velocity_km_s": \{ "east": 5, "north": 0 },
      "prediction": \{ "time": "0", "uncertainty_s": 1, "duration_s": 4, "magnitude_drop": 3 },
      "observers": [\{ "name": "Ash", "east_km": 0, "north_km": 0, "record": "{name}" }]
    }
    """
}

test "a record that can't be read exits with 2" with scenarios {
  (name, message) = each(
    ("none.csv", "shadow: night/none.csv: no such file or folder\n"),
    ("bad.csv", "shadow: night/bad.csv: line 3: the time must be later than the one before it\n"),
    ("../secret.csv", "shadow: Ash's record must be a file inside night\n"),
  )
  description = event_with_record(name)
  files: [(Str, [u8])] = [
    ("night/event.json", description),
    ("night/bad.csv", "time,brightness\n1,5\n0,5\n"),
    ("secret.csv", "time,brightness\n"),
  ]
  scenarios.run(main, autostart: false, files: files, () => {
    expect run_command("night") == CommandResult { exit_code: 2, stderr: message }
  })
}

// An observer. Unless a test says otherwise, the shadow moves east, so `north_km` is their track.
data Station {
  name: Text,
  east_km: F64 = 0.0,
  north_km: F64,
  record: Record,
  exposure_s: F64? = none,
  correction_s: F64? = none,
  uncertainty_s: F64? = none,
  is_set_aside: Bool = false,
}

// An event, and the camera that its observers use.
data Night { prediction: Text, velocity: Text = `{ "east": 10, "north": 0 }`, camera: Camera }

const at_zero = Night {
  prediction: `{ "time": "0", "uncertainty_s": 1, "duration_s": 4, "magnitude_drop": 2.5 }`,
  camera: Camera {},
}

const at_100 = Night {
  prediction: `{ "time": "100", "uncertainty_s": 0.5, "duration_s": 5, "magnitude_drop": 2.5 }`,
  camera: Camera { start: 94.0, end: 106.0, noise: 0.0 },
}

// The predicted event is from 96.5 to 103.5 s.
const loose_100 = Night {
  ..at_100,
  prediction: `{ "time": "100", "uncertainty_s": 1.5, "duration_s": 4, "magnitude_drop": 2.5 }`,
}

fn optional_field(name: Str, value: F64?) -> Text {
  value.map(number => ", \"{name}\": {number}") else ""
}

fn Night.run(self, stations: [Station]) -> CommandResult {
  var observers = List<Text>()
  for i, station in stations {
    options = optional_field("exposure_s", station.exposure_s)
      + optional_field("clock_correction_s", station.correction_s)
      + optional_field("clock_uncertainty_s", station.uncertainty_s)
      + (if station.is_set_aside { `, "set_aside": true` } else { "" })
    observers.push(
      `{"name": "`
        + station.name
        + "\", \"east_km\": {station.east_km}, "
        + "\"north_km\": {station.north_km}, \"record\": \"{i}.csv\"{options}}"
    )
    rows = station.record.frames.map(frame => "{frame.time.float_seconds()},{frame.brightness}\n")
    write_file("night/{i}.csv", "time,brightness\n{rows.join("")}")
  }

  write_file(
    "night/event.json",
    """
      \{
        "velocity_km_s": {@velocity},
        "prediction": {@prediction},
        "observers": [{observers.join(", ")}]
      }
      """,
  )
  run_command("night")
}

// A camera that has no noise of its own gets a ripple.
fn Night.saw(self, name: Str, north_km: F64, blinks: [(F64, F64)]) -> Station {
  record = @camera.film(blinks, name.size)
  Station { name, north_km, record: if @camera.noise == 0.0 { rippled(record) } else { record } }
}

test "each observer's result is listed, from the left of the path to its right" with scenarios {
  scenarios.run(main, autostart: false, () => {
    ran = at_zero.run([
      at_zero.saw("Ash", -12.5, []),
      at_zero.saw("Birch", 3.0, [(-1.23, 1.52)]),
      Station { name: "Cedar", north_km: 20.0, record: without(Camera {}.film([]), 0.0, 1.0) },
      at_zero.saw("Dogwood", -2.0, [(0.95, 1.05)]),
    ])
    expect ran.stdout.starts_with("""
      Observer  Track (km)  Saw
      Cedar          20.00  not used: a gap from 0.000 to 1.000
      Birch           3.00  -1.221 ± 0.005 to 1.521 ± 0.005, a chord of 27.415 ± 0.070 km
      Dogwood        -2.00  not used: a dip at 1.000, too brief or shallow to time
      Ash           -12.50  miss
      """)
  })
}

// The asteroid is 50 by 30 km. At time 0 it's 3 km east and 2 km south of the origin, and its long
// axis is 61.4 degrees east of north.
fn watched(name: Str, north_km: F64) -> Station {
  line = Asteroid {}.chord(north_km) else return at_zero.saw(name, north_km, [])
  at_zero.saw(name, north_km, [(-line.front.x / 10.0, -line.back.x / 10.0)])
}

// What a run prints: the table of observers, the summary, and any drawing with its caption.
data Report { exit_code: Int, observers: Text, summary: Text, picture: Text? }

fn Night.report(self, stations: [Station]) -> Report {
  ran = @run(stations)
  (observers, some(rest)) = ran.stdout.cut_text("\n\n") else panic("there's no summary")
  (summary, picture) = rest.cut_text("\n\n")
  Report { exit_code: ran.exit_code, observers, summary: summary.trim_end(), picture }
}

fn Report.outcome(self) -> (Int, Text) { (@exit_code, @summary) }

test "three chords give an ellipse" with scenarios {
  scenarios.run(main, autostart: false, () => {
    stations = [watched("Ash", -14.0), watched("Birch", 0.0), watched("Dogwood", 11.0)]
    expected = """
      From 3 chords and 1 miss: an ellipse.
      Long axis       50.1 ± 1.4 km
      Short axis      29.97 ± 0.73 km
      Mean diameter   38.7 ± 1.1 km
      Position angle  61.4 ± 2.4 degrees east of north
      Center          2.98 ± 0.25 km east and -1.99 ± 0.35 km north, at 0.000
      Roughness       none beyond the timing's uncertainty
      """
    expect at_zero.report(stations + [watched("Fir", 25.0)]).outcome() == (0, expected)
  })
}

test "two chords give a circle, which a miss can hold back" with scenarios {
  scenarios.run(main, autostart: false, () => {
    stations = [at_zero.saw("Ash", -8.0, [(-1.8, 1.8)]), at_zero.saw("Birch", 8.0, [(-1.8, 1.8)])]
    expected = """
      From 2 chords and 1 miss: a circle.
      There's no ellipse, because too few chords lie on separate tracks.
      Diameter   39.2 ± 1.1 km, if the asteroid is round
      Center     -0.08 ± 0.69 km east and -0.6 ± 1.6 km north, at 0.000
      Roughness  0.61 km
      The outline rests against Cedar's miss, which the chords alone would cross.
      """
    expect at_zero.report(stations + [at_zero.saw("Cedar", 19.0, [])]).outcome() == (0, expected)
  })
}

test "one chord gives a minimum size, and exits with 1" with scenarios {
  scenarios.run(main, autostart: false, () => {
    expected = """
      From 1 chord and 0 misses: only a minimum size.
      There's no acceptable outline, because too few chords lie on separate tracks.
      Minimum size  41.868 ± 0.074 km
      """
    expect at_zero.report([watched("Ash", 0.0)]).outcome() == (1, expected)
  })
}

test "a miss between the chords refuses the outline, unless its record has a gap" with scenarios {
  scenarios.run(main, autostart: false, () => {
    stations = [watched("Ash", -14.0), watched("Birch", 0.0), watched("Dogwood", 11.0)]
    miss = at_zero.saw("Cedar", 5.0, [])
    expected = """
      From 3 chords and 1 miss: only a minimum size.
      There's no acceptable outline, because Cedar's miss lies among the chords.
      Minimum size  41.902 ± 0.072 km
      """
    expect at_zero.report(stations + [miss]).outcome() == (1, expected)

    broken = Station { ..miss, record: without(miss.record, 2.85, 2.95) }
    Report { exit_code, summary, .. } = at_zero.report(stations + [broken])
    expect exit_code == 0 and summary.starts_with("From 3 chords and 0 misses: an ellipse.")
  })
}

test "a night of misses gives no size" with scenarios {
  scenarios.run(main, autostart: false, () => {
    stations = [watched("Ash", 30.0), watched("Birch", -30.0)]
    expect at_zero.report(stations).outcome() == (1, "From 0 chords and 2 misses: no size.")
  })
}

// Returns the numbers on the summary's line that begins with a label.
fn numbers_after(label: Str, summary: Str) -> List<F64>? {
  line = try summary.lines().first_where(each_one => each_one.starts_with(label))
  line.words().filter_map(word => word.to_float())
}

// Rebuilds the outline as a reader of the summary would.
fn read_outline(summary: Str) -> Asteroid? {
  center = try numbers_after("Center", summary)
  (x, y) = (center[0], center[2])
  if numbers_after("Diameter", summary) is some(diameter) {
    return Asteroid { x, y, long: diameter[0], short: diameter[0] }
  }

  long = (try numbers_after("Long axis", summary))[0]
  short = (try numbers_after("Short axis", summary))[0]
  bearing = (try numbers_after("Position angle", summary))[0]
  Asteroid { x, y, long, short, angle: (90.0 - bearing).to_radians() }
}

test "the printed outline doesn't cross the miss that it rests against" with scenarios {
  scenarios.run(main, autostart: false, () => {
    two: List<Station> = [
      at_zero.saw("Ash", -8.0, [(-1.8, 1.8)]),
      at_zero.saw("Birch", 8.0, [(-1.8, 1.8)]),
    ]
    three: List<Station> = [watched("Ash", -14.0), watched("Birch", 0.0), watched("Dogwood", 11.0)]
    (stations, miss) = each((two, 19.0), (three, 15.0), (two, -19.0), (three, -19.0))
    Report { summary, .. } = at_zero.report(stations + [at_zero.saw("Cedar", miss, [])])
    expect summary.contains("rests against Cedar's miss")
    outline = read_outline(summary) else panic("there's no outline")
    expect outline.chord(miss * (1.0 + 1e-10)) is none and outline.chord(miss * 0.99) is not none
  })
}

test "a record in GPS time doesn't rule out the outline that it lies across" with scenarios {
  scenarios.run(main, autostart: false, () => {
    record = Camera { start: -30.0, end: 30.0, frame_time: 0.04 }.film([(16.5, 19.5)])
    late = Station { name: "Cedar", north_km: 5.0, record }
    ran = at_zero.run([
      watched("Ash", -14.0),
      watched("Birch", 0.0),
      late,
      watched("Dogwood", 11.0),
    ])
    expect ran.stdout.contains("5.00  not used: a blink at 16.520, outside the predicted event\n")
    expect ran.exit_code == 0 and ran.stdout.contains("From 3 chords and 0 misses: an ellipse.")
  })
}

// Brightens the star to 1000, and gives it a little noise that repeats every eleven frames.
fn rippled(take record: Record) -> Record {
  ripple = [0.0, 7.0, -5.0, 3.0, -8.0, 6.0, -2.0, 9.0, -6.0, 1.0, -4.0]
  for i, edit frame in record.frames {
    frame.brightness = (10.0 * frame.brightness + ripple[i % ripple.size]).round()
  }

  record
}

test "three chords 2 km apart, on a round asteroid of 42 km, give a circle" with scenarios {
  scenarios.run(main, autostart: false, () => {
    stations = [
      at_100.saw("Ash", 5.0, [(98.07, 102.13)]),
      at_100.saw("Birch", 3.0, [(97.93, 102.27)]),
      at_100.saw("Cedar", 1.0, [(98.07, 102.13)]),
    ]
    expected = """
      From 3 chords and 0 misses: a circle.
      There's no ellipse, because the chords' tracks are too close together.
      Diameter   41.7 ± 5.9 km, if the asteroid is round
      Center     -1.00 ± 0.50 km east and 3.0 ± 6.7 km north, at 100.000
      Roughness  0.86 km
      """
    expect at_100.report(stations).outcome() == (0, expected)
  })
}

test "close chords give a thin ellipse only if misses hem them in" with scenarios {
  scenarios.run(main, autostart: false, () => {
    stations: List<Station> = [
      at_100.saw("Ash", 9.0, []),
      at_100.saw("Birch", 5.0, [(98.2504, 101.7496)]),
      at_100.saw("Cedar", 0.0, [(97.5, 102.5)]),
      at_100.saw("Dogwood", -5.0, [(98.2504, 101.7496)]),
    ]
    hemmed = """
      From 3 chords and 2 misses: an ellipse.
      Long axis       50.01 ± 0.31 km
      Short axis      14.00 ± 0.39 km
      Mean diameter   26.46 ± 0.49 km
      Position angle  90.00 ± 0.30 degrees east of north
      Center          0.00 ± 0.20 km east and 0.000 ± 0.079 km north, at 100.000
      Roughness       none beyond the timing's uncertainty
      """
    expect at_100.report(stations + [at_100.saw("Elm", -9.0, [])]).outcome() == (0, hemmed)

    bunched = """
      From 3 chords and 2 misses: only a minimum size.
      There's no acceptable outline, because the chords' tracks are too close together.
      Minimum size  50.0121 ± 0.0093 km
      """
    expect at_100.report(stations + [at_100.saw("Elm", -12.0, [])]).outcome() == (1, bunched)
  })
}

test "an exposure of 0 exits with 2" with scenarios {
  scenarios.run(main, autostart: false, () => {
    ran = at_100.run([Station { ..at_100.saw("Ash", 0.0, []), exposure_s: 0.0 }])
    expect ran.exit_code == 2 and ran.stdout == "" and ran.stderr.contains("exposure_s")
  })
}

test "a record that loses two frames in five has a gap, if its exposure is given" with scenarios {
  scenarios.run(main, autostart: false, () => {
    whole = rippled(at_100.camera.film([]))
    lossy = losing(whole, i => i % 5 is 1 | 3)
    stations = [
      Station { name: "Ash", north_km: 20.0, record: lossy, exposure_s: 0.1 },
      Station { name: "Birch", north_km: 10.0, record: lossy },
      Station { name: "Cedar", north_km: 0.0, record: whole, exposure_s: 0.1 },
    ]
    expected = """
      Observer  Track (km)  Saw
      Ash            20.00  not used: a gap from 97.000 to 97.200
      Birch          10.00  miss
      Cedar           0.00  miss

      From 0 chords and 2 misses: no size.
      """
    expect at_100.run(stations) == CommandResult { exit_code: 1, stdout: "{expected}\n" }
  })
}

test "an exposure that's longer than the usual interval doesn't hide a gap" with scenarios {
  scenarios.run(main, autostart: false, () => {
    whole = rippled(at_100.camera.film([]))
    stations = [
      Station {
        name: "Ash",
        north_km: 10.0,
        record: without(whole, 99.95, 100.05),
        exposure_s: 0.14,
      },
      Station { name: "Birch", north_km: 0.0, record: whole, exposure_s: 0.14 },
    ]
    expected = """
      Observer  Track (km)  Saw
      Ash            10.00  not used: a gap from 99.900 to 100.100
      Birch           0.00  miss

      From 0 chords and 1 miss: no size.
      """
    expect at_100.run(stations) == CommandResult { exit_code: 1, stdout: "{expected}\n" }
  })
}

test "a blink just after a lost frame isn't timed as if the camera had been exposing"
    with scenarios {
  scenarios.run(main, autostart: false, () => {
    // The frame at 98.1 is lost, so the star may have vanished at any time from 98.05 to 98.15.
    record = losing(rippled(at_100.camera.film([(98.13, 102.0)])), i => i % 5 is 1 | 3)
    ran = at_100.run([Station { name: "Ash", north_km: 0.0, record, exposure_s: 0.1 }])
    row = numbers_after("Ash", ran.stdout) else panic("Ash isn't listed")
    expect row[1].is_near(98.13, row[2])
  })
}

test "a record that repeats each exposure on several rows isn't used" with scenarios {
  scenarios.run(main, autostart: false, () => {
    slow = Camera { start: 88.0, end: 112.0, frame_time: 0.8, noise: 0.0 }
    steady = repeating(rippled(slow.film([])), 800ms, 100ms)
    blink = rippled(Camera { ..slow, frame_time: 0.4 }.film([(98.9, 101.3)]))
    stations = [
      Station { name: "Ash", north_km: 10.0, record: steady, exposure_s: 0.8 },
      Station {
        name: "Birch",
        north_km: 0.0,
        record: repeating(blink, 400ms, 100ms),
        exposure_s: 0.4,
      },
    ]
    expected = """
      Observer  Track (km)  Saw
      Ash            10.00  not used: more rows than exposures
      Birch           0.00  not used: more rows than exposures

      From 0 chords and 0 misses: no size.
      """
    expect at_100.run(stations) == CommandResult { exit_code: 1, stdout: "{expected}\n" }
  })
}

test "two observers can't give the same record, though two records may be equal" with scenarios {
  scenarios.run(main, autostart: false, () => {
    ash = at_100.saw("Ash", 5.0, [(98.0, 102.0)])
    expect at_100.run([ash, Station { ..ash, name: "Birch", north_km: -5.0 }]).exit_code == 0

    description = read_file("night/event.json") else panic("it was just written")
    (copied, message) = each(
      ("0.csv", "shadow: night/event.json: Ash and Birch both give the record 0.csv\n"),
      ("./0.csv", "shadow: Birch's record must be a file inside night\n"),
    )
    write_file("night/event.json", description.replace("1.csv", copied))
    expect run_command("night") == CommandResult { exit_code: 2, stderr: message }
  })
}

// An asteroid of 50 by 30 km, whose long axis is 60 degrees east of north.
fn five_chords_and_a_miss() -> List<Station> {
  [
    at_100.saw("Ash", 16.0, [(97.644, 100.265)]),
    at_100.saw("Birch", 10.0, [(97.41, 101.138)]),
    at_100.saw("Cedar", 3.0, [(97.57, 101.724)]),
    at_100.saw("Dogwood", -3.5, [(98.012, 101.974)]),
    at_100.saw("Elm", -12.0, [(99.136, 101.757)]),
    at_100.saw("Fir", -19.0, []),
  ]
}

fn Station.set_clock_ahead(edit self, error: Duration) {
  for edit frame in @record.frames { frame.time += error }
}

test "a corrected clock gives the report of a right one" with scenarios {
  scenarios.run(main, autostart: false, () => {
    var stations = five_chords_and_a_miss()
    right = at_100.run(stations)
    expect right.stdout.contains("From 5 chords and 1 miss: an ellipse.")

    (at, error) = each((2, 1s), (5, -24h), (0, 0s))
    stations[at].set_clock_ahead(error)
    stations[at].correction_s = -error.float_seconds()
    expect at_100.run(stations) == right
  })
}

test "the widened event decides what's a gap, and what's a chord" with scenarios {
  scenarios.run(main, autostart: false, () => {
    camera = Camera { ..at_100.camera, start: 92.0, end: 108.0 }
    ash = Station {
      name: "Ash",
      north_km: 30.0,
      record: rippled(camera.film([])),
      uncertainty_s: 0.5,
    }

    stations = [
      ash,
      Station { ..ash, name: "Birch", north_km: 20.0, record: without(ash.record, 104.25, 104.35) },
      Station { ..ash, name: "Cedar", north_km: 10.0, record: without(ash.record, 104.65, 104.75) },
      Station { ..ash, name: "Dogwood", north_km: 0.0, record: without(ash.record, 104.05, 109.0) },
      Station {
        name: "Elm",
        north_km: -4.0,
        record: rippled(camera.film([(103.63, 105.58)])),
        uncertainty_s: 1.0,
      },
    ]
    expected = """
      Observer  Track (km)  Saw
      Ash            30.00  miss
      Birch          20.00  not used: a gap from 104.200 to 104.400
      Cedar          10.00  miss
      Dogwood         0.00  not used: a gap from 104.000 to 104.500
      Elm            -4.00  103.630 ± 0.001 to 105.581 ± 0.001, a chord of 19.5111 ± 0.0095 km
      """
    expect at_100.run(stations).stdout.cut_text("\n\n").0 == expected
  })
}

test "a clock's uncertainty below 0 exits with 2" with scenarios {
  scenarios.run(main, autostart: false, () => {
    ran = at_100.run([Station { ..at_100.saw("Ash", 0.0, []), uncertainty_s: -0.1 }])
    expect ran.exit_code == 2 and ran.stdout == "" and ran.stderr.contains("clock_uncertainty_s")
  })
}

// Cedar's clock is a second fast.
fn cedar_is_late(uncertainty_s: F64? = none) -> List<Station> {
  var stations = five_chords_and_a_miss()
  stations[2].set_clock_ahead(1s)
  stations[2].uncertainty_s = uncertainty_s
  stations
}

test "an uncertain clock's chord slides in the fit and the drawing, but not in the table"
    with scenarios {
  scenarios.run(main, autostart: false, () => {
    Report { observers, summary, picture, .. } =
      at_100.report(cedar_is_late(each(2.0, 60.0, 3600.0)))
    expect observers == at_100.report(cedar_is_late()).observers
    expect picture is not none and picture == at_100.report(five_chords_and_a_miss()).picture
    expect summary.ends_with("\nCedar's chord fits best 1.000 s earlier.")
    for (label, truth) in [("Long axis", 50.0), ("Short axis", 30.0)] {
      axis = numbers_after(label, summary) else panic("there's no ellipse")
      expect axis[0].is_near(truth, 0.2) and axis[1] < 0.2
    }
  })
}

test "with no outline, nothing slides" with scenarios {
  scenarios.run(main, autostart: false, () => {
    among = at_100.saw("Gum", 5.0, [])
    Report { summary, picture, .. } = at_100.report(cedar_is_late(2.0) + [among])
    certain = at_100.report(cedar_is_late() + [among])
    expect summary.lines() == certain.summary.lines()[..3]
    expect picture is not none and picture == certain.picture
    expect at_100.report(cedar_is_late(each(0.0, 0.001))) == at_100.report(cedar_is_late())
  })
}

test "each chord that may slide gets a line, in the table's order" with scenarios {
  scenarios.run(main, autostart: false, () => {
    var stations = cedar_is_late(2.0)
    stations[0].uncertainty_s = 1e-300
    stations[1].uncertainty_s = 0.0
    stations[4].set_clock_ahead(-250ms)
    stations[4].uncertainty_s = 0.3
    stations[5].uncertainty_s = 0.1

    // The ripple moves an edge by up to a millisecond.
    expect at_100.report(stations.reversed()).summary.lines()[7..].join("\n") == """
      Ash's chord fits best 0.000 s later.
      Cedar's chord fits best 1.000 s earlier.
      Elm's chord fits best 0.249 s later.
      """
  })
}

test "the clock to check is named, though there's no outline" with scenarios {
  scenarios.run(main, autostart: false, () => {
    Report { exit_code, summary, .. } = at_100.report(cedar_is_late())
    expect exit_code == 1 and summary.starts_with("From 5 chords and 1 miss: only a minimum size.")
    expect summary.lines()[3..]
      == ["Check Cedar's clock: its chord is 1.000 s later than the others suggest."]
  })
}

test "one bad clock among four is named only if no other chord is out of line" with scenarios {
  scenarios.run(main, autostart: false, () => {
    var stations = five_chords_and_a_miss()
    for at in [1, 3] { stations[at].set_clock_ahead(-400ms) }
    [ash, birch, cedar, dogwood, elm, _] = stations else panic("there are six")

    Report { exit_code, summary, .. } =
      at_100.report([ash, cedar, dogwood, Station { ..elm, uncertainty_s: 0.001 }])
    expect exit_code == 0
    expect summary.lines()[7..] == [
      "Elm's chord fits best 0.000 s later.",
      "Check Dogwood's clock: its chord is 0.400 s earlier than the others suggest.",
    ]

    farther = at_100.saw("Dogwood", -8.0, [(98.502, 101.964)])
    unnamed = at_100.run([ash, birch, farther, elm])
    expect unnamed.exit_code == 0 and not unnamed.stdout.contains("Check")
  })
}

test "three observers within 100 m don't get a good chord 20 km away named" with scenarios {
  scenarios.run(main, autostart: false, () => {
    stations = [
      at_100.saw("Ash", 10.05, [(97.879, 101.541)]),
      at_100.saw("Birch", 10.0, [(97.867, 101.533)]),
      at_100.saw("Cedar", 9.95, [(97.855, 101.526)]),
      at_100.saw("Dogwood", -10.0, [(98.1, 101.3)]),
    ]
    Report { exit_code, summary, .. } = at_100.report(stations)
    expect exit_code == 0 and summary.starts_with("From 4 chords and 0 misses: a circle.")
    expect not summary.contains("Check")
  })
}

fn Station.set_aside(self) -> Station { Station { ..self, is_set_aside: true } }

// Checks that setting one observer aside only marks their row in the table, and that the rest is as
// if they'd been deleted. Returns the exit code, and what follows the table.
fn check_as_if_deleted(stations: [Station], at: Int) -> (Int, Text) {
  (before, after) = (stations[..at], stations[at + 1..])
  ran = at_100.run(before + [stations[at].set_aside()] + after)
  (observers, some(rest)) = ran.stdout.cut_text("\n\n") else panic("there's no summary")

  marked = at_100.report(stations).observers.lines().map(row => {
    if row.starts_with(stations[at].name) { "{row} (set aside)" } else { "{row}" }
  })

  expect observers == marked.join("\n")

  deleted = at_100.run(before + after)
  expect ran.exit_code == deleted.exit_code and deleted.stdout.cut_text("\n\n").1 == rest
  (ran.exit_code, rest)
}

test "setting a bad clock's chord aside gives the others' ellipse, with no advice" with scenarios {
  scenarios.run(main, autostart: false, () => {
    (exit_code, rest) = check_as_if_deleted(cedar_is_late(), 2)
    expect exit_code == 0 and rest.starts_with("From 4 chords and 1 miss: an ellipse.")
    expect not rest.contains("Cedar")
  })
}

test "a chord that's set aside is timed by its corrected clock, and doesn't slide" with scenarios {
  scenarios.run(main, autostart: false, () => {
    birch = at_100.saw("Birch", 2.0, [(98.7, 102.7)])
    stations = [
      at_100.saw("Ash", 14.0, [(98.1, 101.3)]),
      Station { ..birch, correction_s: -1.0, uncertainty_s: 0.2 },
      at_100.saw("Cedar", -14.0, [(98.5, 100.9)]),
    ]
    (exit_code, rest) = check_as_if_deleted(stations, 1)
    expect exit_code == 0 and rest.starts_with("From 2 chords and 0 misses: a circle.")
    expect not rest.contains("Birch")
  })
}

test "a chord that's set aside isn't the minimum size, and an unused record is marked too"
    with scenarios {
  scenarios.run(main, autostart: false, () => {
    [ash, birch, ..] = five_chords_and_a_miss() else panic("there are six")
    record = without(rippled(at_100.camera.film([])), 99.95, 100.15)
    cedar = Station { name: "Cedar", north_km: -25.0, record, is_set_aside: true }
    (exit_code, rest) = check_as_if_deleted([ash, birch, cedar], 1)
    expect exit_code == 1 and rest.starts_with("From 1 chord and 0 misses: only a minimum size.")
    expect rest.contains("\nMinimum size  26.2")
    expect at_100.report([ash, cedar]).observers
      .ends_with("not used: a gap from 99.900 to 100.200 (set aside)")
  })
}

test "with everyone set aside, there's no size" with scenarios {
  scenarios.run(main, autostart: false, () => {
    ash = at_100.saw("Ash", 10.0, [(97.41, 101.138)])
    stdout =
      "{at_100.report([ash]).observers} (set aside)\n\nFrom 0 chords and 0 misses: no size.\n"
    expect at_100.run([ash.set_aside()]) == CommandResult { exit_code: 1, stdout }
  })
}

test "setting one of two bad clocks aside lets the other be named" with scenarios {
  scenarios.run(main, autostart: false, () => {
    var stations = cedar_is_late()[..5] + [at_100.saw("Gum", -8.0, [(98.502, 101.964)])]
    stations[1].set_clock_ahead(-1s)
    expect not at_100.run(stations).stdout.contains("Check")

    (exit_code, rest) = check_as_if_deleted(stations, 1)
    expect exit_code == 1 and rest.starts_with("From 5 chords and 0 misses: only a minimum size.")
    expect rest.contains("Check Cedar's clock: its chord is 1.000 s later than the others suggest.")
  })
}

test "a bad record that's set aside still exits with 2" with scenarios {
  scenarios.run(main, autostart: false, () => {
    var birch = at_100.saw("Birch", 10.0, []).set_aside()
    birch.record.frames.reverse()
    stderr = "shadow: night/1.csv: line 3: the time must be later than the one before it\n"
    expect at_100.run([at_100.saw("Ash", 16.0, [(97.644, 100.265)]), birch])
      == CommandResult { exit_code: 2, stderr }
  })
}

test "a miss that's set aside, and clear of the outline, isn't counted or drawn" with scenarios {
  scenarios.run(main, autostart: false, () => {
    (exit_code, rest) = check_as_if_deleted(five_chords_and_a_miss(), 5)
    expect exit_code == 0 and rest.starts_with("From 5 chords and 0 misses: an ellipse.")
  })
}

test "a miss that's set aside is named, counted and drawn if it rules out the outline"
    with scenarios {
  scenarios.run(main, autostart: false, () => {
    (track, reason) =
      each((5.0, "Cedar's miss lies among the chords"), (15.0, "the best fit crosses Cedar's miss"))
    stations = [watched("Ash", -14.0), watched("Birch", 0.0), watched("Dogwood", 11.0)]
    ran = at_zero.run(
      stations + [watched("Fir", -25.0).set_aside(), at_zero.saw("Cedar", track, []).set_aside()]
    )
    expected = """
      From 3 chords and 1 miss: only a minimum size.
      There's no acceptable outline, because {reason}.
      Minimum size  41.902 ± 0.072 km
      """
    expect ran.exit_code == 1 and ran.stdout.split_text("\n\n").get(1) == expected
    expect ran.stdout.count("  miss (set aside)\n") == 2
    expect ran.stdout.contains("Cedar (miss)") and not ran.stdout.contains("Fir (miss)")
  })
}

// Makes a frame for each tenth of a second. The limits, and the argument of `light`, are in tenths.
fn in_tenths(first: Int, last: Int, light: fn(Int) -> F64) -> Record {
  frames = List.filled_by(last - first + 1, i => {
    Frame { time: 100ms * (first + i), brightness: light(first + i) }
  })

  Record { frames }
}

// Returns what the table says of a lone observer.
fn Station.verdict(self) -> Text {
  row = loose_100.run([self]).stdout.lines()[1].split_text("  ").last()
  row else panic("the row has columns")
}

fn alone(record: Record) -> Station { Station { name: "Ash", north_km: 0.0, record } }

fn three_blinks() -> Record {
  in_tenths(950, 1050, at => if 980 <= at < 1022 and at % 20 < 2 { 100.0 } else { 1000.0 })
}

test "three clear blinks in a short record aren't a miss" with scenarios {
  scenarios.run(main, autostart: false, () => {
    station = Station { ..alone(three_blinks()), exposure_s: each(none, 0.1) }
    expect station.verdict() == "not used: the star vanishes more than once"
  })
}

test "three clear blinks don't squeeze the outline" with scenarios {
  scenarios.run(main, autostart: false, () => {
    stations = [
      Station { ..alone(three_blinks()), north_km: 13.0 },
      at_100.saw("Birch", 7.0, [(98.098, 101.703)]),
      at_100.saw("Cedar", -2.0, [(97.928, 101.872)]),
      at_100.saw("Dogwood", -11.0, [(98.616, 101.184)]),
    ]
    Report { exit_code, summary, .. } = loose_100.report(stations)
    expect exit_code == 0 and summary.starts_with("From 3 chords and 0 misses: an ellipse.")
    expect numbers_after("Short axis", summary) is some(axis) and axis[0].is_near(30.0, 0.1)
  })
}

test "a second blink isn't passed over if the star goes darker than predicted" with scenarios {
  scenarios.run(main, autostart: false, () => {
    record =
      in_tenths(920, 1080, at => if 980 <= at < 1000 or 1012 <= at < 1022 { 0.0 } else { 1000.0 })
    expect alone(record).verdict() == "not used: the star vanishes more than once"
  })
}

test "a plain dip that fills most of a short record isn't a miss" with scenarios {
  scenarios.run(main, autostart: false, () => {
    record = in_tenths(960, 1060, at => if 1000 <= at < 1055 { 700.0 } else { 1000.0 })
    expect alone(record).verdict() == "not used: a dip at 100.000, too brief or shallow to time"
  })
}

// The rows from 99.6 to 103.4 s are missing, and the star returns among them.
fn dim_after_gap(at: Int, dim: F64) -> F64 {
  if 980 <= at < 1000 { 100.0 } else if 1035 <= at < 1038 { dim } else { 1000.0 }
}

test "dim frames beside a gap leave an edge in the gap's middle" with scenarios {
  scenarios.run(main, autostart: false, () => {
    dim = each(1000.0, 980.0, 900.0, 700.0)
    returns = without(in_tenths(900, 1100, at => dim_after_gap(at, dim)), 99.55, 103.45)
    expect alone(returns).verdict() == "97.950 ± 0.001 to 101.500 ± 1.327, a chord of 36 ± 13 km"

    vanishes = without(in_tenths(900, 1100, at => dim_after_gap(2000 - at, dim)), 96.55, 100.45)
    expect alone(vanishes).verdict() == "98.500 ± 1.327 to 102.050 ± 0.001, a chord of 36 ± 13 km"
  })
}

fn hazy_sky(at: Int) -> F64 { 1000.0 - 400.0 * (tau * F64(at - 1020) / 200.0).cos() }

test "haze doesn't stretch a sharp blink, or pass for one" with scenarios {
  scenarios.run(main, autostart: false, () => {
    record = in_tenths(900, 1100, at => hazy_sky(at) * (if 990 <= at < 1010 { 0.1 } else { 1.0 }))
    numbers = alone(record).verdict().replace(",", "").words().filter_map(word => word.to_float())
    expect numbers[0].is_near(98.95, numbers[1]) and numbers[1] < 0.02
    expect numbers[2].is_near(100.95, numbers[3]) and numbers[3] < 0.02

    expect alone(in_tenths(900, 1100, at => hazy_sky(at))).verdict().starts_with("not used: ")
  })
}

// A little noise that repeats every five frames, and leaves no two neighbors alike.
fn flutter(at: Int) -> F64 { [7.0, -5.0, 3.0, -8.0, 6.0][at % 5] }

// A record with no blink, which is at 1000 in each of these runs. Times are in tenths of a second.
fn frozen_in(runs: [(Int, Int)], start: Int = 900, end: Int = 1100) -> Record {
  in_tenths(start, end, at => {
    is_frozen = runs.any(((first, last)) => first <= at <= last)
    if is_frozen { 1000.0 } else { 1000.0 + flutter(at) }
  })
}

test "a camera that froze during the predicted event isn't a miss" with scenarios {
  scenarios.run(main, autostart: false, () => {
    cases: List<(List<(Int, Int)>, Text)> = [
      ([(960, 1040)], "not used: the camera froze from 96.000 to 104.000"),
      ([(957, 966)], "not used: the camera froze from 95.700 to 96.600"),
      ([(956, 965)], "not used: the camera froze from 95.600 to 96.500"),
      ([(970, 981), (1000, 1060)], "not used: the camera froze from 97.000 to 98.100"),
      ([(995, 1003)], "miss"),
      ([(955, 964)], "miss"),
      ([(900, 1100)], "miss"),
      ([(900, 995), (1000, 1100)], "miss"),
    ]
    for (runs, expected) in cases { expect alone(frozen_in(runs)).verdict() == expected }

    uncertain = Station { ..alone(frozen_in([(955, 964), (1000, 1020)])), uncertainty_s: 0.1 }
    expect uncertain.verdict() == "not used: the camera froze from 95.500 to 96.400"
  })
}

// The star is dark between these two frames, which are partly dark. Each is a time and a
// brightness.
fn blinked(name: Str, north_km: F64, first: (Int, F64), last: (Int, F64)) -> Station {
  record = in_tenths(900, 1100, at => {
    if at == first.0 { return first.1 }
    if at == last.0 { return last.1 }
    if first.0 < at < last.0 { 100.0 } else { 1000.0 }
  })

  Station { name, north_km, record }
}

// Three chords across an asteroid of 40 by 30 km, which is a few meters from the origin.
fn nearly_centered() -> List<Station> {
  [
    blinked("Ash", -12.0, (988, 547.902), (1012, 542.502)),
    blinked("Birch", -0.001, (980, 552.7), (1020, 547.3)),
    blinked("Cedar", 10.0, (985, 639.513), (1015, 634.113)),
  ]
}

test "a track or a center that rounds to zero has no sign" with scenarios {
  scenarios.run(main, autostart: false, () => {
    stdout = loose_100.run(nearly_centered()).stdout
    expect stdout.contains("Birch           0.00  98.001 ± 0.001")
    expect stdout.contains(" 0.00 ± 0.11 km east and 0.00 ± 0.12 km north, at 100.000")
  })
}

test "no number in a report has a minus sign if all of its digits are zero" with scenarios {
  scenarios.run(main, autostart: false, () => {
    var stations = nearly_centered()
    stations.truncate(each(1..=3))
    offset = each(0.001, 0.0, -0.004, -0.04)
    for edit station in stations {
      station.north_km += offset
      station.uncertainty_s = 0.01
    }

    // With a predicted time of 0, the star vanishes for Birch just before it.
    is_at_zero = each(false, true)
    if is_at_zero {
      for edit station in stations { station.set_clock_ahead(-98.001s) }
    }

    night = if is_at_zero { at_zero } else { loose_100 }
    ran = night.run(stations)
    expect ran.exit_code < 2
    for word in ran.stdout.replace(",", " ").words() {
      expect not (word.starts_with("-") and word.to_float() == 0.0)
    }
  })
}

// Puts an observer on every tenth km, from 30 km north down.
fn in_a_row(records: [Record]) -> List<Station> {
  names = ["Ash", "Birch", "Cedar", "Dogwood", "Elm", "Fir"]
  List.filled_by(records.size, i => {
    Station { name: names[i], north_km: 30.0 - 10.0 * F64(i), record: records[i] }
  })
}

fn two_frames_a_second(light: fn(Int) -> F64) -> Record {
  losing(in_tenths(800, 1200, light), i => i % 5 != 0)
}

test "a record that can't confirm a miss is listed with its reason" with scenarios {
  scenarios.run(main, autostart: false, () => {
    stations = in_a_row([
      two_frames_a_second(_ => 1000.0),
      in_tenths(920, 1080, at => [1000.0, 400.0, 1000.0, 1600.0][at % 4]),
      in_tenths(955, 1044, at => 1000.0 + flutter(at)),
      in_tenths(955, 1045, at => 1000.0 + flutter(at)),
      in_tenths(920, 1250, at => if 1180 <= at < 1200 { 100.0 } else { 1000.0 + flutter(at) }),
      in_tenths(920, 1010, at => if at >= 990 { 100.0 } else { 1000.0 + flutter(at) }),
    ])
    expected = """
      Observer  Track (km)  Saw
      Ash            30.00  not used: too slow to rule out a brief blink
      Birch          20.00  not used: too noisy to rule out a brief blink
      Cedar          10.00  not used: too little steady starlight outside the predicted event
      Dogwood         0.00  miss
      Elm           -10.00  not used: a blink at 118.000, outside the predicted event
      Fir           -20.00  not used: the star isn't seen both before and after the blink

      From 0 chords and 1 miss: no size.
      """
    expect loose_100.run(stations) == CommandResult { exit_code: 1, stdout: "{expected}\n" }
  })
}

fn frozen_at_97(at: Int) -> F64 {
  if 970 <= at <= 985 { 1000.0 } else { 1000.0 + flutter(at) }
}

test "a far blink, a rise or a gap is reported ahead of a frozen run" with scenarios {
  scenarios.run(main, autostart: false, () => {
    var stations = in_a_row([
      in_tenths(920, 1250, at => if 1180 <= at < 1200 { 100.0 } else { frozen_at_97(at) }),
      in_tenths(920, 1080, at => frozen_at_97(at) + (if 990 <= at <= 1010 { 600.0 } else { 0.0 })),
      without(frozen_in([(970, 985)], 920, 1080), 101.95, 102.05),
      frozen_in([(955, 964), (1000, 1020)], 920, 1080),
      frozen_in([(955, 964), (1000, 1020)], 920, 1080),
    ])
    stations[3].uncertainty_s = 0.1
    expected = """
      Observer  Track (km)  Saw
      Ash            30.00  not used: a blink at 118.000, outside the predicted event
      Birch          20.00  not used: the star brightens at 99.000, which could hide a blink
      Cedar          10.00  not used: a gap from 101.900 to 102.100
      Dogwood         0.00  not used: the camera froze from 95.500 to 96.400
      Elm           -10.00  not used: the camera froze from 100.000 to 102.000

      From 0 chords and 0 misses: no size.
      """
    expect loose_100.run(stations) == CommandResult { exit_code: 1, stdout: "{expected}\n" }
  })
}

fn under_clearing_sky(at: Int, is_hidden: Bool) -> F64 {
  sky = F64(2 * at - 1000)
  if is_hidden { (sky / 10.0).round() } else { sky }
}

test "a blink or a dip that gives no chord is listed with its reason" with scenarios {
  scenarios.run(main, autostart: false, () => {
    stations = in_a_row([
      in_tenths(920, 1080, at => {
        under_clearing_sky(at, 971 <= at < 993 or 1007 <= at < 1029) + flutter(at)
      }),
      two_frames_a_second(at => if 990 <= at < 1020 { 700.0 } else { 1000.0 }),
      in_tenths(900, 1100, at => under_clearing_sky(at, 1050 <= at < 1065)),
    ])
    expected = """
      Observer  Track (km)  Saw
      Ash            30.00  not used: the sky changes too much to time the blink
      Birch          20.00  not used: a dip at 99.000, too brief or shallow to time
      Cedar          10.00  not used: a blink at 105.000, outside the predicted event

      From 0 chords and 0 misses: no size.
      """
    expect loose_100.run(stations) == CommandResult { exit_code: 1, stdout: "{expected}\n" }
  })
}

// The noise of each observer's camera. Each digit, less 2, is added to one frame.
table grain_of(name: Str) -> Text {
  "Ash"     => "3302442000111343400434244300400022014440112040030320314244110032133013"
    + "244004131131431324111324044220231041002110404211123433110412312113001"
  "Birch"   => "4011142330444204403242131103030233414410413301201013041431210234243302"
    + "103442140414031243421244221043223101321021234412433314412211440234421"
  "Cedar"   => "2412400404210314423003120031324013110240034140043232230314132122113214"
    + "01321134112131034430342333221240021020234412034401004320023124111331111"
  "Dogwood" => "1420242344124213334121430331101310444022014102333123331121012224043213"
    + "433002204113202424113110341012401123234300312402101301144011141040322"
  else      => "4001111031044132400032422100201143234441310211200104322004234003240134"
    + "023323021020233300110303303101244341203032032440042042403013323141101"
}

// Keeps each record from 93 to 107 s, and adds its noise to all but the partly dark frames.
fn grainy(take stations: List<Station>) -> List<Station> {
  for edit station in stations {
    station.record.frames.retain(frame => 93s <= frame.time <= 107s)
    digits = grain_of(station.name)
    var at = 0
    for edit frame in station.record.frames {
      if 100.0 < frame.brightness < 1000.0 { continue }
      frame.brightness += F64(digits[at] - '0') - 2.0
      at += 1
    }
  }

  stations
}

fn three_chords_and_a_miss(track: F64) -> List<Station> {
  grainy([
    blinked("Ash", 13.0, (975, 242.0), (1008, 894.0)),
    blinked("Birch", 3.0, (976, 278.0), (1017, 337.0)),
    blinked("Dogwood", -10.0, (988, 435.0), (1019, 623.0)),
    Station { name: "Cedar", north_km: track, record: in_tenths(900, 1100, _ => 1000.0) },
  ])
}

test "the whole report of a miss among the chords" with scenarios {
  scenarios.run(main, autostart: false, () => {
    stations = three_chords_and_a_miss(-3.0)
    expected = """
      Observer  Track (km)  Saw
      Ash            13.00  97.466 ± 0.001 to 100.762 ± 0.001, a chord of 32.9600 ± 0.0048 km
      Birch           3.00  97.570 ± 0.001 to 101.724 ± 0.001, a chord of 41.5400 ± 0.0048 km
      Cedar          -3.00  miss
      Dogwood       -10.00  98.788 ± 0.001 to 101.892 ± 0.001, a chord of 31.0401 ± 0.0049 km

      From 3 chords and 1 miss: only a minimum size.
      There's no acceptable outline, because Cedar's miss lies among the chords.
      Minimum size  41.5400 ± 0.0048 km

                        R=========================================D      Ash





            R====================================================D       Birch



      - - - - - - - - - - - - - - - - - - - - - - - - - - - - - - - - -  Cedar (miss)



          R======================================D                       Dogwood

      The shadow moves to the right. The star disappears at D, and returns at R.
      North is 0 degrees clockwise from up. A column is 0.79 km, and a row twice that.
      """
    expect at_100.run(stations) == CommandResult { exit_code: 1, stdout: "{expected}\n" }
  })
}

test "the whole report of a miss that holds the outline back" with scenarios {
  scenarios.run(main, autostart: false, () => {
    stations = three_chords_and_a_miss(19.0)
    expected = """
      Observer  Track (km)  Saw
      Cedar          19.00  miss
      Ash            13.00  97.466 ± 0.001 to 100.762 ± 0.001, a chord of 32.9600 ± 0.0048 km
      Birch           3.00  97.570 ± 0.001 to 101.724 ± 0.001, a chord of 41.5400 ± 0.0048 km
      Dogwood       -10.00  98.788 ± 0.001 to 101.892 ± 0.001, a chord of 31.0401 ± 0.0049 km

      From 3 chords and 1 miss: an ellipse.
      Long axis       49.6 ± 2.3 km
      Short axis      29.3 ± 1.6 km
      Mean diameter   38.12 ± 0.97 km
      Position angle  63.0 ± 4.8 degrees east of north
      Center          2.92 ± 0.79 km east and 1.76 ± 0.89 km north, at 100.000
      Roughness       0.57 km
      The outline rests against Cedar's miss, which the chords alone would cross.

      - - - - - - - - - - - - - - - - - - - - - - - - - - - - - - - - -  Cedar (miss)
                                        ....'''''''''''....
                                  ..''''                   ''.
                              ..''                            '.
                         R=======================================D       Ash
                       ..'                                       '.
                     .'                                           :
                   .'                                             :
                 .'                                               :
               .'                                                .'
              R=================================================D:       Birch
            .'                                                  :
           .'                                                 .'
           :                                                 .'
          :                                                .'
          :                                              .'
          :                                            .'
          '.                                        .''
           :R====================================D.'                     Dogwood
            '.                               ..''
              '..                       ...''
                 ''....         .....'''
                       '''''''''

      The shadow moves to the right. The star disappears at D, and returns at R.
      North is 0 degrees clockwise from up. A column is 0.82 km, and a row twice that.
      """
    expect at_100.run(stations) == CommandResult { exit_code: 0, stdout: "{expected}\n" }
  })
}

test "the whole report of a fit that crosses a miss that's set aside" with scenarios {
  scenarios.run(main, autostart: false, () => {
    var stations = three_chords_and_a_miss(19.0)
    stations[3].is_set_aside = true
    expected = """
      Observer  Track (km)  Saw
      Cedar          19.00  miss (set aside)
      Ash            13.00  97.466 ± 0.001 to 100.762 ± 0.001, a chord of 32.9600 ± 0.0048 km
      Birch           3.00  97.570 ± 0.001 to 101.724 ± 0.001, a chord of 41.5400 ± 0.0048 km
      Dogwood       -10.00  98.788 ± 0.001 to 101.892 ± 0.001, a chord of 31.0401 ± 0.0049 km

      From 3 chords and 1 miss: only a minimum size.
      There's no acceptable outline, because the best fit crosses Cedar's miss.
      Minimum size  41.5400 ± 0.0048 km

      - - - - - - - - - - - - - - - - - - - - - - - - - - - - - - - - -  Cedar (miss)



                        R=========================================D      Ash





            R====================================================D       Birch







          R======================================D                       Dogwood

      The shadow moves to the right. The star disappears at D, and returns at R.
      North is 0 degrees clockwise from up. A column is 0.79 km, and a row twice that.
      """
    expect at_100.run(stations) == CommandResult { exit_code: 1, stdout: "{expected}\n" }
  })
}

test "the whole report of a slide on a slanting path" with scenarios {
  scenarios.run(main, autostart: false, () => {
    var stations = grainy([
      blinked("Ash", 16.0, (976, 940.0), (1003, 870.0)),
      blinked("Birch", 10.0, (974, 636.0), (1011, 210.0)),
      blinked("Cedar", 3.0, (986, 278.0), (1027, 337.0)),
      blinked("Dogwood", -4.0, (981, 174.0), (1020, 718.0)),
      blinked("Elm", -12.0, (991, 870.0), (1018, 940.0)),
    ])
    stations[2].uncertainty_s = 2.0

    // The observers are turned with the path, so that each keeps their track.
    slanting = Night { ..at_100, velocity: `{ "east": -6, "north": 8 }` }
    for edit station in stations {
      (station.east_km, station.north_km) =
        (-8.0 * station.north_km / 10.0, -6.0 * station.north_km / 10.0)
    }

    expected = """
      Observer  Track (km)  Saw
      Ash            16.00  97.644 ± 0.001 to 100.265 ± 0.001, a chord of 26.2100 ± 0.0048 km
      Birch          10.00  97.410 ± 0.001 to 101.138 ± 0.001, a chord of 37.2800 ± 0.0048 km
      Cedar           3.00  98.570 ± 0.001 to 102.724 ± 0.001, a chord of 41.5400 ± 0.0048 km
      Dogwood        -4.00  98.059 ± 0.001 to 101.982 ± 0.001, a chord of 39.2300 ± 0.0048 km
      Elm           -12.00  99.136 ± 0.001 to 101.757 ± 0.001, a chord of 26.2100 ± 0.0048 km

      From 5 chords and 0 misses: an ellipse.
      Long axis       49.9994 ± 0.0044 km
      Short axis      29.9999 ± 0.0031 km
      Mean diameter   38.7296 ± 0.0025 km
      Position angle  113.130 ± 0.011 degrees east of north
      Center          -3.3998 ± 0.0021 km east and 1.1998 ± 0.0013 km north, at 100.000
      Roughness       none beyond the timing's uncertainty
      Cedar's chord fits best 1.000 s earlier.

                                        .....''''''''''....
                                   ..'''                   ''.
                               R===============================D         Ash
                           ..''                                 '.
                        ..'                                      :
                      .'                                          :
                    R=============================================D      Birch
                  .'                                              :
                .'                                               .'
              .'                                                 :
             R==================================================D        Cedar
            .'                                                 :
           .'                                                 :
           :                                                .'
          R===============================================D'             Dogwood
          :                                             .'
          :                                           .'
          '.                                       ..'
           :                                    ..'
            'R===============================D.'                         Elm
              '.                        ...''
                ''...            ....'''
                     ''''''''''''

      The shadow moves to the right. The star disappears at D, and returns at R.
      North is 127 degrees clockwise from up. A column is 0.82 km, and a row twice that.
      """
    expect slanting.run(stations) == CommandResult { exit_code: 0, stdout: "{expected}\n" }
  })
}

test "the whole report of an ellipse that's too uncertain" with scenarios {
  scenarios.run(main, autostart: false, () => {
    record = in_tenths(920, 1080, at => if 980 <= at < 1020 { 100.0 } else { 1000.0 })
    stations = [
      Station { name: "Ash", north_km: 7.0, record },
      Station { name: "Birch", north_km: 0.0, record },
      Station { name: "Cedar", north_km: -7.0, record },
    ]
    expected = """
      Observer  Track (km)  Saw
      Ash             7.00  97.950 ± 0.001 to 101.950 ± 0.001, a chord of 40.0000 ± 0.0096 km
      Birch           0.00  97.950 ± 0.001 to 101.950 ± 0.001, a chord of 40.0000 ± 0.0096 km
      Cedar          -7.00  97.950 ± 0.001 to 101.950 ± 0.001, a chord of 40.0000 ± 0.0096 km

      From 3 chords and 0 misses: a circle.
      There's no ellipse, because the chords leave its size too uncertain.
      Diameter   41.6 ± 1.7 km, if the asteroid is round
      Center     0.50 ± 0.48 km east and 0.0 ± 1.8 km north, at 100.000
      Roughness  0.79 km

                          ....'''''''''....
                      ..''                 ''..
                   ..'                         '..
                 .'                               '.
               .'                                   '.
              .'                                     '.
             :                                         :
            :                                           :
           R=============================================D       Ash
           :                                             :
          :                                               :
          :                                               :
          :R=============================================D:      Birch
          :                                               :
          '.                                             .'
           :                                             :
           R=============================================D       Cedar
            '.                                         .'
             '.                                       .'
               :                                     :
                '.                                 .'
                  '..                           ..'
                     '..                     ..'
                        ''....         ....''
                              '''''''''

      The shadow moves to the right. The star disappears at D, and returns at R.
      North is 0 degrees clockwise from up. A column is 0.87 km, and a row twice that.
      """
    expect loose_100.run(stations) == CommandResult { exit_code: 0, stdout: "{expected}\n" }
  })
}
