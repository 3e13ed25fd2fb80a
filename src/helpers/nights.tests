// Whole nights, for the tests that run the real main on a simulated machine.
import server/scenarios { CommandResult, run_command, write_file }
import ../record { Record }
import ./asteroids { Asteroid }
import ./cameras { Camera, in_tenths, rippled }

// --- Observers ---

// An observer. Unless a test says otherwise, the shadow moves east, so `north_km` is their track.
pub data Station {
  name: Text,
  east_km: F64 = 0.0,
  north_km: F64,
  record: Record,
  exposure_s: F64? = none,
  correction_s: F64? = none,
  uncertainty_s: F64? = none,
  is_set_aside: Bool = false,
}

pub fn Station.set_clock_ahead(edit self, error: Duration) {
  for edit frame in @record.frames { frame.time += error }
}

pub fn alone(record: Record) -> Station { Station { name: "Ash", north_km: 0.0, record } }

// The star is dark between these two frames, which are partly dark. Each is a time and a
// brightness.
pub fn blinked(name: Str, north_km: F64, first: (Int, F64), last: (Int, F64)) -> Station {
  record = in_tenths(900, 1100, at => {
    if at == first.0 { return first.1 }
    if at == last.0 { return last.1 }
    if first.0 < at < last.0 { 100.0 } else { 1000.0 }
  })

  Station { name, north_km, record }
}

// --- Events ---

// An event, and the camera that its observers use.
pub data Night { prediction: Text, velocity: Text = `{ "east": 10, "north": 0 }`, camera: Camera }

pub const at_zero = Night {
  prediction: `{ "time": "0", "uncertainty_s": 1, "duration_s": 4, "magnitude_drop": 2.5 }`,
  camera: Camera {},
}

pub const at_100 = Night {
  prediction: `{ "time": "100", "uncertainty_s": 0.5, "duration_s": 5, "magnitude_drop": 2.5 }`,
  camera: Camera { start: 94.0, end: 106.0, noise: 0.0 },
}

// The predicted event is from 96.5 to 103.5 s.
pub const loose_100 = Night {
  ..at_100,
  prediction: `{ "time": "100", "uncertainty_s": 1.5, "duration_s": 4, "magnitude_drop": 2.5 }`,
}

// A camera that has no noise of its own gets a ripple.
pub fn Night.saw(self, name: Str, north_km: F64, blinks: [(F64, F64)]) -> Station {
  record = @camera.film(blinks, name.size)
  Station { name, north_km, record: if @camera.noise == 0.0 { rippled(record) } else { record } }
}

// The asteroid is 50 by 30 km. At time 0 it's 3 km east and 2 km south of the origin, and its long
// axis is 61.4 degrees east of north.
pub fn watched(name: Str, north_km: F64) -> Station {
  line = Asteroid {}.chord(north_km) else return at_zero.saw(name, north_km, [])
  at_zero.saw(name, north_km, [(-line.front.x / 10.0, -line.back.x / 10.0)])
}

// An asteroid of 50 by 30 km, whose long axis is 60 degrees east of north.
pub fn five_chords_and_a_miss() -> List<Station> {
  [
    at_100.saw("Ash", 16.0, [(97.644, 100.265)]),
    at_100.saw("Birch", 10.0, [(97.41, 101.138)]),
    at_100.saw("Cedar", 3.0, [(97.57, 101.724)]),
    at_100.saw("Dogwood", -3.5, [(98.012, 101.974)]),
    at_100.saw("Elm", -12.0, [(99.136, 101.757)]),
    at_100.saw("Fir", -19.0, []),
  ]
}

// Cedar's clock is a second fast.
pub fn cedar_is_late(uncertainty_s: F64? = none) -> List<Station> {
  var stations = five_chords_and_a_miss()
  stations[2].set_clock_ahead(1s)
  stations[2].uncertainty_s = uncertainty_s
  stations
}

// --- Running the command ---

fn optional_field(name: Str, value: F64?) -> Text {
  value.map(number => ", \"{name}\": {number}") else ""
}

pub fn Night.run(self, stations: [Station]) -> CommandResult {
  var observers = List<Text>()
  for i, station in stations {
    options = optional_field("exposure_s", station.exposure_s)
      + optional_field("clock_correction_s", station.correction_s)
      + optional_field("clock_uncertainty_s", station.uncertainty_s)
      + (if station.is_set_aside { `, "set_aside": true` } else { "" })
    observers.push(
      `{"name": "`
        + station.name
        + "\", \"east_km\": {station.east_km}, "
        + "\"north_km\": {station.north_km}, \"record\": \"{i}.csv\"{options}}"
    )
    rows = station.record.frames.map(frame => "{frame.time.float_seconds()},{frame.brightness}\n")
    write_file("night/{i}.csv", "time,brightness\n{rows.join("")}")
  }

  write_file(
    "night/event.json",
    """
      \{
        "velocity_km_s": {@velocity},
        "prediction": {@prediction},
        "observers": [{observers.join(", ")}]
      }
      """,
  )
  run_command("night")
}

// What a run prints: the table of observers, the summary, and any drawing with its caption.
pub data Report { exit_code: Int, observers: Text, summary: Text, picture: Text? }

pub fn Night.report(self, stations: [Station]) -> Report {
  ran = @run(stations)
  (observers, some(rest)) = ran.stdout.cut_text("\n\n") else panic("there's no summary")
  (summary, picture) = rest.cut_text("\n\n")
  Report { exit_code: ran.exit_code, observers, summary: summary.trim_end(), picture }
}

pub fn Report.outcome(self) -> (Int, Text) { (@exit_code, @summary) }

// Returns what the table says of a lone observer.
pub fn Station.verdict(self) -> Text {
  row = loose_100.run([self]).stdout.lines()[1].split_text("  ").last()
  row else panic("the row has columns")
}

// Returns the numbers on the summary's line that begins with a label.
pub fn numbers_after(label: Str, summary: Str) -> List<F64>? {
  line = try summary.lines().first_where(each_one => each_one.starts_with(label))
  line.words().filter_map(word => word.to_float())
}
