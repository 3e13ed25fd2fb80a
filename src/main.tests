// These tests run the real main on a simulated machine.
import server/scenarios { CommandResult, run_command, write_file }
import ./helpers { Camera, without }

test "an event that can't be read exits with 2" with scenarios {
  scenarios.run(main, autostart: false, files: [("bad/event.json", "[]")], () => {
    expect run_command("none")
      == CommandResult { exit_code: 2, stderr: "shadow: none/event.json: no such file or folder\n" }
    expect run_command("bad").exit_code == 2
    expect run_command("bad").stderr.starts_with("shadow: bad/event.json: ")
    expect run_command("--help").stdout.contains("usage")
  })
}

fn event_with_record(name: Str) -> Text {
  """
    \{
      "velocity_km_s": \{ "east": 5, "north": 0 },
      "prediction": \{ "time": "0", "uncertainty_s": 1, "duration_s": 4, "magnitude_drop": 3 },
      "observers": [\{ "name": "Ash", "east_km": 0, "north_km": 0, "record": "{name}" }]
    }
    """
}

test "a record that can't be read exits with 2" with scenarios {
  (name, message) = each(
    ("none.csv", "shadow: night/none.csv: no such file or folder\n"),
    ("bad.csv", "shadow: night/bad.csv: line 3: the time must be later than the one before it\n"),
    ("../secret.csv", "shadow: Ash's record must be a file inside night\n"),
  )
  description = event_with_record(name)
  files: [(Str, [u8])] = [
    ("night/event.json", description),
    ("night/bad.csv", "time,brightness\n1,5\n0,5\n"),
    ("secret.csv", "time,brightness\n"),
  ]
  scenarios.run(main, autostart: false, files: files, () => {
    expect run_command("night") == CommandResult { exit_code: 2, stderr: message }
  })
}

// An observer who stands on the plane's north axis, while the shadow moves east at 10 km/s.
data Station { name: Text, north_km: F64, record: Record }

fn run_night(stations: [Station]) -> CommandResult {
  var observers = List<Text>()
  for i, station in stations {
    observers.push(
      `{"name": "`
        + station.name
        + `", "east_km": 0, `
        + "\"north_km\": {station.north_km}, \"record\": \"{i}.csv\"}"
    )
    rows = station.record.frames.map(frame => "{frame.time.float_seconds()},{frame.brightness}\n")
    write_file("night/{i}.csv", "time,brightness\n{rows.join("")}")
  }

  write_file(
    "night/event.json",
    """
      \{
        "velocity_km_s": \{ "east": 10, "north": 0 },
        "prediction": \{ "time": "0", "uncertainty_s": 1, "duration_s": 4, "magnitude_drop": 2.5 },
        "observers": [{observers.join(", ")}]
      }
      """,
  )
  run_command("night")
}

fn saw(name: Str, north_km: F64, blinks: [(F64, F64)]) -> Station {
  Station { name, north_km, record: Camera {}.film(blinks, name.size) }
}

test "each observer's result is listed, from the left of the path to its right" with scenarios {
  scenarios.run(main, autostart: false, () => {
    ran = run_night([
      saw("Ash", -12.5, []),
      saw("Birch", 3.0, [(-1.23, 1.52)]),
      Station { name: "Cedar", north_km: 20.0, record: without(Camera {}.film([]), 0.0, 1.0) },
      saw("Dogwood", -2.0, [(0.95, 1.05)]),
    ])
    expect ran.stdout.starts_with("""
      Observer  Track (km)  Saw
      Cedar          20.00  not used: a gap from 0.000 to 1.000
      Birch           3.00  -1.221 ± 0.005 to 1.521 ± 0.005, a chord of 27.415 ± 0.068 km
      Dogwood        -2.00  not used: a dip at 1.000, too brief or shallow to time
      Ash           -12.50  miss
      """)
  })
}
