// Reading the files. These tests run the real main on a simulated machine.
import server/scenarios { CommandResult, read_file, run_command, write_file }
import ./helpers/nights { Station, at_100 }

test "an event that can't be read exits with 2" with scenarios {
  scenarios.run(main, autostart: false, files: [("bad/event.json", "[]")], () => {
    expect run_command("none")
      == CommandResult { exit_code: 2, stderr: "shadow: none/event.json: no such file or folder\n" }
    expect run_command("bad").exit_code == 2
    expect run_command("bad").stderr.starts_with("shadow: bad/event.json: ")
    expect run_command("--help").stdout.contains("usage")
  })
}

fn event_with_record(name: Str) -> Text {
  """
    \{
      "velocity_km_s": \{ "east": 5, "north": 0 },
      "prediction": \{ "time": "0", "uncertainty_s": 1, "duration_s": 4, "magnitude_drop": 3 },
      "observers": [\{ "name": "Ash", "east_km": 0, "north_km": 0, "record": "{name}" }]
    }
    """
}

test "a record that can't be read exits with 2" with scenarios {
  (name, message) = each(
    ("none.csv", "shadow: night/none.csv: no such file or folder\n"),
    ("bad.csv", "shadow: night/bad.csv: line 3: the time must be later than the one before it\n"),
    ("../secret.csv", "shadow: Ash's record must be a file inside night\n"),
  )
  description = event_with_record(name)
  files: [(Str, [u8])] = [
    ("night/event.json", description),
    ("night/bad.csv", "time,brightness\n1,5\n0,5\n"),
    ("secret.csv", "time,brightness\n"),
  ]
  scenarios.run(main, autostart: false, files: files, () => {
    expect run_command("night") == CommandResult { exit_code: 2, stderr: message }
  })
}

test "two observers can't give the same record, though two records may be equal" with scenarios {
  scenarios.run(main, autostart: false, () => {
    ash = at_100.saw("Ash", 5.0, [(98.0, 102.0)])
    expect at_100.run([ash, Station { ..ash, name: "Birch", north_km: -5.0 }]).exit_code == 0

    description = read_file("night/event.json") else panic("it was just written")
    (copied, message) = each(
      ("0.csv", "shadow: night/event.json: Ash and Birch both give the record 0.csv\n"),
      ("./0.csv", "shadow: Birch's record must be a file inside night\n"),
    )
    write_file("night/event.json", description.replace("1.csv", copied))
    expect run_command("night") == CommandResult { exit_code: 2, stderr: message }
  })
}
