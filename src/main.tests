// These tests run the real main on a simulated machine.
import server/scenarios { CommandResult, run_command }

test "an event that can't be read exits with 2" with scenarios {
  scenarios.run(main, autostart: false, files: [("bad/event.json", "[]")], () => {
    expect run_command("none")
      == CommandResult { exit_code: 2, stderr: "shadow: none/event.json: no such file or folder\n" }
    expect run_command("bad").exit_code == 2
    expect run_command("bad").stderr.starts_with("shadow: bad/event.json: ")
    expect run_command("--help").stdout.contains("usage")
  })
}

fn event_with_record(name: Str) -> Text {
  """
    \{
      "velocity_km_s": \{ "east": 5, "north": 0 },
      "prediction": \{ "time": "0", "uncertainty_s": 1, "duration_s": 4, "magnitude_drop": 3 },
      "observers": [\{ "name": "Ash", "east_km": 0, "north_km": 0, "record": "{name}" }]
    }
    """
}

test "a record that can't be read exits with 2" with scenarios {
  (name, message) = each(
    ("none.csv", "shadow: night/none.csv: no such file or folder\n"),
    ("bad.csv", "shadow: night/bad.csv: line 3: the time must be later than the one before it\n"),
    ("../secret.csv", "shadow: Ash's record must be a file inside night\n"),
  )
  description = event_with_record(name)
  files: [(Str, [u8])] = [
    ("night/event.json", description),
    ("night/bad.csv", "time,brightness\n1,5\n0,5\n"),
    ("secret.csv", "time,brightness\n"),
  ]
  scenarios.run(main, autostart: false, files: files, () => {
    expect run_command("night") == CommandResult { exit_code: 2, stderr: message }
  })
}
