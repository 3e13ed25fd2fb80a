// These tests run the real main on a simulated machine.
import server/scenarios { CommandResult, run_command }

test "an event that can't be read exits with 2" with scenarios {
  scenarios.run(main, autostart: false, files: [("bad/event.json", "[]")], () => {
    expect run_command("none")
      == CommandResult { exit_code: 2, stderr: "shadow: none/event.json: no such file or folder\n" }
    expect run_command("bad").exit_code == 2
    expect run_command("bad").stderr.starts_with("shadow: bad/event.json: ")
    expect run_command("--help").stdout.contains("usage")
  })
}
