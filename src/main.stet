// shadow FOLDER
//
// Reads an event from a folder, and prints the report. Only this module touches files.
import cli
import io
import system
import ./chord { Observation }
import ./conclusion
import ./event { Event, Observer }
import ./record { Record }
import ./report

// Fits an asteroid's outline to the light records in FOLDER, which FOLDER/event.json lists.
data Options { folder: cli.File }

Options is cli.Cli { folder as "FOLDER" }

type BadInput { message: Text }

spec fn lists_every_observer(given: Event, observations: [Observation]) -> Bool {
  observations.size == given.observers.size and every i, observer in given.observers {
    observations[i].name == observer.name
      and identical(observations[i].track, given.track(observer))
      and observations[i].is_set_aside == observer.set_aside
  }
}

fn read_event(folder: Path) -> Event {
  claim if succeeds { event.have_own_records(result.observers) }

  path: Path = "{folder}/event.json"
  source = io.read(path) catch e { fail BadInput { message: "{e.unquoted()}" } }
  event.parse(source) catch e { fail BadInput { message: "{path.display()}: {e.message}" } }
}

fn read_record(folder: Path, given: Event, observer: Observer) -> Record {
  path = folder.inside(observer.record) else fail BadInput {
    message: "{observer.name}'s record must be a file inside {folder.display()}",
  }

  text = io.read_text(path) catch e { fail BadInput { message: "{e.unquoted()}" } }
  record.parse(text, given.epoch_of(observer)) catch e {
    fail BadInput { message: "{path.display()}: {e.message}" }
  }
}

fn observe_all(folder: Path, given: Event) -> List<Observation> {
  claim if succeeds { lists_every_observer(given, result) }

  given.observers.map(
    observer => chord.observe(given, observer, read_record(folder, given, observer))
  )
}

fn report_error(exit_code: u8, message: Str) -> u8 {
  io.report(exit_code, "shadow: {system.unquoted_line(message)}")
}

fn main() -> u8 {
  // What's reported was concluded from all of the observers, each on their own track.
  claim before report.write(night, seen, concluded) {
    lists_every_observer(night, seen)
      and identical(concluded, conclusion.conclude(seen, night.velocity))
  }

  // No record counts for two of them.
  claim before report.write(night, _, _) { event.have_own_records(night.observers) }

  options = cli.read<Options>("shadow") catch e { return cli.report(e) }
  folder = options.folder.path()
  given = read_event(folder) catch e { return report_error(2, e.message) }
  observations = observe_all(folder, given) catch e { return report_error(2, e.message) }
  result = conclusion.conclude(observations, given.velocity)
  io.write_stdout(report.write(given, observations, result)) catch e {
    return report_error(3, "output was lost: {e.unquoted()}")
  }

  if result.outline() is none { 1 } else { 0 }
}
