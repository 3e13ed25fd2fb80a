// shadow FOLDER
//
// Reads an event from a folder, and prints the report. Only this module touches files.
import cli
import io
import system
import ./event { Event, Observer }
import ./record { Record }
import ./sighting

// Fits an asteroid's outline to the light records in FOLDER, which FOLDER/event.json lists.
data Options { folder: cli.File }

Options is cli.Cli { folder as "FOLDER" }

type BadInput { message: Text }

fn read_event(folder: Path) -> Event {
  path: Path = "{folder}/event.json"
  source = io.read(path) catch e { fail BadInput { message: "{e.unquoted()}" } }
  event.parse(source) catch e { fail BadInput { message: "{path.display()}: {e.message}" } }
}

fn read_record(folder: Path, given: Event, observer: Observer) -> Record {
  path = folder.inside(observer.record) else fail BadInput {
    message: "{observer.name}'s record must be a file inside {folder.display()}",
  }

  text = io.read_text(path) catch e { fail BadInput { message: "{e.unquoted()}" } }
  record.parse(text, given.epoch) catch e {
    fail BadInput { message: "{path.display()}: {e.message}" }
  }
}

fn report_error(exit_code: u8, message: Str) -> u8 {
  io.report(exit_code, "shadow: {system.unquoted_line(message)}")
}

fn main() -> u8 {
  options = cli.read<Options>("shadow") catch e { return cli.report(e) }
  given = read_event(options.folder.path()) catch e { return report_error(2, e.message) }
  for observer in given.observers {
    light = read_record(options.folder.path(), given, observer) catch e {
      return report_error(2, e.message)
    }

    Console.print("{observer.name} {sighting.judge(light, given.forecast(observer))}")
  }

  0
}
