// checkwatch INCOMING --returns FILE --records FOLDER [--retention-days N] [--workers N]
import cli
import io
import ./incoming
import ./runner { Config }

// Flags the checks in a folder that have been presented before.
data Options {
  incoming: cli.File,
  returns_path: cli.File,      // the CSV file of returned checks
  records: cli.File,           // where to keep the sorted files and the history
  retention_days: Days = 180,  // how long a check is remembered after it was last seen
  workers: Positive = 4,       // how many files to read at once
}

Options is cli.Cli {
  incoming as "INCOMING", returns_path as "--returns FILE", records as "--records FOLDER"
}

// A century is as good as forever, and keeps the start of the window within the calendar.
type Days = Int where 1 <= it <= 36_500
type Positive = Int where it >= 1

fn main() -> u8 {
  options = cli.read<Options>("checkwatch") catch e { return cli.report(e) }
  config = Config {
    incoming: options.incoming.path(),
    returns_path: options.returns_path.path(),
    records: options.records.path(),
    retention: 24h * options.retention_days,
    worker_count: options.workers,
  }

  run(config) catch e { io.report(1, "checkwatch: {e}") }
}

fn run(config: Config) -> u8 {
  if incoming.overlaps(config.incoming, config.records, config.returns_path) {
    return io.report(2, "checkwatch: keep INCOMING apart from the records and the returns file")
  }

  runner.run(config)
  0
}
