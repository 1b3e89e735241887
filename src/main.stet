// checkwatch INCOMING --returns FILE --records FOLDER [--new-records] [--once]
//   [--retention-days N] [--workers N]
import cli
import io
import sockets
import tasks
import ./incoming
import ./runner { Config }

// Watches a folder of check images, and flags the checks that have been presented before.
data Options {
  incoming: cli.File,
  returns_path: cli.File,      // the CSV file of returned checks
  records: cli.File,           // where to keep the sorted files, the reports and the history
  new_records: Bool,           // begin a history there, on the first run only
  once: Bool,                  // compare the files that are there now, and exit
  retention_days: Days = 180,  // how long a check is remembered after it was last seen
  workers: Positive = 4,       // how many files to read at once
}

Options is cli.Cli {
  incoming as "INCOMING"
  returns_path as "--returns FILE"
  records as "--records FOLDER"
}

// A century is as good as forever, and keeps the start of the window within the calendar.
type Days = Int where 1 <= it <= 36_500
type Positive = Int where it >= 1

// How long a batch has to finish after a signal. If it takes longer, the next run finishes it.
const grace = 30s

fn main() -> u8 {
  options = cli.read<Options>("checkwatch") catch e { return cli.report(e) }
  config = Config {
    incoming: options.incoming.path(),
    returns_path: options.returns_path.path(),
    records: options.records.path(),
    new_records: options.new_records,
    retention: 24h * options.retention_days,
    worker_count: options.workers,
    once: options.once,
  }

  (exit_code, received) = sockets.until_signal([:int, :term, :hup], grace, () => {
    run(config) catch e { io.report(1, "checkwatch: {e}") }
  })

  if received is some(signal) { Signals.exit_with_signal(signal) }
  exit_code
}

fn run(config: Config) -> u8 {
  if incoming.overlaps(config.incoming, config.records, config.returns_path) {
    return io.report(2, "checkwatch: keep INCOMING apart from the records and the returns file")
  }

  // A signal makes a file call fail in this way, which isn't worth reporting.
  runner.run(config) catch io.Error { reason: :canceled, .. } {}
  0
}
