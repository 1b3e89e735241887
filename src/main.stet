// checkwatch INCOMING --returns FILE --records FOLDER [--workers N]
import cli
import io
import ./runner { Config }

// Flags the checks in a folder that have been presented before.
data Options {
  incoming: cli.File,
  returns_path: cli.File,  // the CSV file of returned checks
  records: cli.File,       // where to keep the sorted files and the history
  workers: Positive = 4,   // how many files to read at once
}

Options is cli.Cli {
  incoming as "INCOMING", returns_path as "--returns FILE", records as "--records FOLDER"
}

type Positive = Int where it >= 1

fn main() -> u8 {
  options = cli.read<Options>("checkwatch") catch e { return cli.report(e) }
  config = Config {
    incoming: options.incoming.path(),
    returns_path: options.returns_path.path(),
    records: options.records.path(),
    worker_count: options.workers,
  }

  runner.run(config) catch e { return io.report(1, "checkwatch: {e}") }

  0
}
