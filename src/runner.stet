// Takes the files in the incoming folder through a batch.
import io
import logging
import ./batch { Batch }
import ./ledger { Histories, Ledger }
import ./returns_file { Returns }
import ./workers { Job }

pub data Config { incoming: Path, returns_path: Path, worker_count: Int }

pub fn run(config: Config) {
  returned = read_returns(config.returns_path)
  files =
    io.list(config.incoming).filter(entry => entry.stat.kind is :file).map(entry => entry.name)
  if files.is_empty() { return }
  job = Job { number: 1, at: Clock.now(), folder: config.incoming, files }
  with Ledger = Histories.new() {
    log_counts(workers.compare(job, returned, config.worker_count))
  }
}

fn read_returns(path: Path) -> Returns {
  returned = returns_file.parse(io.read(path))
  for line in returned.skipped {
    logging.log(:warn, "skipped a return", [("problem", "{line.problem}")], [("line", line.number)])
  }

  returned
}

fn log_counts(done: Batch) {
  counts = done.counts()
  logging.log(:info, "batch done", numbers: [
    ("batch", done.number),
    ("read", counts.read_in),
    ("passed", counts.passed),
    ("flagged", counts.flagged),
    ("rejected", counts.rejected),
  ])
}
