// Takes the files in the incoming folder through a batch.
import io
import logging
import ./batch { Batch }
import ./journal
import ./ledger { Histories, Ledger }
import ./records { Records }
import ./returns_file { Returns }
import ./workers { Job }

pub data Config { incoming: Path, returns_path: Path, records: Path, worker_count: Int }

type Runner { config: Config, records: Records, next_number: Int = 1 }

pub fn run(config: Config) {
  returned = read_returns(config.returns_path)
  var runner = Runner { config, records: Records.open(config.records) }
  with Ledger = Histories.new() {
    runner.resume(returned)
    entries = io.list(config.incoming).filter(entry => entry.stat.kind is :file)
    runner.run_batch(
      runner.records.take_in(config.incoming, entries.map(entry => entry.name)),
      returned,
    )
  }
}

// Picks up where the last run stopped.
fn Runner.resume(edit self, returned: Returns) {
  if @records.unfinished() is some(decided) { @finish(decided) }
  @load_ledger()
  @run_batch(@records.undecided(@config.incoming), returned)
}

fn Runner.load_ledger(edit self) {
  @next_number = journal.replay(@records.journal(), earlier => {
    for check in earlier.compared { Ledger.record(check.key, check.history) }
  })
}

// A failure ends the run, because the ledger then holds presentments that weren't saved.
fn Runner.run_batch(edit self, files: [Text], returned: Returns) {
  if files.is_empty() { return }
  job = Job { number: @next_number, at: Clock.now(), folder: @records.working(), files }
  decided = workers.compare(job, returned, @config.worker_count)
  @records.commit(decided)
  @next_number += 1
  @finish(decided)
}

fn Runner.finish(self, decided: Batch) {
  @records.finish(decided)
  log_counts(decided)
}

fn read_returns(path: Path) -> Returns {
  returned = returns_file.parse(io.read(path))
  for line in returned.skipped {
    logging.log(:warn, "skipped a return", [("problem", "{line.problem}")], [("line", line.number)])
  }

  returned
}

fn log_counts(done: Batch) {
  counts = done.counts()
  logging.log(:info, "batch done", numbers: [
    ("batch", done.number),
    ("read", counts.read_in),
    ("passed", counts.passed),
    ("flagged", counts.flagged),
    ("rejected", counts.rejected),
  ])
}
