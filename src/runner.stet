// Takes the files in the incoming folder through a batch.
import io
import logging
import time
import ./batch { Batch }
import ./incoming
import ./journal
import ./ledger { Histories, Ledger }
import ./records { Records }
import ./returns_file { Returns }
import ./workers { Job }

pub data Config {
  incoming: Path,
  returns_path: Path,
  records: Path,
  retention: Duration,
  worker_count: Int,
}

type Runner {
  config: Config,
  records: Records,
  next_number: Int = 1,
  // The start of the window that the ledger holds, once it has been loaded.
  cutoff: Moment? = none,
}

pub fn run(config: Config) {
  returned = read_returns(config.returns_path)
  var runner = Runner { config, records: Records.open(config.records) }
  with Ledger = Histories.new() {
    runner.resume(returned)
    names = incoming.ready_files(config.incoming)
    runner.run_batch(runner.records.take_in(config.incoming, names), returned)
  }
}

// Picks up where the last run stopped.
fn Runner.resume(edit self, returned: Returns) {
  if @records.unfinished() is some(decided) { @finish(decided) }
  @move_window(Clock.now())
  @run_batch(@records.undecided(@config.incoming), returned)
}

// Makes the ledger hold the checks that were seen within the window before `now`.
fn Runner.move_window(edit self, now: Moment) {
  cutoff = now - @config.retention

  // If the clock has been put back, checks that were forgotten are within the window again.
  if @cutoff is not some(previous) or cutoff < previous { @load_ledger(time.date(cutoff)) }
  Ledger.forget_before(cutoff)
  @cutoff = cutoff
}

fn Runner.load_ledger(edit self, since: time.Date) {
  Ledger.clear()
  @next_number = journal.replay(@records.journal(), since, earlier => {
    for check in earlier.compared { Ledger.record(check.key, check.history) }
  })
}

// A failure ends the run, because the ledger then holds presentments that weren't saved.
fn Runner.run_batch(edit self, files: [Text], returned: Returns) {
  if files.is_empty() { return }
  now = Clock.now()
  @move_window(now)
  job = Job { number: @next_number, at: now, folder: @records.working(), files }
  decided = workers.compare(job, returned, @config.worker_count)
  @records.commit(decided)
  @next_number += 1
  @finish(decided)
}

fn Runner.finish(self, decided: Batch) {
  @records.finish(decided)
  log_counts(decided)
}

fn read_returns(path: Path) -> Returns {
  returned = returns_file.parse(io.read(path))
  for line in returned.skipped {
    logging.log(:warn, "skipped a return", [("problem", "{line.problem}")], [("line", line.number)])
  }

  returned
}

fn log_counts(done: Batch) {
  counts = done.counts()
  logging.log(:info, "batch done", numbers: [
    ("batch", done.number),
    ("read", counts.read_in),
    ("passed", counts.passed),
    ("flagged", counts.flagged),
    ("rejected", counts.rejected),
  ])
}
