// The main loop, which takes the files that land in the incoming folder through one batch at a
// time.
import file_watch
import io
import logging
import tasks
import ./config { Config }
import ./incoming
import ./intake
import ./journal_record { Record }
import ./ledger { Histories, Ledger }
import ./pending
import ./records { Records }
import ./returns_file { Returns }
import ./workers { Job }

// A network share doesn't report what other machines write, so the folder is also listed this
// often.
const poll_interval = 30s

// The options that only the watch has.
pub data Watch { incoming: Path, new_records: Bool, worker_count: Int, once: Bool }

type Runner {
  config: Config,
  watch: Watch,
  records: Records,
  returned: Returns,
  next_number: Int = 1,
  // The start of the window that the ledger holds, once it has been loaded.
  cutoff: Moment? = none,
}

// Runs until the task is canceled, or with `once`, for the files that are there now.
pub fn run(config: Config, watch: Watch) {
  // A history changes only by a presentment, or when the window moves and the journal is read.
  claim never uses Ledger except [Ledger.look_up, ledger.present, Runner.move_window]

  // Nothing is presented or saved but by a batch that's checked against its files.
  claim never uses ledger.present except [workers.compare]
  claim never uses pending.commit except [Runner.run_batch]

  // Nothing is compared until the folder that was named has been opened in the way that was asked.
  claim before Records.open(top, is_new) { top == config.records and is_new == watch.new_records }
  claim before workers.compare(_, _, _) { Records.open returned _ }

  // Only a record that this run saved, or found saved, is carried out.
  claim before pending.finish(_, finished) {
    pending.commit(_, finished) returned _ or pending.unfinished returned some(finished)
  }

  // Only the records' own steps change a file, and only two of those move an image.
  claim never uses files except [
    files.read,
    Records.open,
    Records.wait_for_turn,
    intake.take_in,
    intake.left_in_working,
    pending.commit,
    pending.unfinished,
    pending.finish,
  ]
  claim never uses io.rename_new except [intake.take_in, pending.finish]

  // Taking a file in can't replace anything in working/.
  claim never uses io.rename except [pending.finish]

  // The watch begins before the first listing, so that no file can land unseen between the two.
  var watcher = file_watch.watch_tree(watch.incoming, [])
  returned = returns_file.parse(io.read(config.returns_path))
  returned.log_skipped()
  var runner = Runner {
    config,
    watch,
    records: Records.open(config.records, watch.new_records),
    returned,
  }

  with Ledger = Histories.new() {
    runner.resume()
    while not tasks.is_canceled() {
      runner.work_on_ready_files()
      if watch.once { return log_files_left(watch.incoming) }

      // Whatever changed, the next round lists the folder, so lost events do no harm.
      changes = tasks.limit_waits(poll_interval, () => watcher.next()) else []
      if changes.any(change => change.kind is :watch_ended) {
        fail io.error(watch.incoming, :missing)
      }
    }
  }
}

// Picks up where the last run stopped.
fn Runner.resume(edit self) {
  _turn = @records.wait_for_turn()
  tasks.uncanceled(forever, () => {
    pending.finish_interrupted(@records)
    @move_window(Clock.now())
    @run_batch(intake.left_in_working(@records, @watch.incoming))
  })
}

fn Runner.work_on_ready_files(edit self) {
  // It takes a turn, and finishes a decision that was interrupted, before it takes any file.
  claim before pending.unfinished(_) { Records.wait_for_turn returned _ }
  claim before intake.take_in(_, _, _) { pending.finish_interrupted returned _ }

  ready = incoming.oldest_first(incoming.ready_files(@watch.incoming))
  if ready.is_empty() { return }

  // The wait may be long, so it comes before the returns are read.
  _turn = @records.wait_for_turn()

  // The file may be in the middle of being replaced. Going on without it would flag lawful checks.
  @refresh_returns() catch e {
    if @watch.once or tasks.is_canceled() { fail e }
    return logging.warn("waiting for the returns file", [("problem", "{e}")])
  }

  // A signal lets a batch finish, so that its files don't wait in working/ for the next run.
  tasks.uncanceled(forever, () => {
    pending.finish_interrupted(@records)
    @run_batch(intake.take_in(@records, @watch.incoming, ready))
  })
}

fn Runner.refresh_returns(edit self) {
  latest = returns_file.parse(io.read(@config.returns_path))
  if latest.skipped != @returned.skipped { latest.log_skipped() }
  @returned = latest
}

// A failure ends the run, because the ledger then holds presentments that weren't saved.
fn Runner.run_batch(edit self, files: [Text]) {
  // No file is handed over for payment until its verdict has been saved.
  claim before pending.finish(_, finished) { pending.commit(_, finished) returned _ }

  // What's saved has one verdict for each of these files, and a batch that succeeds is finished.
  claim before pending.commit(_, saved) {
    saved is :batch(batch) and is_permutation(batch.judged_files(), files)
  }

  claim if succeeds and files.size > 0 { pending.finish returned _ }

  // The files are compared against the window that ends at the batch's own time.
  claim before workers.compare(job, _, _) { Runner.move_window(_, job.at) returned _ }

  if files.is_empty() { return }
  now = Clock.now()
  @move_window(now)
  job = Job { number: @next_number, at: now, folder: @records.working(), files }
  record = Record.batch(workers.compare(job, @returned, @watch.worker_count))
  pending.commit(@records, record)
  @next_number += 1
  pending.finish(@records, record)
}

// Makes the ledger hold the checks that are within the window before `now`, with the decisions that
// clerks have saved since the last turn.
fn Runner.move_window(edit self, now: Moment) {
  claim before Ledger.forget_before(start) { start == now - (old @config).retention }
  claim if succeeds {
    Ledger.forget_before called and ledger.read_journal returned _
  }

  cutoff = now - @config.retention

  // If the clock has been put back, checks that were forgotten are within the window again.
  if @cutoff is not some(previous) or cutoff < previous {
    Ledger.clear()
    @next_number = 1
  }

  @next_number = ledger.read_journal(@records.top, @next_number, cutoff)
  Ledger.forget_before(cutoff)
  @cutoff = cutoff
}

fn log_files_left(folder: Path) {
  count = incoming.waiting_count(folder)
  if count > 0 {
    logging.log(:warn, "files weren't ready yet", numbers: [("left", count)])
  }
}
