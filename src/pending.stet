// The two steps that take a batch or a decision into the journal, both in one turn:
//
// 1. `commit` saves its record as pending.json. Until then, a crash leaves a batch's scans in
//    working/ with no verdicts, or a clerk's item open.
// 2. `finish` moves the images, adds to the reports, and moves pending.json into the journal. It
//    can be repeated.
import io
import logging
import ./batch { Batch }
import ./images
import ./journal
import ./journal_record { DecidedItem, Record }
import ./layout
import ./moves { finish_move }
import ./records { Records }
import ./report_files

pub fn commit(records: Records, record: Record) {
  claim if succeeds { journal.save(layout.pending(records.top), record) returned _ }

  // A check that's on record as paid mustn't lose its image in a power cut.
  io.sync_all(images.to_be_paid(records.top, record))
  records.require_locked()
  journal.save(layout.pending(records.top), record)
}

// Finishes what an earlier turn committed, if that was interrupted.
pub fn finish_interrupted(records: Records) {
  if unfinished(records) is some(record) { finish(records, record) }
}

// Returns the record that was committed and not finished, if there is one.
fn unfinished(records: Records) -> Record? {
  path = layout.pending(records.top)
  if not io.exists(path) { return none }
  saved = journal.load(path)
  finish_move(path, layout.journal_file(records.top, saved.name()))
  if not io.exists(path) { return none }

  record = saved.to_record()
  if record is :batch(batch) { images.finish_moves(records.top, batch) }
  record
}

pub fn finish(records: Records, record: Record) {
  claim if succeeds {
    match record {
      :batch(batch) => finish_batch(records.top, batch) returned _
      :decision(decided) => finish_decision(records.top, decided) returned _
    }
  }

  match record {
    :batch(batch) => finish_batch(records.top, batch)
    :decision(decided) => finish_decision(records.top, decided)
  }
}

fn finish_batch(top: Path, batch: Batch) {
  // A batch stays pending, for the next run to finish, until it has been sorted and reported.
  claim before io.rename_new(_, _, _) {
    images.sort(top, batch) returned _ and report_files.add_batch(top, batch) returned _
  }

  claim if succeeds {
    io.rename_new(layout.pending(top), layout.journal_file(top, batch.name())) returned _
  }

  images.sort(top, batch)
  report_files.add_batch(top, batch)
  io.rename_new(layout.pending(top), layout.journal_file(top, batch.name()))
  log_counts(batch)
}

fn finish_decision(top: Path, decided: DecidedItem) {
  // A decision stays pending until it has been reported, and a paid image has been handed over.
  claim before io.rename_new(_, _, _) {
    report_files.add_decision(top, decided) returned _
      and (decided.decision.choice is :refused or images.hand_over(top, decided.item) returned _)
  }

  claim if succeeds {
    io.rename_new(layout.pending(top), layout.journal_file(top, decided.name())) returned _
  }

  match decided.decision.choice {
    :paid => images.hand_over(top, decided.item)
    :refused => io.make_folders("{layout.refusals(top)}/{decided.name()}")
  }

  report_files.add_decision(top, decided)
  io.rename_new(layout.pending(top), layout.journal_file(top, decided.name()))
}

fn log_counts(batch: Batch) {
  counts = batch.counts()
  logging.log(:info, "batch done", numbers: [
    ("batch", batch.number),
    ("read", counts.read_in),
    ("passed", counts.passed),
    ("flagged", counts.flagged),
    ("rejected", counts.rejected),
  ])
}
