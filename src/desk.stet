// The forms that a clerk runs to review flagged items. Each takes one turn on the records.
import csv
import io
import system
import tasks
import ./config { Config }
import ./denial { ImageGone }
import ./images
import ./journal
import ./journal_record { Record }
import ./ledger { Histories, Ledger }
import ./open_items { Books, Request }
import ./pending
import ./records { Records }
import ./reports
import ./returns_file

// A clerk who took this for a denial might go on to pay the check some other way.
pub data Interrupted { cause: io.Error }

pub Interrupted is Shown {
  fn text(self) -> LogLine {
    "{@cause}: the decision may have been saved, so run this again to see"
  }
}

// The list is printed after the turn, so that a slow reader holds nobody up.
pub fn list_open(config: Config) {
  records = Records.visit(config.records)
  books = {
    _turn = records.wait_for_turn()
    read_books(config, records)
  }

  io.write_stdout(reports.open_list(books.list()))
}

pub fn decide(config: Config, request: Request) {
  // It takes a turn and finishes what was interrupted before it reads the history.
  claim before pending.unfinished(_) { Records.wait_for_turn returned _ }
  claim before journal.replay(_, _, _, _) { pending.finish_interrupted returned _ }

  // It saves just what the rules allow, and moves no image until that has been saved.
  claim before pending.commit(_, saved) {
    saved is :decision(allowed) and Books.decide(_, request) returned allowed
  }

  claim before pending.finish(_, finished) {
    pending.commit(_, finished) returned _ or pending.unfinished returned some(finished)
  }

  // It succeeds only once the decision has been saved and carried out.
  claim if succeeds {
    any pending.commit(_, saved) returned _ { pending.finish(_, saved) returned _ }
  }

  records = Records.visit(config.records)
  _turn = records.wait_for_turn()
  decided = read_books(config, records).decide(request)
  if request.choice is :paid and not images.is_in_flagged(records.top, decided.item) {
    fail ImageGone {}
  }

  record = Record.decision(decided)
  tasks.uncanceled(forever, () => {
    pending.commit(records, record)
    pending.finish(records, record)
  }) catch io.Error(cause) {
    fail Interrupted { cause }
  }
}

// Returns the path that a cell of the review list stands for, given as an argument. The list marks
// what a spreadsheet would run, and has its own characters for a name's bytes that aren't UTF-8.
pub fn path_in_cell(argument: Str) -> Text {
  csv.unescape_formula(system.raw_name_bytes(argument).utf8() else argument)
}

fn read_books(config: Config, records: Records) -> Books {
  returned = returns_file.parse(io.read(config.returns_path))
  returned.log_skipped()
  tasks.uncanceled(forever, () => pending.finish_interrupted(records))

  now = Clock.now()
  cutoff = now - config.retention
  with Ledger = Histories.new() {
    next_number = ledger.read_journal(records.top, 1, cutoff)
    Books { histories: Ledger.take_all(), returned, now, cutoff, next_number }
  }
}
