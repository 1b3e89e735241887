// The forms that a clerk runs to review flagged items. Each takes one turn on the records.
import io
import tasks
import time
import ./journal
import ./ledger { Histories }
import ./open_items
import ./records { Records }
import ./reports
import ./returns_file { Returns }
import ./runner

pub data Desk { records: Path, returns_path: Path, retention: Duration }

// What's known at the start of a turn. `cutoff` is the start of the window.
data Books { histories: Histories, returned: Returns, cutoff: Moment }

// The list is printed after the turn, so that a slow reader holds nobody up.
pub fn Desk.list_open(self) {
  records = Records.visit(@records)
  books = {
    _turn = records.wait_for_turn()
    @read_books(records)
  }

  items = open_items.list(books.histories, books.returned, books.cutoff)
  io.write_stdout(reports.open_list(items))
}

fn Desk.read_books(self, records: Records) -> Books {
  returned = returns_file.parse(io.read(@returns_path))
  runner.log_skipped(returned)
  tasks.uncanceled(forever, () => runner.finish_interrupted(records))

  cutoff = Clock.now() - @retention
  var histories = Histories.new()
  _ = journal.replay(records.journal(), time.date(cutoff), records.sorted_batches(), earlier => {
    for check in earlier.compared { histories.record(check.key, check.history) }
  })

  Books { histories, returned, cutoff }
}
