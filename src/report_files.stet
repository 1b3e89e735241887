// Adding rows to the CSV files in reports/, below the records folder `top`.
import io
import ./batch { Batch }
import ./journal_record { DecidedItem }
import ./layout
import ./reports { Report }

pub fn add_batch(top: Path, batch: Batch) {
  // A batch's rows are added to the review list, unless it has none.
  claim if succeeds {
    any reports.review_csv(of) returned rows {
      of == batch and (rows.size == 0 or add_rows(_, Report.review, rows) returned _)
    }
  }

  folder = make_folder(top, batch.at)
  add_rows(folder, :review, reports.review_csv(batch))
  add_rows(folder, :rejected, reports.rejected_csv(batch))
  add_rows(folder, :batches, reports.summary_csv(batch))
}

pub fn add_decision(top: Path, decided: DecidedItem) {
  add_rows(make_folder(top, decided.decision.at), :decisions, reports.decision_csv(decided))
}

fn make_folder(top: Path, at: Moment) -> Path {
  folder = layout.reports(top, at)
  io.make_folders(folder)
  folder
}

// Each file is replaced whole, so that nobody sees half a row. A folder for each day keeps them
// small enough for that.
fn add_rows(folder: Path, report: Report, rows: Str) {
  claim if succeeds and rows.size > 0 { io.update returned _ }

  if rows.is_empty() { return }
  io.update("{folder}/{report.name}.csv", existing => report.with_rows(existing else [], rows))
}
