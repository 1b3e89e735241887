// The rows that a batch adds to each of the clerk's CSV files.
import csv
import time
import ./batch { Batch, Compared }
import ./history { Presentment }

pub table Report | columns: Str {
  review         | "batch,routing,account,serial,amount,status,seen_at,file,reason"
  rejected       | "batch,file,reason"
  batches        | "batch,compared_at,read,passed,flagged,rejected"
}

pub fn Report.rows(self, decided: Batch) -> Text {
  rows = match self {
    :review => decided.compared.flat_map(check => review_rows(decided, check))
    :rejected => rejected_rows(decided)
    :batches => [summary_row(decided)]
  }

  // A spreadsheet would drop a routing number's leading zero, and round a long account number.
  var writer = csv.Writer.for_people(',', column_formats(self), line_ending: :lf)
  for row in rows { writer.write_row(row) }
  writer.take_text()
}

fn column_formats(report: Report) -> List<csv.ColumnFormat> {
  if report is :review { [:general, :words, :words, :words] } else { [] }
}

// If the batch flagged this check, lists all of its presentments, oldest first. So a flagged item
// matches the rows above it, and many copies in one batch don't each repeat the others.
fn review_rows(decided: Batch, check: Compared) -> List<List<Text>> {
  all = check.history.presentments
  if not all.any(each => needs_review(decided, each)) { return [] }
  key = check.key
  all.map(each => [
    decided.name(),
    key.routing,
    key.account,
    key.serial,
    key.amount.text(),
    status(decided, each),
    time.format(each.sighting.at),
    location(each),
    if each.verdict is :flagged(reason) { reason.message } else { "" },
  ])
}

fn needs_review(decided: Batch, presentment: Presentment) -> Bool {
  decided.includes(presentment) and not presentment.has_passed()
}

fn status(decided: Batch, presentment: Presentment) -> Text {
  if needs_review(decided, presentment) { return "REVIEW" }
  "{batch.outcome_of(presentment).name} earlier"
}

// Returns where the image is, below the records folder.
fn location(presentment: Presentment) -> Text {
  seen = presentment.sighting
  "{batch.outcome_of(presentment).name}/{batch.name(seen.batch, seen.at)}/{seen.file}"
}

fn rejected_rows(decided: Batch) -> List<List<Text>> {
  name = decided.name()
  decided.rejected.map(each => [name, "rejected/{name}/{each.file}", each.reason])
}

fn summary_row(decided: Batch) -> List<Text> {
  counts = decided.counts()
  [
    decided.name(),
    time.format(decided.at),
    "{counts.read_in}",
    "{counts.passed}",
    "{counts.flagged}",
    "{counts.rejected}",
  ]
}

// Returns a report's file with a batch's rows at its end. After a crash they may be there already.
pub fn Report.with_rows(self, existing: [u8], rows: Str) -> List<u8> {
  if existing.is_empty() { return concat(["{@columns}\n", rows]) }
  if existing.ends_with(rows) { return existing }
  concat([existing, if existing.ends_with("\n") { "" } else { "\n" }, rows])
}
