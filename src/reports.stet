// The rows that a batch or a decision adds to each of the clerk's CSV files, and the list of open
// items.
import csv
import time
import ./batch { Batch, Compared, outcome_of, presented_in }
import ./checks { Key }
import ./image_place { ImagePlace, current_place, first_place }
import ./journal_record { DecidedItem }
import ./open_items { OpenItem }
import ./presentment { Presentment, is_paid }

pub table Report | columns: Str {
  review         | "batch,routing,account,serial,amount,status,seen_at,file,reason"
  rejected       | "batch,file,reason"
  batches        | "batch,compared_at,read,passed,flagged,rejected"
  decisions      | "decided_at,decision,by,item,routing,account,serial,amount,file,note"
}

pub fn review_csv(batch: Batch) -> Text {
  claim result == Report.review.as_csv(review_list(batch))

  Report.review.as_csv(review_list(batch))
}

pub fn rejected_csv(batch: Batch) -> Text { Report.rejected.as_csv(rejected_rows(batch)) }
pub fn summary_csv(batch: Batch) -> Text { Report.batches.as_csv([summary_row(batch)]) }

pub fn decision_csv(decided: DecidedItem) -> Text {
  Report.decisions.as_csv([decision_row(decided)])
}

fn Report.as_csv(self, rows: [List<Text>]) -> Text {
  claim csv.Writer.write_row.calls.size == rows.size
  claim every row in rows { csv.Writer.write_row(_, row) called }

  // A spreadsheet would drop a routing number's leading zero, and round a long account number.
  var writer = csv.Writer.for_people(',', column_formats(self), line_ending: :lf)
  for row in rows { writer.write_row(row) }
  writer.take_text()
}

fn column_formats(report: Report) -> List<csv.ColumnFormat> {
  match report {
    :review => [:general, :words, :words, :words]
    :decisions => [:general, :general, :general, :general, :words, :words, :words]
    :rejected | :batches => []
  }
}

fn review_list(batch: Batch) -> List<List<Text>> {
  // Each flagged item has a row, right below those of all the earlier presentments of its check.
  claim every check in batch.compared {
    if has_flagged(batch, check) {
      any top in 0..result.size { shows_history(result, top, batch, check) }
    }
  }

  // As many rows are marked for review as the batch flagged.
  claim result.count(row => is_marked(row))
    == batch.presented().count(each => each.verdict is :flagged(_))

  var rows = List<List<Text>>()
  spec var tops = List<Int>()
  for done, check in batch.compared {
    invariant tops.size == done
    invariant every at in 0..done {
      0 <= tops[at] <= rows.size
        and if has_flagged(batch, batch.compared[at]) {
          shows_history(rows, tops[at], batch, batch.compared[at])
        }
    }

    invariant rows.count(row => is_marked(row))
      == presented_in(batch.number, batch.compared[..done])
        .count(each => each.verdict is :flagged(_))

    spec tops = tops + [rows.size]
    rows.append(review_rows(batch, check))
  }

  rows
}

// If the batch flagged this check, lists all of its presentments, oldest first. So a flagged item
// matches the rows above it, and many copies in one batch don't each repeat the others.
fn review_rows(batch: Batch, check: Compared) -> List<List<Text>> {
  claim if has_flagged(batch, check) {
    result.size == check.history.presentments.size and shows_history(result, 0, batch, check)
  } else {
    result.size == 0
  }

  claim result.count(row => is_marked(row))
    == presented_in(batch.number, [check]).count(each => each.verdict is :flagged(_))

  all = check.history.presentments
  if not all.any(each => needs_review(batch, each)) { return [] }
  all.map(each => review_row(batch, check.key, each))
}

fn review_row(batch: Batch, key: Key, presentment: Presentment) -> List<Text> {
  claim shows(result, batch, key, presentment)

  [
    batch.name(),
    key.routing,
    key.account,
    key.serial,
    key.amount.text(),
    status(batch, presentment),
    time.format(presentment.sighting.at),
    current_place(presentment).relative(),
    if presentment.verdict is :flagged(reason) { reason.message } else { "" },
  ]
}

fn needs_review(batch: Batch, presentment: Presentment) -> Bool {
  batch.includes(presentment) and not presentment.has_passed()
}

fn status(batch: Batch, presentment: Presentment) -> Text {
  if needs_review(batch, presentment) { return "REVIEW" }
  if presentment.decision is some(made) { return "{made.choice.name} by clerk" }
  "{outcome_of(presentment).name} earlier"
}

fn rejected_rows(batch: Batch) -> List<List<Text>> {
  name = batch.name()
  batch.rejected.map(each => {
    [name, ImagePlace { outcome: :rejected, record: name, file: each.file }.relative(), each.reason]
  })
}

fn summary_row(batch: Batch) -> List<Text> {
  counts = batch.counts()
  [
    batch.name(),
    time.format(batch.at),
    "{counts.read_in}",
    "{counts.passed}",
    "{counts.flagged}",
    "{counts.rejected}",
  ]
}

fn decision_row(decided: DecidedItem) -> List<Text> {
  DecidedItem { key, item, decision, .. } = decided
  [
    time.format(decision.at),
    decision.choice.name,
    decision.clerk,
    first_place(item).relative(),
    key.routing,
    key.account,
    key.serial,
    key.amount.text(),
    current_place(item).relative(),
    decision.note,
  ]
}

// The check's numbers are in the same columns as on the review list, and are written the same way.
pub fn open_list(items: [OpenItem]) -> Text {
  rows = Report.review.as_csv(items.map(item => open_row(item)))
  "item,routing,account,serial,amount,seen_at,payments,payable\n{rows}"
}

fn open_row(item: OpenItem) -> List<Text> {
  [
    first_place(item.presentment).relative(),
    item.key.routing,
    item.key.account,
    item.key.serial,
    item.key.amount.text(),
    time.format(item.presentment.sighting.at),
    "{item.payments}",
    if item.is_payable { "yes" } else { "no" },
  ]
}

// Returns a report's file with a record's rows at its end. After a crash they may be there already.
pub fn Report.with_rows(self, existing: [u8], rows: Str) -> List<u8> {
  // The rows that were there are kept.
  claim result.starts_with(existing) and result.ends_with(rows)

  if existing.is_empty() { return concat(["{@columns}\n", rows]) }
  if existing.ends_with(rows) { return existing }
  concat([existing, if existing.ends_with("\n") { "" } else { "\n" }, rows])
}

spec fn is_flagged_by(batch: Batch, presentment: Presentment) -> Bool {
  presentment.sighting.batch == batch.number and presentment.verdict is :flagged(_)
}

spec fn has_flagged(batch: Batch, check: Compared) -> Bool {
  check.history.presentments.any(each => is_flagged_by(batch, each))
}

spec fn is_marked(row: [Text]) -> Bool { row.size == 9 and row[5] == "REVIEW" }

// Whether the rows from `top` on have one for each of the check's presentments, in order.
spec fn shows_history(rows: [List<Text>], top: Int, batch: Batch, check: Compared) -> Bool {
  all = check.history.presentments
  0 <= top <= rows.size - all.size
    and every at, each in all { shows(rows[top + at], batch, check.key, each) }
}

spec fn shows(row: [Text], batch: Batch, key: Key, presentment: Presentment) -> Bool {
  row.size == 9
    and row[1] == key.routing
    and row[2] == key.account
    and row[3] == key.serial
    and row[4] == fixed_point_text(key.amount.units, 2)
    and is_marked(row) == is_flagged_by(batch, presentment)
    and row[7].starts_with(if is_paid(presentment) { "passed/" } else { "flagged/" })
    and row[7].ends_with("/{presentment.sighting.file}")
}
