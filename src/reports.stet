// The rows that a batch adds to each of the clerk's CSV files, and the list of open items.
import csv
import time
import ./batch { Batch, Compared, Reviewed, first_location, location }
import ./checks { Key }
import ./history { Presentment }
import ./open_items { OpenItem }

pub table Report | columns: Str {
  review         | "batch,routing,account,serial,amount,status,seen_at,file,reason"
  rejected       | "batch,file,reason"
  batches        | "batch,compared_at,read,passed,flagged,rejected"
  decisions      | "decided_at,decision,by,item,routing,account,serial,amount,file,note"
}

pub fn Report.rows(self, decided: Batch) -> Text {
  claim if self is :review { result == @as_csv(review_list(decided)) }

  rows = match self {
    :review => review_list(decided)
    :rejected => rejected_rows(decided)
    :batches => if decided.reviewed() is none { [summary_row(decided)] } else { [] }
    :decisions => if decided.reviewed() is some(reviewed) { [decision_row(reviewed)] } else { [] }
  }

  @as_csv(rows)
}

fn Report.as_csv(self, rows: [List<Text>]) -> Text {
  claim csv.Writer.write_row.calls.size == rows.size
  claim every row in rows { csv.Writer.write_row(_, row) called }

  // A spreadsheet would drop a routing number's leading zero, and round a long account number.
  var writer = csv.Writer.for_people(',', column_formats(self), line_ending: :lf)
  for row in rows { writer.write_row(row) }
  writer.take_text()
}

fn column_formats(report: Report) -> List<csv.ColumnFormat> {
  match report {
    :review => [:general, :words, :words, :words]
    :decisions => [:general, :general, :general, :general, :words, :words, :words]
    :rejected | :batches => []
  }
}

fn review_list(decided: Batch) -> List<List<Text>> {
  // Each flagged item has a row, right below those of all the earlier presentments of its check.
  claim every check in decided.compared {
    if has_flagged(decided, check) {
      any top in 0..result.size { shows_history(result, top, decided, check) }
    }
  }

  // As many rows are marked for review as the batch flagged.
  claim result.count(row => is_marked(row))
    == decided.presented().count(each => each.verdict is :flagged(_))

  var rows = List<List<Text>>()
  spec var tops = List<Int>()
  for done, check in decided.compared {
    invariant tops.size == done
    invariant every at in 0..done {
      0 <= tops[at] <= rows.size
        and if has_flagged(decided, decided.compared[at]) {
          shows_history(rows, tops[at], decided, decided.compared[at])
        }
    }

    invariant rows.count(row => is_marked(row))
      == batch.presented_in(decided.number, decided.compared[..done])
        .count(each => each.verdict is :flagged(_))

    spec tops = tops + [rows.size]
    rows.append(review_rows(decided, check))
  }

  rows
}

// If the batch flagged this check, lists all of its presentments, oldest first. So a flagged item
// matches the rows above it, and many copies in one batch don't each repeat the others.
fn review_rows(decided: Batch, check: Compared) -> List<List<Text>> {
  claim if has_flagged(decided, check) {
    result.size == check.history.presentments.size and shows_history(result, 0, decided, check)
  } else {
    result.size == 0
  }

  claim result.count(row => is_marked(row))
    == batch.presented_in(decided.number, [check]).count(each => each.verdict is :flagged(_))

  all = check.history.presentments
  if not all.any(each => needs_review(decided, each)) { return [] }
  all.map(each => review_row(decided, check.key, each))
}

fn review_row(decided: Batch, key: Key, presentment: Presentment) -> List<Text> {
  claim shows(result, decided, key, presentment)

  [
    decided.name(),
    key.routing,
    key.account,
    key.serial,
    key.amount.text(),
    status(decided, presentment),
    time.format(presentment.sighting.at),
    location(presentment),
    if presentment.verdict is :flagged(reason) { reason.message } else { "" },
  ]
}

fn needs_review(decided: Batch, presentment: Presentment) -> Bool {
  decided.includes(presentment) and not presentment.has_passed()
}

fn status(decided: Batch, presentment: Presentment) -> Text {
  if needs_review(decided, presentment) { return "REVIEW" }
  if presentment.decision is some(made) { return "{made.choice.name} by clerk" }
  "{batch.outcome_of(presentment).name} earlier"
}

fn rejected_rows(decided: Batch) -> List<List<Text>> {
  name = decided.name()
  decided.rejected.map(each => [name, "rejected/{name}/{each.file}", each.reason])
}

fn summary_row(decided: Batch) -> List<Text> {
  counts = decided.counts()
  [
    decided.name(),
    time.format(decided.at),
    "{counts.read_in}",
    "{counts.passed}",
    "{counts.flagged}",
    "{counts.rejected}",
  ]
}

fn decision_row(reviewed: Reviewed) -> List<Text> {
  Reviewed { key, presentment, decision } = reviewed
  [
    time.format(decision.at),
    decision.choice.name,
    decision.clerk,
    first_location(presentment),
    key.routing,
    key.account,
    key.serial,
    key.amount.text(),
    location(presentment),
    decision.note,
  ]
}

// The check's numbers are in the same columns as on the review list, and are written the same way.
pub fn open_list(items: [OpenItem]) -> Text {
  rows = Report.review.as_csv(items.map(item => open_row(item)))
  "item,routing,account,serial,amount,seen_at,payments,payable\n{rows}"
}

fn open_row(item: OpenItem) -> List<Text> {
  [
    first_location(item.presentment),
    item.key.routing,
    item.key.account,
    item.key.serial,
    item.key.amount.text(),
    time.format(item.presentment.sighting.at),
    "{item.payments}",
    if item.is_payable { "yes" } else { "no" },
  ]
}

// Returns a report's file with a batch's rows at its end. After a crash they may be there already.
pub fn Report.with_rows(self, existing: [u8], rows: Str) -> List<u8> {
  // The rows that were there are kept.
  claim result.starts_with(existing) and result.ends_with(rows)

  if existing.is_empty() { return concat(["{@columns}\n", rows]) }
  if existing.ends_with(rows) { return existing }
  concat([existing, if existing.ends_with("\n") { "" } else { "\n" }, rows])
}

spec fn is_flagged_by(decided: Batch, presentment: Presentment) -> Bool {
  presentment.sighting.batch == decided.number and presentment.verdict is :flagged(_)
}

spec fn has_flagged(decided: Batch, check: Compared) -> Bool {
  check.history.presentments.any(each => is_flagged_by(decided, each))
}

spec fn is_marked(row: [Text]) -> Bool { row.size == 9 and row[5] == "REVIEW" }

// Whether the rows from `top` on have one for each of the check's presentments, in order.
spec fn shows_history(rows: [List<Text>], top: Int, decided: Batch, check: Compared) -> Bool {
  all = check.history.presentments
  0 <= top <= rows.size - all.size
    and every at, each in all { shows(rows[top + at], decided, check.key, each) }
}

spec fn shows(row: [Text], decided: Batch, key: Key, presentment: Presentment) -> Bool {
  row.size == 9
    and row[1] == key.routing
    and row[2] == key.account
    and row[3] == key.serial
    and row[4] == fixed_point_text(key.amount.units, 2)
    and is_marked(row) == is_flagged_by(decided, presentment)
    and row[7].starts_with(if history.is_paid(presentment) { "passed/" } else { "flagged/" })
    and row[7].ends_with("/{presentment.sighting.file}")
}
