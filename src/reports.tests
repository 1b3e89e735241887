import ./batch { Rejection }
import ./history { History }
import ./presentment { Sighting }
import ./return_rule { ReturnNotice }

fn hour(n: Int) -> Moment { Moment.epoch() + 1h * n }

// Each presentment is a batch's number, which is also its hour, and a file.
fn check(serial: Str, presentments: [(Int, Str)]) -> Compared {
  var history = History.new()
  for (number, file) in presentments {
    _ = history.present(Sighting { batch: number, file, at: hour(number) }, [])
  }

  Compared { key: Key { routing: "021000021", account: "12345", serial, amount: 9.50 }, history }
}

fn third_batch() -> Batch {
  Batch {
    number: 3,
    at: hour(3),
    compared: [check("70", [(1, "a"), (2, "b"), (3, "c"), (3, "d")]), check("71", [(3, "e")])],
    rejected: [Rejection { file: "f, g", reason: "the header has no serial" }],
  }
}

test "flagged items are listed below the presentments that they match" {
  start = "1970-01-01_000003,'021000021,12345,70,9.50"
  why = "not returned for insufficient funds since it last passed"
  rows = csv.rows(review_csv(third_batch()), ',')
  expect rows.map(row => row.join(",")) == [
    "{start},passed earlier,1970-01-01T01:00:00.000Z,passed/1970-01-01_000001/a,",
    "{start},flagged earlier,1970-01-01T02:00:00.000Z,flagged/1970-01-01_000002/b,{why}",
    "{start},REVIEW,1970-01-01T03:00:00.000Z,flagged/1970-01-01_000003/c,{why}",
    "{start},REVIEW,1970-01-01T03:00:00.000Z,flagged/1970-01-01_000003/d,{why}",
  ]
}

test "no file name can hide a row of the review list, or forge one" (name: Text) {
  file = "{name}{each("", "\n", `"`, ",REVIEW,", "\r=1")}"
  batch = Batch { ..third_batch(), compared: [check("70", [(1, file), (3, file)])] }
  rows = csv.rows(review_csv(batch), ',')
  expect rows.map(row => (row.size, row[5])) == [(9, "passed earlier"), (9, "REVIEW")]
}

test "a check that passes isn't listed, even if a copy of it was flagged before" {
  var history = check("70", [(1, "a"), (2, "b")]).history
  bounce = ReturnNotice { reason: :insufficient_funds, came: :at(hour(2)) }
  expect history.present(Sighting { batch: 3, file: "c", at: hour(3) }, [bounce]) == :passed
  batch = Batch { ..third_batch(), compared: [Compared { ..check("70", []), history }] }
  expect review_csv(batch) == ""
}

expect rejected_csv(third_batch())
  == "1970-01-01_000003,\"rejected/1970-01-01_000003/f, g\",the header has no serial\n"

expect summary_csv(third_batch()) == "1970-01-01_000003,1970-01-01T03:00:00.000Z,4,1,2,1\n"

test "rows are added once, and on a line of their own" {
  before = each("batch,file,reason\n1,a,x\n", "batch,file,reason\n1,a,x")
  after = Report.rejected.with_rows(before, "2,b,y\n")
  expect after == "batch,file,reason\n1,a,x\n2,b,y\n".bytes
  expect Report.rejected.with_rows(after, "2,b,y\n") == after
}
