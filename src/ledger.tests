import tasks
import ./presentment { Choice, Decision }

const rent = Key { routing: "021000021", account: "12345", serial: "70", amount: 950.00 }

with Ledger = Histories.new()

fn day(n: Int) -> Moment { Moment.epoch() + 24h * n }

fn bounced(days: [Int]) -> List<ReturnNotice> {
  days.map(n => ReturnNotice { reason: :insufficient_funds, came: :at(day(n)) })
}

// Presents a check on day n, with a window of ten days.
fn passes_on(n: Int, key: Key = rent, notices: [ReturnNotice] = []) -> Bool {
  Ledger.forget_before(day(n - 10))
  present(key, Sighting { batch: n, file: "scan", at: day(n) }, notices) is :passed
}

test "checks that differ in any field don't match" {
  other = each(
    Key { ..rent, routing: "011401533" },
    Key { ..rent, account: "12346" },
    Key { ..rent, serial: "71" },
    Key { ..rent, amount: 950.01 },
  )
  expect passes_on(1) and passes_on(1, other)
  expect not passes_on(2) and not passes_on(2, other)
}

test "a check is matched to the end of the window, and no longer" {
  later = each(11, 12)
  expect passes_on(1)
  expect passes_on(later) == (later == 12)
}

test "a flagged copy keeps a check within the window" {
  expect [1, 9, 17].map(n => passes_on(n)) == [true, false, false]
}

test "a clerk's payment keeps a check within the window, and a refusal doesn't" {
  expect [1, 3].map(n => passes_on(n)) == [true, false]
  choice: Choice = each(Choice.all)
  var known = Ledger.look_up(rent)
  known.decide(
    1,
    Decision { number: 9, at: day(9), choice, clerk: "Ann", note: "" },
    bounced([2]),
    day(9),
  )
  Ledger.record(rent, known)

  later = each(14, 19, 20)
  expect passes_on(later) == (choice is :refused or later == 20)
}

test "passes from before the window still count toward the three" {
  notices = bounced([2, 10, 18])
  expect [1, 9, 17, 25].map(n => passes_on(n, rent, notices)) == [true, true, true, false]
}

test "of several workers with the same check, exactly one passes it" {
  for n in [1, 3] {
    passed = simulate(only: [], () => tasks.map_index(4, _ => {
      _ = tasks.yield_now()
      passes_on(n, rent, bounced([2]))
    }))

    expect passed.count(has_passed => has_passed) == 1
  }

  expect Ledger.look_up(rent).presentments.size == 8
}
