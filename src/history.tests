const unreturned: Verdict = :flagged(:not_returned)

fn hour(n: Int) -> Moment { Moment.epoch() + 1h * n }

fn bounced(hours: [Int]) -> List<ReturnNotice> {
  hours.map(n => ReturnNotice { reason: :insufficient_funds, at: hour(n) })
}

// Presents one check at each of these hours.
fn verdicts(hours: [Int], notices: [ReturnNotice]) -> List<Verdict> {
  var history = History.new()
  hours.map(n => history.present(Sighting { batch: n, file: "scan", at: hour(n) }, notices))
}

test "without a return, only the first presentment passes" {
  expect verdicts([1, 2, 3], []) == [:passed, unreturned, unreturned]
}

test "a returned check comes back twice, and no more" {
  expect verdicts([1, 3, 5, 7], bounced([6, 2, 4]))
    == [:passed, :passed, :passed, :flagged(:limit_reached)]
}

test "a flagged copy doesn't use up a pass or a return" {
  expect verdicts([1, 2, 4, 5, 7], bounced([3, 6]))
    == [:passed, unreturned, :passed, unreturned, :passed]
}

test "two returns after one pass allow one more" {
  expect verdicts([1, 4, 5], bounced([2, 3])) == [:passed, :passed, unreturned]
}

test "a return for another reason allows nothing" {
  expect verdicts([1, 3], [ReturnNotice { reason: :other, at: hour(2) }]) == [:passed, unreturned]
}

test "a return from before the pass, or dated in the future, allows nothing" {
  expect verdicts([1, 3], bounced([each(0, 1, 4, 1_000_000)])) == [:passed, unreturned]
}

test "a return at the very time of a presentment is used once" {
  expect verdicts([1, 2, 2, 3], bounced([2])) == [:passed, :passed, unreturned, unreturned]
}

test "a clock that's put back doesn't let a return be used again" {
  expect verdicts([1, 5, 3, 4], bounced([2, 4])) == [:passed, :passed, unreturned, unreturned]
}
