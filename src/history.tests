import time
import ./presentment { Choice }
import ./return_rule { ReturnReason }

const unreturned: Verdict = :flagged(:not_returned)

fn hour(n: Int) -> Moment { Moment.epoch() + 1h * n }

fn bounced(hours: [Int]) -> List<ReturnNotice> {
  hours.map(n => ReturnNotice { reason: :insufficient_funds, came: :at(hour(n)) })
}

fn History.present_at(edit self, n: Int, notices: [ReturnNotice]) -> Verdict {
  @present(Sighting { batch: n, file: "scan", at: hour(n) }, notices)
}

// Presents one check at each of these hours.
fn presented(hours: [Int], notices: [ReturnNotice] = []) -> History {
  var history = History.new()
  for n in hours { _ = history.present_at(n, notices) }
  history
}

fn verdicts(hours: [Int], notices: [ReturnNotice]) -> List<Verdict> {
  presented(hours, notices).presentments.map(each => each.verdict)
}

test "without a return, only the first presentment passes" {
  expect verdicts([1, 2, 3], []) == [:passed, unreturned, unreturned]
}

test "a returned check comes back twice, and no more" {
  expect verdicts([1, 3, 5, 7], bounced([6, 2, 4]))
    == [:passed, :passed, :passed, :flagged(:limit_reached)]
}

test "a flagged copy doesn't use up a pass or a return" {
  expect verdicts([1, 2, 4, 5, 7], bounced([3, 6]))
    == [:passed, unreturned, :passed, unreturned, :passed]
}

test "two returns after one pass allow one more" {
  expect verdicts([1, 4, 5], bounced([2, 3])) == [:passed, :passed, unreturned]
}

test "a return for another reason allows nothing" {
  expect verdicts([1, 3], [ReturnNotice { reason: :other, came: :at(hour(2)) }])
    == [:passed, unreturned]
}

test "a return from before the pass, or dated in the future, allows nothing" {
  expect verdicts([1, 3], bounced([each(0, 1, 4, 1_000_000)])) == [:passed, unreturned]
}

test "a return at the very time of a presentment is used once" {
  expect verdicts([1, 2, 2, 3], bounced([2])) == [:passed, :passed, unreturned, unreturned]
}

test "a clock that's put back doesn't let a return be used again" {
  expect verdicts([1, 5, 3, 4], bounced([2, 4])) == [:passed, :passed, unreturned, unreturned]
}

fn made_at(n: Int, choice: Choice = :paid) -> Decision {
  Decision { number: n, at: hour(n), choice, clerk: "Ann", note: "" }
}

// Decides while the clock shows the decision's own time.
fn History.decide_on_time(edit self, position: Int, decision: Decision, notices: [ReturnNotice]) {
  @decide(position, decision, notices, decision.at)
}

test "a payment needs a return after the last one, and no later than the item" {
  var history = presented([1, 3])
  expect history.decide_on_time(1, made_at(5), bounced([0, 1, 4])) fails :not_returned
  history.decide_on_time(1, made_at(5), bounced([each(2, 3)]))
  expect history.paid().size == 2
}

test "a payment uses up every return to the time that it's made" {
  var history = presented([1, 3, 5])
  notices = bounced([2, 4, 6, 8])
  history.decide_on_time(1, made_at(6), notices)
  expect history.decide_on_time(2, made_at(7), notices) fails :not_returned
  expect [7, 9].map(n => history.present_at(n, notices)) == [unreturned, :passed]
}

test "passes and payments count together toward the three" {
  notices = bounced([2, 5, 7])
  var history = presented([1, 3])
  history.decide_on_time(1, made_at(4), notices)
  expect [6, 8].map(n => history.present_at(n, notices)) == [:passed, :flagged(:limit_reached)]
  expect history.decide_on_time(3, made_at(9), notices) fails :limit_reached
  history.decide_on_time(3, made_at(9, :refused), [])
}

test "a decision is final, and a refusal leaves the return for another copy" {
  var history = presented([1, 3])
  first = made_at(4, each(Choice.all))
  history.decide_on_time(1, first, bounced([2]))
  expect history.decide_on_time(1, made_at(5, each(Choice.all)), bounced([2])) fails :already(_)
  expect history.presentments[1].decision == first
  expect (history.present_at(6, bounced([2])) is :passed) == (first.choice is :refused)
}

test "an item that passed can't be decided" {
  var history = presented([1])
  expect history.decide_on_time(0, made_at(3, each(Choice.all)), bounced([2])) fails :not_open
}

expect [2, 6].map(n => presented([1, 5, 3]).time_for_decision(hour(n))) == [hour(5), hour(6)]

// Day 0 has the hours 0 to 23.
fn bounced_on(days: [Int], reason: ReturnReason = :insufficient_funds) -> List<ReturnNotice> {
  days.map(n => ReturnNotice { reason, came: :on(time.date(hour(24 * n))) })
}

test "a date allows a copy from the day of the last payment to the day that the copy came in" {
  day = each(0..5)
  expect (verdicts([each(24, 47), each(72, 95)], bounced_on([day]))[1] is :passed)
    == (1 <= day <= 3)
}

test "a date for another reason allows nothing" {
  expect verdicts([1, 3], bounced_on([0], :other)) == [:passed, unreturned]
}

test "one date allows one more pass, on its day or later" {
  expect verdicts([each(1, 25), 26, each(26, 27, 50)], bounced_on([1]))
    == [:passed, :passed, unreturned]
}

test "a date can follow the second pass, if another return could have allowed that pass" {
  other = each(bounced_on([0]), bounced([2]))
  notices = each(other + bounced_on([1]), bounced_on([1]) + other)
  expect verdicts([1, 26, 27, 28], notices) == [:passed, :passed, :passed, :flagged(:limit_reached)]
}

test "a date and any other row of its day allow one more pass between them" {
  other = each(bounced_on([1]), bounced([26]), bounced([27]), bounced([25, 26]), bounced([27, 28]))
  notices = each(other + bounced_on([1]), bounced_on([1]) + other)
  expect verdicts([1, 26, 27, 28], notices) == [:passed, :passed, unreturned, unreturned]
}

test "a return that couldn't have allowed the second pass doesn't free the date that did" {
  other =
    each(bounced([24]), bounced([29]), bounced_on([0]), bounced_on([2]), bounced_on([1], :other))
  expect verdicts([25, 26, 27], other + bounced_on([1])) == [:passed, :passed, unreturned]
}

test "no date comes between a payment and a copy that came in with it or before it" {
  notices = bounced_on([0, 0, 0])
  expect verdicts([2, each(1, 2)], notices) == [:passed, unreturned]

  var history = presented([1, 2, 3])
  history.decide_on_time(1, made_at(4), notices)
  expect history.decide_on_time(2, made_at(5), notices) fails :not_returned
}

test "a clerk's payment uses up the date that allowed it, whatever came after the item" {
  notices = bounced_on([0]) + each(bounced([]), bounced([3]))
  var history = presented([1, 2])
  history.decide_on_time(1, made_at(4), notices)
  expect history.present_at(5, notices) == unreturned
  expect history.decide_on_time(2, made_at(6), notices) fails :not_returned
}

test "a date can follow a clerk's payment on that day, of an item from an earlier one" {
  var history = presented([1, 3])
  history.decide_on_time(1, made_at(26), bounced([2]))
  expect history.present_at(27, each(bounced([2]), bounced([])) + bounced_on([1])) == :passed
}

test "a date waits for its day, even for an item from before the clock was put back" {
  var history = presented([1, 50])
  expect history.decide(1, made_at(50), bounced_on([1]), hour(24) - 1us) fails :not_returned
  history.decide(1, made_at(50), bounced_on([1]), hour(24))
}

// Four days, in steps of eight hours, so that ties and midnights are common.
type Shift = Int where 0 <= it < 12
type Act = lands(Shift) | pays_latest(Shift) | keys_time(Shift) | keys_date(Shift)
type Acts = List<Act> where it.size <= 14

// A row is the hours at which its return may have come. A date has those of every row of its day.
fn is_one_return(row: [Int], other: [Int]) -> Bool { row.any(n => other.has(n)) }

// Tries each hour at which each return may have come, with no return in two of the gaps.
fn can_fill(gaps: [(Int, Int)], returns: [List<Int>]) -> Bool {
  (start, end) = gaps.first() else return true
  for hours in returns {
    others = returns.filter(other => not is_one_return(hours, other))
    if hours.any(n => start < n <= end) and can_fill(gaps[1..], others) { return true }
  }

  false
}

test "with any dates, times and clock, each payment has a return of its own" (acts: Acts) {
  var history = presented([0]), notices = List<ReturnNotice>()
  var returns = List<List<Int>>(), gaps = List<(Int, Int)>(), last_paid = 0
  var open_item: Int? = none
  for act in acts {
    match act {
      :keys_time(shift) => {
        notices += bounced([8 * shift])
        returns.push([8 * shift])
      }
      :keys_date(shift) => {
        day = shift / 3
        notices += bounced_on([day])
        returns.push(List.filled_by(24, n => 24 * day + n))
      }
      :lands(shift) => {
        now = 8 * shift
        wanted = gaps + [(last_paid, now)]
        passes = gaps.size < 2 and can_fill(wanted, returns)
        expect (history.present_at(now, notices) is :passed) == passes
        open_item = if passes { none } else { now }
        if passes { (gaps, last_paid) = (wanted, now) }
      }
      :pays_latest(shift) => {
        seen = open_item else continue
        now = max(seen, 8 * shift)
        wanted = gaps + [(last_paid, seen)]
        position = history.presentments.size - 1
        if gaps.size < 2 and can_fill(wanted, returns) {
          history.decide_on_time(position, made_at(now), notices)
          (gaps, last_paid, open_item) = (wanted, now, none)
        } else {
          expect history.decide_on_time(position, made_at(now), notices) fails :not_returned
            | :limit_reached
        }
      }
    }
  }
}

test "whichever rows give the returns around a midnight, each payment has one of its own" {
  var notices = List<ReturnNotice>(), returns = List<List<Int>>()
  for day in [0, 1, 1] {
    if each(true, false) {
      notices += bounced_on([day])
      returns.push(List.filled_by(24, n => 24 * day + n))
    }
  }

  for n in [23, 24, 26, 28] {
    if each(true, false) {
      notices += bounced([n])
      returns.push([n])
    }
  }

  if each(true, false) { notices.reverse() }
  for (first, second, third) in [
    (1, 23, 29),
    (1, 25, 27),
    (1, 27, 50),
    (24, 27, 29),
    (25, 26, 27),
  ] {
    expect (verdicts([first, second, third], notices) == [:passed, :passed, :passed])
      == can_fill([(first, second), (second, third)], returns)
  }
}
