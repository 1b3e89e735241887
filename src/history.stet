// The rules that say whether a presentment passes, or may be paid by a clerk, given the others of
// the same check.
import json { Json }
import time

const max_passes = 3

pub type ReturnReason = insufficient_funds | other
pub data ReturnNotice { reason: ReturnReason, came: ReturnTime }

// A return with only a date may have come at any time on that day, in UTC.
pub type ReturnTime = at(Moment) | on(time.Date)

pub type Verdict = passed | flagged(FlagReason)

pub table FlagReason | message: Str {
  not_returned       | "not returned for insufficient funds since it last passed"
  limit_reached      | "already passed three times"
}

// Which file of which batch showed the check, and when that batch was compared.
pub data Sighting { batch: Int, file: Text, at: Moment }
pub data Presentment { sighting: Sighting, verdict: Verdict, decision: Decision? = none }

// What a clerk did with a flagged item. `number` is that of its record in the journal.
pub data Decision { number: Int, at: Moment, choice: Choice, clerk: Text, note: Text }
pub type Choice = paid | refused

// Why a decision can't be made. Scripts go by the words, so no message has those of another.
pub type Denial = already(Decision) | not_open | limit_reached | not_returned | image_gone

pub Denial is Shown {
  fn text(self) -> LogLine {
    match self {
      :already(made) => "already {made.choice.name} by {made.clerk} at {made.at}"
      :not_open => "not open: no item of that name was flagged within the window"
      :limit_reached => "its check has been paid three times"
      :not_returned =>
        "no return for insufficient funds came between its check's last payment and this copy"
      :image_gone => "its image is gone"
    }
  }
}

pub fn Presentment.has_passed(self) -> Bool { @verdict is :passed }

// Returns the decision, if a clerk has paid this item.
pub fn Presentment.clerk_payment(self) -> read Decision? {
  if @verdict is :flagged(_) and @decision is some(made) and made.choice is :paid { return made }
  none
}

// A clerk's payment counts as a pass at the time that it was made. A refusal counts for nothing.
pub fn Presentment.counted_at(self) -> Moment { @clerk_payment()?.at else @sighting.at }

pub fn Presentment.is_flagged_since(self, cutoff: Moment) -> Bool {
  not @has_passed() and @sighting.at >= cutoff
}

// The presentments of one check, in the order that they were recorded.
pub type History { pub readonly presentments: List<Presentment> }
  // No check is paid more than three times.
  claim @presentments.count(each => {
    each.verdict is :passed or (each.decision is some(made) and made.choice is :paid)
  }) <= 3

pub History is Json

pub fn History.new() -> History { History { presentments: [] } }

// Judges a new presentment of this check, and records it. `notices` are the check's own, in any
// order.
pub fn History.present(edit self, take sighting: Sighting, notices: [ReturnNotice]) -> Verdict {
  claim @presentments
    == old @presentments + [Presentment { sighting: old sighting, verdict: result }]
  claim (result is :passed)
    == may_pass(old @presentments, notices, old sighting.at, old sighting.at)

  // A new check is never held up, and one that never bounced is never paid again.
  claim if (old @presentments).size == 0 { result is :passed }
  claim if (old @presentments).size > 0 and notices.all(notice => notice.reason is :other) {
    result is :flagged(_)
  }

  // The clerk is told of the limit exactly when it has been reached.
  claim (result is :flagged(:limit_reached))
    == ((old @presentments).count(each => is_paid(each)) == 3)

  // No check is paid twice without a return in between.
  claim if is_lawful(old @presentments, notices) { is_lawful(@presentments, notices) }

  verdict = @judge(notices, sighting.at)
  @presentments.push(Presentment { sighting, verdict })
  verdict
}

fn History.judge(self, notices: [ReturnNotice], now: Moment) -> Verdict {
  claim (result is :passed) == may_pass(@presentments, notices, now, now)

  if @presentments.is_empty() { return :passed }
  proof only_payments_matter(@presentments, notices, now, now)
  if obstacle(@paid(), notices, now, now) is some(reason) { :flagged(reason) } else { :passed }
}

// Records a clerk's decision about the presentment at this position, if it may be made. `now` is
// what the clock shows, which is before the decision's own time if the clock has been put back.
pub fn History.decide(
  edit self,
  position: Int,
  take decision: Decision,
  notices: [ReturnNotice],
  now: Moment,
) {
  require 0 <= position < @presentments.size
  require decision.at >= @presentments[position].sighting.at

  // It's made exactly when the item is flagged and undecided, and for a payment, payable.
  claim succeeds == {
    item = (old @presentments)[position]
    item.verdict is :flagged(_)
      and item.decision is none
      and ((old decision).choice is :refused
        or may_pass(old @presentments, notices, item.sighting.at, now))
  }

  // That item gets the decision, and nothing else changes.
  claim if fails { @presentments == old @presentments }
  claim @presentments.size == (old @presentments).size
  claim if succeeds {
    every at, each in old @presentments {
      @presentments[at]
        == if at == position { Presentment { ..each, decision: old decision } } else { each }
    }
  }

  // A check that never bounced is never paid again, and none is twice without a return in between.
  claim if succeeds and (old decision).choice is :paid {
    notices.any(notice => notice.reason is :insufficient_funds)
  }

  claim if is_lawful(old @presentments, notices) { is_lawful(@presentments, notices) }

  item = @presentments[position]
  if item.has_passed() { fail Denial.not_open }
  if item.decision is some(made) { fail Denial.already(made) }
  if decision.choice is :paid
      and obstacle(@paid(), notices, item.sighting.at, now) is some(reason) {
    match reason {
      :limit_reached => fail Denial.limit_reached
      :not_returned => fail Denial.not_returned
    }
  }

  @presentments[position].decision = decision
}

// If the clock has been put back, a payment dated `now` might not use up its return.
pub fn History.time_for_decision(self, now: Moment) -> Moment {
  claim result >= now
  claim every each in @presentments { result >= each.sighting.at }
  claim result == now
    or any each in @presentments { result == each.sighting.at or result == paid_at(each) }

  var latest = now
  for each in @presentments {
    latest = max(latest, max(each.sighting.at, each.counted_at()))
  }

  latest
}

// Returns the passes, and the items that clerks have paid.
pub fn History.paid(self) -> List<Presentment> {
  claim result == @presentments.filter(each => is_paid(each))

  @presentments.filter(each => each.has_passed() or each.clerk_payment() is not none)
}

// Returns why a copy that came in at `seen_at` can't be paid as well as these, or none if it can.
pub fn obstacle(
  paid: [Presentment],
  notices: [ReturnNotice],
  seen_at: Moment,
  now: Moment,
) -> FlagReason? {
  proved require every each in paid { is_paid(each) }
  claim (result is none) == (paid.size < 3 and has_unused_return(paid, notices, seen_at, now))
  claim (result is some(:limit_reached)) == (paid.size >= 3)

  if paid.size >= max_passes { return :limit_reached }

  if not notices.any(notice => notice.could_allow(paid, seen_at, now)) { return :not_returned }
  used = used_return(paid, notices) else return none
  for notice in notices {
    if notice.could_allow(paid, seen_at, now) and not notice.came.shares_date_with(used) {
      return none
    }
  }

  :not_returned
}

fn ReturnNotice.could_allow(self, paid: [Presentment], seen_at: Moment, now: Moment) -> Bool {
  @counts_for(seen_at, now) and paid.all(each => @fits_between(each.counted_at(), seen_at))
}

// One return can fit both before and after the second payment, by a date or by two rows. So this
// gives the time or date of the one that allowed that payment, unless rows of two days could have.
fn used_return(paid: [Presentment], notices: [ReturnNotice]) -> ReturnTime? {
  proved require every each in paid { is_paid(each) }
  claim every notice in notices {
    (result is some(used) and notice.came.shares_date_with(used)) == is_used(paid, notices, notice)
  }

  // A row with its time is preferred, since that tells it from a later return on the same day.
  timed = notices.first_where(row => row.came is :at(_) and row.could_have_allowed(paid))
  used = (try (timed else notices.first_where(row => row.could_have_allowed(paid)))).came
  has_rival =
    notices.any(row => row.came.day_number() != used.day_number() and row.could_have_allowed(paid))
  if has_rival { none } else { used }
}

// A row with only a date is the same return as any other row of that day.
fn ReturnTime.shares_date_with(self, other: ReturnTime) -> Bool {
  claim result == ((self is :on(_) or other is :on(_)) and not are_two_returns(self, other))

  (self is :on(_) or other is :on(_)) and @day_number() == other.day_number()
}

fn ReturnTime.day_number(self) -> Int {
  match self {
    :at(moment) => moment.micros().floor_div(24h.micros())
    :on(day) => day.day_number()
  }
}

fn ReturnNotice.could_have_allowed(self, paid: [Presentment]) -> Bool {
  proved require every each in paid { is_paid(each) }
  claim result == explains_a_payment(self, paid)

  paid.any(first => paid.any(second => @fits_between(first.counted_at(), second.sighting.at)))
}

// If the clock has been put back, a date can be before the copy and yet not have begun.
fn ReturnNotice.counts_for(self, seen_at: Moment, now: Moment) -> Bool {
  claim result == has_come(self, seen_at, now)

  @reason is :insufficient_funds and match @came {
    :at(moment) => moment <= seen_at
    :on(day) => day.start_of_day() <= min(seen_at, now)
  }
}

// Whether it's for insufficient funds, and may have come after `start` and no later than `end`.
fn ReturnNotice.fits_between(self, start: Moment, end: Moment) -> Bool {
  claim result == may_be_between(self, start, end)

  @reason is :insufficient_funds and match @came {
    :at(moment) => start < moment <= end
    :on(day) => start < end and start - 24h < day.start_of_day() <= end
  }
}

pub spec fn is_paid(presentment: Presentment) -> Bool {
  presentment.verdict is :passed or (presentment.decision is some(made) and made.choice is :paid)
}

pub spec fn paid_at(presentment: Presentment) -> Moment {
  if presentment.verdict is :passed { return presentment.sighting.at }
  if presentment.decision is some(made) { made.at } else { presentment.sighting.at }
}

pub spec fn may_pass(
  earlier: [Presentment],
  notices: [ReturnNotice],
  seen_at: Moment,
  now: Moment,
) -> Bool {
  earlier.size == 0
    or (earlier.count(each => is_paid(each)) < 3
      and has_unused_return(earlier, notices, seen_at, now))
}

spec fn has_unused_return(
  earlier: [Presentment],
  notices: [ReturnNotice],
  seen_at: Moment,
  now: Moment,
) -> Bool {
  any notice in notices {
    has_come(notice, seen_at, now)
      and not is_used(earlier, notices, notice)
      and every each in earlier {
        if is_paid(each) { may_be_between(notice, paid_at(each), seen_at) }
      }
  }
}

spec fn has_come(notice: ReturnNotice, seen_at: Moment, now: Moment) -> Bool {
  notice.reason is :insufficient_funds and match notice.came {
    :at(moment) => moment <= seen_at
    :on(day) => day.day_number() <= day_of(seen_at) and day.day_number() <= day_of(now)
  }
}

// Whether this row's return is the only one that could have allowed an earlier payment. Two times
// needn't be compared, since no time is both before that payment and after it.
spec fn is_used(earlier: [Presentment], notices: [ReturnNotice], notice: ReturnNotice) -> Bool {
  (any other in notices { explains_a_payment(other, earlier) }) and every other in notices {
    if explains_a_payment(other, earlier) { notice.came.shares_date_with(other.came) }
  }
}

spec fn explains_a_payment(notice: ReturnNotice, earlier: [Presentment]) -> Bool {
  any first in earlier {
    any second in earlier {
      is_paid(first)
        and is_paid(second)
        and may_be_between(notice, paid_at(first), second.sighting.at)
    }
  }
}

// Whether a return for insufficient funds came between each pair of payments. A clerk may pay an
// item after a later presentment has been paid.
pub spec fn is_lawful(presentments: [Presentment], notices: [ReturnNotice]) -> Bool {
  every j in 0..presentments.size {
    every i in 0..j {
      (first, second) = (presentments[i], presentments[j])
      if is_paid(first) and is_paid(second) {
        is_returned_between(notices, paid_at(first), paid_at(second))
          or (first.verdict is :flagged(_)
            and is_returned_between(notices, paid_at(second), paid_at(first)))
      }
    }
  }
}

spec fn is_returned_between(notices: [ReturnNotice], start: Moment, end: Moment) -> Bool {
  any notice in notices { may_be_between(notice, start, end) }
}

spec fn may_be_between(notice: ReturnNotice, start: Moment, end: Moment) -> Bool {
  notice.reason is :insufficient_funds and start < end and match notice.came {
    :at(moment) => start < moment and moment <= end
    :on(day) => day_of(start) <= day.day_number() <= day_of(end)
  }
}

spec fn day_of(moment: Moment) -> Int { moment.micros().floor_div(86_400_000_000) }

pub proof fn only_payments_matter(
  earlier: [Presentment],
  notices: [ReturnNotice],
  seen_at: Moment,
  now: Moment,
) {
  claim has_unused_return(earlier.filter(each => is_paid(each)), notices, seen_at, now)
    == has_unused_return(earlier, notices, seen_at, now)

  paid = earlier.filter(each => is_paid(each))
  prove every notice in notices {
    explains_a_payment(notice, paid) == explains_a_payment(notice, earlier)
  }
}

// What follows from `may_pass`, by which the watch, the open list and a payment all go.

// A third payment never shares its return with the second, however many rows give it.
pub proof fn no_return_is_used_twice(
  earlier: [Presentment],
  notices: [ReturnNotice],
  seen_at: Moment,
  now: Moment,
  first: Presentment,
  second: Presentment,
) {
  require every each in earlier { each.sighting.at <= paid_at(each) }
  require earlier.has(first) and earlier.has(second) and is_paid(first) and is_paid(second)
  require is_returned_between(notices, paid_at(first), second.sighting.at)

  claim if may_pass(earlier, notices, seen_at, now) {
    any before in notices {
      any after in notices {
        are_two_returns(before.came, after.came)
          and may_be_between(before, paid_at(first), second.sighting.at)
          and may_be_between(after, paid_at(second), seen_at)
      }
    }
  }
}

// Nothing but another day, or another time, tells one return from another.
spec fn are_two_returns(one: ReturnTime, other: ReturnTime) -> Bool {
  match (one, other) {
    (:at(first), :at(second)) => first != second
    (:on(first), :on(second)) => first.day_number() != second.day_number()
    (:at(moment), :on(day)) | (:on(day), :at(moment)) => day_of(moment) != day.day_number()
  }
}

pub proof fn no_date_counts_early(
  earlier: [Presentment],
  notices: [ReturnNotice],
  seen_at: Moment,
  now: Moment,
) {
  require earlier.size > 0
  require every notice in notices {
    notice.reason is :other or (notice.came is :on(day) and min(seen_at, now) < day.start_of_day())
  }

  claim not may_pass(earlier, notices, seen_at, now)
}

// Where every return has a time, nothing matters but that one came in between.
pub proof fn times_need_only_be_in_order(
  earlier: [Presentment],
  notices: [ReturnNotice],
  seen_at: Moment,
  now: Moment,
) {
  require every each in earlier { each.sighting.at <= paid_at(each) }
  require earlier.size > 0
  require every notice in notices { notice.came is :at(_) }

  claim may_pass(earlier, notices, seen_at, now)
    == (earlier.count(each => is_paid(each)) < 3 and any notice in notices {
      notice.reason is :insufficient_funds
        and notice.came is :at(moment)
        and moment <= seen_at
        and every each in earlier {
          if is_paid(each) { paid_at(each) < moment }
        }
    })
}
