// The rule that says whether a check that has been paid may be paid again. The watch, the open list
// and `--pay` all go by it.
part return_rule_spec

import time
import ./presentment { FlagReason, Presentment, is_paid, paid_at }

const max_passes = 3

pub type ReturnReason = insufficient_funds | other
pub data ReturnNotice { reason: ReturnReason, came: ReturnTime }

// A return with only a date may have come at any time on that day, in UTC.
pub type ReturnTime = at(Moment) | on(time.Date)

// Returns why a copy that came in at `seen_at` can't be paid as well as these, or none if it can.
pub fn obstacle(
  paid: [Presentment],
  notices: [ReturnNotice],
  seen_at: Moment,
  now: Moment,
) -> FlagReason? {
  proved require every each in paid { is_paid(each) }
  claim (result is none) == (paid.size < 3 and has_unused_return(paid, notices, seen_at, now))
  claim (result is some(:limit_reached)) == (paid.size >= 3)

  if paid.size >= max_passes { return :limit_reached }

  if not notices.any(notice => notice.could_allow(paid, seen_at, now)) { return :not_returned }
  used = used_return(paid, notices) else return none
  for notice in notices {
    if notice.could_allow(paid, seen_at, now) and not notice.came.shares_date_with(used) {
      return none
    }
  }

  :not_returned
}

fn ReturnNotice.could_allow(self, paid: [Presentment], seen_at: Moment, now: Moment) -> Bool {
  @counts_for(seen_at, now) and paid.all(each => @fits_between(each.counted_at(), seen_at))
}

// One return can fit both before and after the second payment, by a date or by two rows. So this
// gives the time or date of the one that allowed that payment, unless rows of two days could have.
fn used_return(paid: [Presentment], notices: [ReturnNotice]) -> ReturnTime? {
  proved require every each in paid { is_paid(each) }
  claim every notice in notices {
    (result is some(used) and notice.came.shares_date_with(used)) == is_used(paid, notices, notice)
  }

  // A row with its time is preferred, since that tells it from a later return on the same day.
  timed = notices.first_where(row => row.came is :at(_) and row.could_have_allowed(paid))
  used = (try (timed else notices.first_where(row => row.could_have_allowed(paid)))).came
  has_rival =
    notices.any(row => row.came.day_number() != used.day_number() and row.could_have_allowed(paid))
  if has_rival { none } else { used }
}

// A row with only a date is the same return as any other row of that day.
fn ReturnTime.shares_date_with(self, other: ReturnTime) -> Bool {
  claim result == ((self is :on(_) or other is :on(_)) and not are_two_returns(self, other))

  (self is :on(_) or other is :on(_)) and @day_number() == other.day_number()
}

fn ReturnTime.day_number(self) -> Int {
  match self {
    :at(moment) => moment.micros().floor_div(24h.micros())
    :on(day) => day.day_number()
  }
}

fn ReturnNotice.could_have_allowed(self, paid: [Presentment]) -> Bool {
  proved require every each in paid { is_paid(each) }
  claim result == explains_a_payment(self, paid)

  paid.any(first => paid.any(second => @fits_between(first.counted_at(), second.sighting.at)))
}

// If the clock has been put back, a date can be before the copy and yet not have begun.
fn ReturnNotice.counts_for(self, seen_at: Moment, now: Moment) -> Bool {
  claim result == has_come(self, seen_at, now)

  @reason is :insufficient_funds and match @came {
    :at(moment) => moment <= seen_at
    :on(day) => day.start_of_day() <= min(seen_at, now)
  }
}

// Whether it's for insufficient funds, and may have come after `start` and no later than `end`.
fn ReturnNotice.fits_between(self, start: Moment, end: Moment) -> Bool {
  claim result == may_be_between(self, start, end)

  @reason is :insufficient_funds and match @came {
    :at(moment) => start < moment <= end
    :on(day) => start < end and start - 24h < day.start_of_day() <= end
  }
}
