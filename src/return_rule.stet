// The rule that says whether a check that has been paid may be paid again. The watch, the open list
// and `--pay` all go by it. README.md gives it under "When a check may be paid again", and the
// numbers below are those of its list.
part return_rule_spec

import time
import ./presentment { FlagReason, Presentment, is_paid, paid_at }

const max_payments = 3

pub type ReturnReason = insufficient_funds | other
pub data ReturnNotice { reason: ReturnReason, came: ReturnTime }

// A return with only a date may have come at any time on that day, in UTC.
pub type ReturnTime = at(Moment) | on(time.Date)

// Returns why a copy that came in at `seen_at` can't be paid as well as these, or none if it can.
pub fn obstacle(
  paid: [Presentment],
  notices: [ReturnNotice],
  seen_at: Moment,
  now: Moment,
) -> FlagReason? {
  proved require every each in paid { is_paid(each) }
  claim (result is none) == (paid.size < 3 and has_unused_return(paid, notices, seen_at, now))
  claim (result is some(:limit_reached)) == (paid.size >= 3)

  // 1. The check has been paid fewer than three times.
  if paid.size >= max_payments { return :limit_reached }

  // 2. It has a return that fits this copy. This has a search of its own so that a plain duplicate,
  // which stops here, is spared the several searches of step 3.
  if not notices.any(notice => notice.fits_copy(paid, seen_at, now)) { return :not_returned }

  // 3. One that fits hasn't been used.
  used = used_return(paid, notices) else return none
  has_another = notices.any(notice => {
    notice.fits_copy(paid, seen_at, now) and not notice.came.is_same_by_date(used)
  })

  if has_another { none } else { :not_returned }
}

// Whether it's for insufficient funds, and may have come after the check's last payment and no
// later than the copy.
fn ReturnNotice.fits_copy(self, paid: [Presentment], seen_at: Moment, now: Moment) -> Bool {
  claim result
    == (has_come(self, seen_at, now)
      and every each in paid { may_be_between(self, each.counted_at(), seen_at) })

  (earliest, latest) = @came.span()
  @reason is :insufficient_funds
    and earliest <= seen_at
    and paid.all(each => each.counted_at() < min(latest, seen_at))
    // If the clock has been put back, a date can be before the copy and yet not have begun.
    and (@came is :at(_) or earliest <= now)
}

// Returns the time or date of the return that allowed the second payment, since a date on the day
// of that payment may also fit the third. It's none if no row could have allowed that payment, or
// if rows of two days could have, which leaves one to spare.
fn used_return(paid: [Presentment], notices: [ReturnNotice]) -> ReturnTime? {
  proved require every each in paid { is_paid(each) }
  claim every notice in notices {
    (result is some(used) and notice.came.is_same_by_date(used)) == is_used(paid, notices, notice)
  }

  // A row with its time is preferred, since that tells it from a later return on the same day.
  timed = notices.first_where(row => row.came is :at(_) and row.fits_second_payment(paid))
  used = (try (timed else notices.first_where(row => row.fits_second_payment(paid)))).came
  has_spare =
    notices.any(row => row.came.day_number() != used.day_number() and row.fits_second_payment(paid))
  prove any row in notices { row.came == used and explains_a_payment(row, paid) }
  prove every row in notices {
    if explains_a_payment(row, paid) {
      (used is :at(_) or row.came is :on(_))
        and (has_spare or row.came.day_number() == used.day_number())
    }
  }

  if has_spare { none } else { used }
}

// Whether it's for insufficient funds, and may have come after the first payment and no later than
// the copy that was paid second. `paid` is in the order that the copies came in, and a clerk may
// have paid them in another, so each order is tried.
fn ReturnNotice.fits_second_payment(self, paid: [Presentment]) -> Bool {
  proved require every each in paid { is_paid(each) }
  claim result == explains_a_payment(self, paid)

  (earliest, latest) = @came.span()
  @reason is :insufficient_funds and paid.any(second => {
    came_back = second.sighting.at
    earliest <= came_back and paid.any(first => first.counted_at() < min(latest, came_back))
  })
}

// A date alone is the same return as any other row of its day. This is false for two times, which
// needn't be compared: a time that was used is before a payment, and so fits no later copy.
fn ReturnTime.is_same_by_date(self, other: ReturnTime) -> Bool {
  claim result == are_one_by_date(self, other)

  (self is :on(_) or other is :on(_)) and @day_number() == other.day_number()
}

// Returns the earliest and the latest that the return may have come. A date lasts until the next
// midnight, so it may follow a payment that was made at any moment of its day.
fn ReturnTime.span(self) -> (Moment, Moment) {
  match self {
    :at(moment) => (moment, moment)
    :on(day) => {
      midnight = day.start_of_day()
      (midnight, midnight + 24h)
    }
  }
}

fn ReturnTime.day_number(self) -> Int {
  match self {
    :at(moment) => moment.micros().floor_div(24h.micros())
    :on(day) => day.day_number()
  }
}
