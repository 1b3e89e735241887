// The rule for returns as the claims state it, and what follows from it. None of this is run.
part of return_rule

pub spec fn may_pass(
  earlier: [Presentment],
  notices: [ReturnNotice],
  seen_at: Moment,
  now: Moment,
) -> Bool {
  earlier.size == 0
    or (earlier.count(each => is_paid(each)) < 3
      and has_unused_return(earlier, notices, seen_at, now))
}

spec fn has_unused_return(
  earlier: [Presentment],
  notices: [ReturnNotice],
  seen_at: Moment,
  now: Moment,
) -> Bool {
  any notice in notices {
    has_come(notice, seen_at, now)
      and not is_used(earlier, notices, notice)
      and every each in earlier {
        if is_paid(each) { may_be_between(notice, paid_at(each), seen_at) }
      }
  }
}

spec fn has_come(notice: ReturnNotice, seen_at: Moment, now: Moment) -> Bool {
  notice.reason is :insufficient_funds and match notice.came {
    :at(moment) => moment <= seen_at
    :on(day) => day.day_number() <= day_of(seen_at) and day.day_number() <= day_of(now)
  }
}

// Whether this row's return is the only one that could have allowed an earlier payment. Two times
// needn't be compared, since no time is both before that payment and after it.
spec fn is_used(earlier: [Presentment], notices: [ReturnNotice], notice: ReturnNotice) -> Bool {
  (any other in notices { explains_a_payment(other, earlier) }) and every other in notices {
    if explains_a_payment(other, earlier) { are_one_by_date(notice.came, other.came) }
  }
}

spec fn are_one_by_date(one: ReturnTime, other: ReturnTime) -> Bool {
  (one is :on(_) or other is :on(_)) and not are_two_returns(one, other)
}

spec fn explains_a_payment(notice: ReturnNotice, earlier: [Presentment]) -> Bool {
  any first in earlier {
    any second in earlier {
      is_paid(first)
        and is_paid(second)
        and may_be_between(notice, paid_at(first), second.sighting.at)
    }
  }
}

// Whether a return for insufficient funds came between each pair of payments. A clerk may pay an
// item after a later presentment has been paid.
pub spec fn is_lawful(presentments: [Presentment], notices: [ReturnNotice]) -> Bool {
  every j in 0..presentments.size {
    every i in 0..j {
      (first, second) = (presentments[i], presentments[j])
      if is_paid(first) and is_paid(second) {
        is_returned_between(notices, paid_at(first), paid_at(second))
          or (first.verdict is :flagged(_)
            and is_returned_between(notices, paid_at(second), paid_at(first)))
      }
    }
  }
}

spec fn is_returned_between(notices: [ReturnNotice], start: Moment, end: Moment) -> Bool {
  any notice in notices { may_be_between(notice, start, end) }
}

spec fn may_be_between(notice: ReturnNotice, start: Moment, end: Moment) -> Bool {
  notice.reason is :insufficient_funds and start < end and match notice.came {
    :at(moment) => start < moment and moment <= end
    :on(day) => day_of(start) <= day.day_number() <= day_of(end)
  }
}

spec fn day_of(moment: Moment) -> Int { moment.micros().floor_div(86_400_000_000) }

pub proof fn only_payments_matter(
  earlier: [Presentment],
  notices: [ReturnNotice],
  seen_at: Moment,
  now: Moment,
) {
  claim has_unused_return(earlier.filter(each => is_paid(each)), notices, seen_at, now)
    == has_unused_return(earlier, notices, seen_at, now)

  paid = earlier.filter(each => is_paid(each))
  prove every notice in notices {
    explains_a_payment(notice, paid) == explains_a_payment(notice, earlier)
  }
}

// What follows from `may_pass`, by which the watch, the open list and a payment all go.

// A third payment never shares its return with the second, however many rows give it.
pub proof fn no_return_is_used_twice(
  earlier: [Presentment],
  notices: [ReturnNotice],
  seen_at: Moment,
  now: Moment,
  first: Presentment,
  second: Presentment,
) {
  require every each in earlier { each.sighting.at <= paid_at(each) }
  require earlier.has(first) and earlier.has(second) and is_paid(first) and is_paid(second)
  require is_returned_between(notices, paid_at(first), second.sighting.at)

  claim if may_pass(earlier, notices, seen_at, now) {
    any before in notices {
      any after in notices {
        are_two_returns(before.came, after.came)
          and may_be_between(before, paid_at(first), second.sighting.at)
          and may_be_between(after, paid_at(second), seen_at)
      }
    }
  }
}

// Nothing but another day, or another time, tells one return from another.
spec fn are_two_returns(one: ReturnTime, other: ReturnTime) -> Bool {
  match (one, other) {
    (:at(first), :at(second)) => first != second
    (:on(first), :on(second)) => first.day_number() != second.day_number()
    (:at(moment), :on(day)) | (:on(day), :at(moment)) => day_of(moment) != day.day_number()
  }
}

pub proof fn no_date_counts_early(
  earlier: [Presentment],
  notices: [ReturnNotice],
  seen_at: Moment,
  now: Moment,
) {
  require earlier.size > 0
  require every notice in notices {
    notice.reason is :other or (notice.came is :on(day) and min(seen_at, now) < day.start_of_day())
  }

  claim not may_pass(earlier, notices, seen_at, now)
}

// Where every return has a time, nothing matters but that one came in between.
pub proof fn times_need_only_be_in_order(
  earlier: [Presentment],
  notices: [ReturnNotice],
  seen_at: Moment,
  now: Moment,
) {
  require every each in earlier { each.sighting.at <= paid_at(each) }
  require earlier.size > 0
  require every notice in notices { notice.came is :at(_) }

  claim may_pass(earlier, notices, seen_at, now)
    == (earlier.count(each => is_paid(each)) < 3 and any notice in notices {
      notice.reason is :insufficient_funds
        and notice.came is :at(moment)
        and moment <= seen_at
        and every each in earlier {
          if is_paid(each) { paid_at(each) < moment }
        }
    })
}
