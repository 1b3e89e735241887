// One check's history, to which each presentment is added with its verdict.
import json { Json }
import ./denial { Denial }
import ./presentment { Decision, Presentment, Sighting, Verdict, is_paid, paid_at }
import ./return_rule { ReturnNotice, is_lawful, may_pass, obstacle, only_payments_matter }

// The presentments of one check, in the order that they were recorded.
pub type History { pub readonly presentments: List<Presentment> }
  // No check is paid more than three times.
  claim @presentments.count(each => {
    each.verdict is :passed or (each.decision is some(made) and made.choice is :paid)
  }) <= 3

pub History is Json

pub fn History.new() -> History { History { presentments: [] } }

// Judges a new presentment of this check, and records it. `notices` are the check's own, in any
// order.
pub fn History.present(edit self, take sighting: Sighting, notices: [ReturnNotice]) -> Verdict {
  claim @presentments
    == old @presentments + [Presentment { sighting: old sighting, verdict: result }]
  claim (result is :passed)
    == may_pass(old @presentments, notices, old sighting.at, old sighting.at)

  // A new check is never held up, and one that never bounced is never paid again.
  claim if (old @presentments).size == 0 { result is :passed }
  claim if (old @presentments).size > 0 and notices.all(notice => notice.reason is :other) {
    result is :flagged(_)
  }

  // The clerk is told of the limit exactly when it has been reached.
  claim (result is :flagged(:limit_reached))
    == ((old @presentments).count(each => is_paid(each)) == 3)

  // No check is paid twice without a return in between.
  claim if is_lawful(old @presentments, notices) { is_lawful(@presentments, notices) }

  verdict = @judge(notices, sighting.at)
  @presentments.push(Presentment { sighting, verdict })
  verdict
}

fn History.judge(self, notices: [ReturnNotice], now: Moment) -> Verdict {
  claim (result is :passed) == may_pass(@presentments, notices, now, now)

  if @presentments.is_empty() { return :passed }
  proof only_payments_matter(@presentments, notices, now, now)
  if obstacle(@paid(), notices, now, now) is some(reason) { :flagged(reason) } else { :passed }
}

// Records a clerk's decision about the presentment at this position, if it may be made. `now` is
// what the clock shows, which is before the decision's own time if the clock has been put back.
pub fn History.decide(
  edit self,
  position: Int,
  take decision: Decision,
  notices: [ReturnNotice],
  now: Moment,
) {
  require 0 <= position < @presentments.size
  require decision.at >= @presentments[position].sighting.at

  // It's made exactly when the item is flagged and undecided, and for a payment, payable.
  claim succeeds == {
    item = (old @presentments)[position]
    item.verdict is :flagged(_)
      and item.decision is none
      and ((old decision).choice is :refused
        or may_pass(old @presentments, notices, item.sighting.at, now))
  }

  // That item gets the decision, and nothing else changes.
  claim if fails { @presentments == old @presentments }
  claim @presentments.size == (old @presentments).size
  claim if succeeds {
    every at, each in old @presentments {
      @presentments[at]
        == if at == position { Presentment { ..each, decision: old decision } } else { each }
    }
  }

  // A check that never bounced is never paid again, and none is twice without a return in between.
  claim if succeeds and (old decision).choice is :paid {
    notices.any(notice => notice.reason is :insufficient_funds)
  }

  claim if is_lawful(old @presentments, notices) { is_lawful(@presentments, notices) }

  item = @presentments[position]
  if item.has_passed() { fail Denial.not_open }
  if item.decision is some(made) { fail Denial.already(made) }
  if decision.choice is :paid
      and obstacle(@paid(), notices, item.sighting.at, now) is some(reason) {
    match reason {
      :limit_reached => fail Denial.limit_reached
      :not_returned => fail Denial.not_returned
    }
  }

  @presentments[position].decision = decision
}

// If the clock has been put back, a payment dated `now` might not use up its return.
pub fn History.time_for_decision(self, now: Moment) -> Moment {
  claim result >= now
  claim every each in @presentments { result >= each.sighting.at }
  claim result == now
    or any each in @presentments { result == each.sighting.at or result == paid_at(each) }

  var latest = now
  for each in @presentments {
    latest = max(latest, max(each.sighting.at, each.counted_at()))
  }

  latest
}

// Returns the passes, and the items that clerks have paid.
pub fn History.paid(self) -> List<Presentment> {
  claim result == @presentments.filter(each => is_paid(each))

  @presentments.filter(each => each.has_passed() or each.clerk_payment() is not none)
}
