// The rule that says whether a presentment passes, given the earlier ones of the same check.
import json { Json }

const max_passes = 3

pub type ReturnReason = insufficient_funds | other
pub data ReturnNotice { reason: ReturnReason, at: Moment }

pub type Verdict = passed | flagged(FlagReason)

pub table FlagReason | message: Str {
  not_returned       | "not returned for insufficient funds since it last passed"
  limit_reached      | "already passed three times"
}

// Which file of which batch showed the check, and when that batch was compared.
pub data Sighting { batch: Int, file: Text, at: Moment }
pub data Presentment { sighting: Sighting, verdict: Verdict }

pub fn Presentment.has_passed(self) -> Bool { @verdict is :passed }

pub fn Presentment.is_flagged_since(self, cutoff: Moment) -> Bool {
  not @has_passed() and @sighting.at >= cutoff
}

// The presentments of one check, in the order that they were recorded.
pub type History { pub readonly presentments: List<Presentment> }
  // No check is paid more than three times.
  claim @presentments.count(each => each.verdict is :passed) <= 3

pub History is Json

pub fn History.new() -> History { History { presentments: [] } }

// Judges a new presentment of this check, and records it. `notices` are the check's own, in any
// order.
pub fn History.present(edit self, take sighting: Sighting, notices: [ReturnNotice]) -> Verdict {
  claim @presentments
    == old @presentments + [Presentment { sighting: old sighting, verdict: result }]
  claim (result is :passed) == may_pass(old @presentments, notices, old sighting.at)

  // A new check is never held up, and one that never bounced is never paid again.
  claim if (old @presentments).size == 0 { result is :passed }
  claim if (old @presentments).size > 0 and notices.all(notice => notice.reason is :other) {
    result is :flagged(_)
  }

  // The clerk is told of the limit exactly when it has been reached.
  claim (result is :flagged(:limit_reached))
    == ((old @presentments).count(each => each.verdict is :passed) == 3)

  // No check is paid twice without a return in between.
  claim if is_lawful(old @presentments, notices) { is_lawful(@presentments, notices) }

  verdict = @judge(notices, sighting.at)
  @presentments.push(Presentment { sighting, verdict })
  verdict
}

fn History.judge(self, notices: [ReturnNotice], now: Moment) -> Verdict {
  if @presentments.is_empty() { return :passed }
  if obstacle(@paid(), notices, now) is some(reason) { :flagged(reason) } else { :passed }
}

pub fn History.paid(self) -> List<Presentment> { @presentments.filter(each => each.has_passed()) }

// Returns why a copy that came in at `seen_at` can't be paid as well as these, or none if it can.
pub fn obstacle(paid: [Presentment], notices: [ReturnNotice], seen_at: Moment) -> FlagReason? {
  if paid.size >= max_passes { return :limit_reached }

  // A return is used up by the next payment, since it's then no longer later than all of them.
  is_returned = notices.any(notice => {
    notice.reason is :insufficient_funds
      and notice.at <= seen_at
      and paid.all(each => each.sighting.at < notice.at)
  })

  if is_returned { none } else { :not_returned }
}

pub spec fn may_pass(earlier: [Presentment], notices: [ReturnNotice], now: Moment) -> Bool {
  earlier.size == 0
    or (earlier.count(each => each.verdict is :passed) < 3 and any notice in notices {
      notice.reason is :insufficient_funds and notice.at <= now and every each in earlier {
        if each.verdict is :passed { each.sighting.at < notice.at }
      }
    })
}

// Whether a return for insufficient funds came between each pair of passes.
pub spec fn is_lawful(presentments: [Presentment], notices: [ReturnNotice]) -> Bool {
  every j in 0..presentments.size {
    every i in 0..j {
      if presentments[i].verdict is :passed and presentments[j].verdict is :passed {
        any notice in notices {
          notice.reason is :insufficient_funds
            and presentments[i].sighting.at < notice.at <= presentments[j].sighting.at
        }
      }
    }
  }
}
