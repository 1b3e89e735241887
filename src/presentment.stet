// One time that a check came in, and what became of it.

pub type Verdict = passed | flagged(FlagReason)

pub table FlagReason | message: Str {
  not_returned       | "not returned for insufficient funds since it last passed"
  limit_reached      | "already passed three times"
}

// Which file of which batch showed the check, and when that batch was compared.
pub data Sighting { batch: Int, file: Text, at: Moment }
pub data Presentment { sighting: Sighting, verdict: Verdict, decision: Decision? = none }

// What a clerk did with a flagged item. `number` is that of its record in the journal.
pub data Decision { number: Int, at: Moment, choice: Choice, clerk: Text, note: Text }
pub type Choice = paid | refused

pub fn Presentment.has_passed(self) -> Bool { @verdict is :passed }

// Returns the decision, if a clerk has paid this item.
pub fn Presentment.clerk_payment(self) -> read Decision? {
  if @verdict is :flagged(_) and @decision is some(made) and made.choice is :paid { return made }
  none
}

// A clerk's payment counts as a pass at the time that it was made. A refusal counts for nothing.
pub fn Presentment.counted_at(self) -> Moment { @clerk_payment()?.at else @sighting.at }

pub fn Presentment.is_flagged_since(self, cutoff: Moment) -> Bool {
  not @has_passed() and @sighting.at >= cutoff
}

pub spec fn is_paid(presentment: Presentment) -> Bool {
  presentment.verdict is :passed or (presentment.decision is some(made) and made.choice is :paid)
}

pub spec fn paid_at(presentment: Presentment) -> Moment {
  if presentment.verdict is :passed { return presentment.sighting.at }
  if presentment.decision is some(made) { made.at } else { presentment.sighting.at }
}
