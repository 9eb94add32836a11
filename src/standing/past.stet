// The tiers and intervals that a firm used to have, which may have left a review overdue.
part of standing

// A tier that the firm lost, the day that it did, and its contract's interval then.
pub data Lowering { from: Reliance, on: Date, contract_months: ContractMonths? = none }

// Whether this is from the same tier, and holds every review that the other does.
fn Lowering.replaces(self, other: Lowering) -> Bool {
  @from.tier == other.from.tier
    and @on >= other.on
    and @from.months(@contract_months) <= other.from.months(other.contract_months)
}

// The interval and the reliance that a firm had until this day, when a change to its contract
// lengthened the time between its reviews.
pub data Lengthening { from: ContractMonths?, reliance: Reliance, on: Date }

// Whether this holds every review that the other does.
fn Lengthening.replaces(self, other: Lengthening) -> Bool {
  @on >= other.on and @reliance.months(@from) <= other.reliance.months(other.from)
}

// Returns the periodic review that was overdue by then, if one was.
fn Lengthening.missed(self, history: History) -> Deadline? {
  interval = policy.allowed_interval(@reliance.tier, @from)
  due = periodic_review(try history.last_review, @reliance.tier, interval)
  if due.is_overdue(@on) { Deadline { due, reliance: @reliance } } else { none }
}
