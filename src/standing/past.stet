// The tiers and intervals that a firm used to have, which may have left a review overdue. Each
// record has the firm's reliance and its contract's interval, as they were until that day.
part of standing

// A tier that the firm lost.
pub data Lowering { reliance: Reliance, contract_months: ContractMonths? = none, until: Date }

// An interval that a change of contract lengthened or cleared. `contract_months` is none only in
// one that an earlier release saved, when a first contract could still undo the raise for sharing.
pub data Lengthening { reliance: Reliance, contract_months: ContractMonths? = none, until: Date }

// Returns the review that was overdue by then, if one was.
fn Lowering.missed(self, history: History) -> Due? {
  due = @reliance.due(history, @contract_months)
  if due.is_overdue(@until) { due } else { none }
}

// The same, but an interval sets only the periodic review.
fn Lengthening.missed(self, history: History) -> Due? {
  interval = policy.allowed_interval(@reliance.tier, @contract_months)
  due = periodic_review(try history.last_review, @reliance.tier, interval)
  if due.is_overdue(@until) { due } else { none }
}

// Whether this keeps every review that the other does, whatever the history turns out to be.
fn Lowering.replaces(self, other: Lowering) -> Bool {
  @reliance.tier == other.reliance.tier
    and @until >= other.until
    and @reliance.months(@contract_months) <= other.reliance.months(other.contract_months)
}

// The same, but the tiers may differ, since a periodic review goes by the months alone.
fn Lengthening.replaces(self, other: Lengthening) -> Bool {
  @until >= other.until
    and @reliance.months(@contract_months) <= other.reliance.months(other.contract_months)
}
