// Where one firm stands, and when that makes its next review due.
part standing/dates, standing/past, standing/saved, standing/specs, proofs/standing

import json { Json }
import time { Date }
import server/store
import ./policy { ContractMonths, Tier }

// Why a firm has its tier. `service` is the most critical of those that rely on it, and `chain` has
// the firms from that service's supplier down to this one.
pub data Reliance { tier: Tier, service: Text, criticality: Tier, chain: List<Text> }

// Returns when a firm that's relied on like this is due for review, under that contract.
pub fn Reliance.due(self, history: History, contract_months: ContractMonths?) -> Due {
  due_at(@tier, history, policy.allowed_interval(@tier, contract_months))
}

// Returns the months between such a firm's periodic reviews.
fn Reliance.months(self, contract_months: ContractMonths?) -> Int {
  policy.allowed_interval(@tier, contract_months) else @tier.months
}

// No deadline is stored. It's worked out from these facts, so it comes out right even when a review
// or an incident is logged late. `reliance` is none while no service relies on the firm.
pub type Standing {
  pub history: History,
  pub readonly reliance: Reliance? = none,
  pub readonly lowerings: List<Lowering> = [],
  pub readonly contract_months: ContractMonths? = none,
  pub readonly lengthenings: List<Lengthening> = [],
}

pub fn Standing.new(recorded_on: Day) -> Standing {
  claim result.history
    == History { recorded_on, last_review: none, open_incident: none, open_exposure: none }
  claim result.reliance is none and result.lowerings.is_empty()
  claim result.contract_months is none and result.lengthenings.is_empty()

  Standing { history: History { recorded_on } }
}

// Losing the last service is a lowering, and a firm never forgets all of those.
pub fn Standing.was_ever_relied_on(self) -> Bool {
  @reliance is not none or not @lowerings.is_empty()
}

// `lowered_on` is set if the review is kept because it was overdue when `reliance` ended. It isn't
// for one that's kept from before a longer interval.
pub data Deadline { due: Due, reliance: Reliance, lowered_on: Date? = none }

// A review that the firm owes, which may be the one to show as its deadline.
data Owed { due: Due, reliance: read Reliance, source: Source }

type Source = current_tier | lost_tier(Date) | old_interval

// The earliest comes first. In a tie that's today's tier, then the lost tiers from the latest day
// back, and then the old intervals.
fn Owed.order(self) -> (Date, Int, Int) {
  match @source {
    :current_tier => (@due.on, 0, 0)
    :lost_tier(until) => (@due.on, 1, -until.day_number())
    :old_interval => (@due.on, 2, 0)
  }
}

// If the order leaves them tied, `newer` wins.
fn first_of(take older: Owed?, take newer: Owed) -> Owed? {
  if older is some(found) and found.order() < newer.order() { older } else { newer }
}

fn Owed.deadline(take self) -> Deadline {
  lowered_on = if @source is :lost_tier(until) { some(until) } else { none }
  Deadline { due: @due, reliance: @reliance, lowered_on }
}

// Returns the earliest review that the firm owes, or none if it owes none.
pub fn Standing.deadline(self) -> Deadline? {
  claim never panics
  claim if @reliance is some(current) {
    is_due_by(result, current.due(@history, @contract_months).on)
  }

  claim every past in @lowerings {
    missed = past.reliance.due(@history, past.contract_months).on
    missed >= past.until or is_due_by(result, missed)
  }

  claim every past in @lengthenings {
    if past.missed(@history) is some(due) { is_due_by(result, due.on) }
  }

  claim if result is some(deadline) { @explains(deadline) }

  var first: Owed? = none
  if @reliance is some(reliance) {
    first = Owed { due: reliance.due(@history, @contract_months), reliance, source: :current_tier }
  }

  spec by_current_tier = first?.due.on
  for at, past in @lowerings {
    invariant if by_current_tier is some(day) { is_owed_by(first, day) }
    invariant if first is some(owed) { @explains(owed.deadline()) }
    invariant every done in 0..at {
      lost = @lowerings[done]
      missed = lost.reliance.due(@history, lost.contract_months).on
      missed >= lost.until or is_owed_by(first, missed)
    }

    due = past.missed(@history) else continue
    first = first_of(first, Owed { due, reliance: past.reliance, source: :lost_tier(past.until) })
  }

  spec by_any_tier = first?.due.on
  for at, past in @lengthenings {
    invariant if by_any_tier is some(day) { is_owed_by(first, day) }
    invariant if first is some(owed) { @explains(owed.deadline()) }
    invariant every done in 0..at {
      if @lengthenings[done].missed(@history) is some(due) { is_owed_by(first, due.on) }
    }

    due = past.missed(@history) else continue
    first = first_of(first, Owed { due, reliance: past.reliance, source: :old_interval })
  }

  (try first).deadline()
}

pub fn Standing.set_reliance(edit self, take reliance: Reliance?, today: Date) {
  claim @reliance == old reliance and @history == old @history
  claim @contract_months == old @contract_months
  claim @remembers(old self, today)

  // A review that's overdue stays due, and no later than it was.
  claim if (old self).deadline() is some(owed) and owed.due.on < today {
    is_due_by(@deadline(), owed.due.on)
  }

  if @reliance is some(previous) and (reliance?.tier.rank else 0) < previous.tier.rank {
    lowering = Lowering { reliance: previous, contract_months: @contract_months, until: today }
    @lowerings.retain(earlier => not lowering.replaces(earlier))  // This keeps the list short.
    @lowerings.push(lowering)
  }

  @reliance = reliance
}

pub fn Standing.set_contract_months(edit self, months: ContractMonths?, today: Date) {
  claim self == Standing { ..old self, contract_months: months, lengthenings: @lengthenings }
  claim @remembers(old self, today)

  // A review that's overdue stays due, and no later than it was.
  claim if (old self).deadline() is some(owed) and owed.due.on < today {
    is_due_by(@deadline(), owed.due.on)
  }

  // A firm that no service relies on gains no deadline.
  claim if @reliance is none and (old self).deadline() is none { @deadline() is none }

  previous = replace(edit @contract_months, months)
  reliance = @reliance else return
  if reliance.months(months) <= reliance.months(previous) { return }

  // Even if no review looks overdue today, a late entry or a withdrawal may show that one was.
  lengthening = Lengthening { reliance, contract_months: previous, until: today }
  @lengthenings.retain(earlier => not lengthening.replaces(earlier))
  @lengthenings.push(lengthening)
}
