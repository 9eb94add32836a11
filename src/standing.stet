// Where one firm stands, and when that makes its next review due.
part standing/dates, standing/past, standing/saved, standing/specs, proofs/standing

import json { Json }
import time { Date }
import server/store
import ./policy { ContractMonths, Tier }

// Why a firm has its tier. `service` is the most critical of those that rely on it, and `chain` has
// the firms from that service's supplier down to this one.
pub data Reliance { tier: Tier, service: Text, criticality: Tier, chain: List<Text> }

// Returns when a firm that's relied on like this is due for review, under that contract.
pub fn Reliance.due(self, history: History, contract_months: ContractMonths?) -> Due {
  due_at(@tier, history, policy.allowed_interval(@tier, contract_months))
}

// Returns the months between such a firm's periodic reviews.
fn Reliance.months(self, contract_months: ContractMonths?) -> Int {
  policy.allowed_interval(@tier, contract_months) else @tier.months
}

// No deadline is stored. It's worked out from these facts, so it comes out right even when a review
// or an incident is logged late. `reliance` is none while no service relies on the firm.
pub type Standing {
  pub history: History,
  pub readonly reliance: Reliance? = none,
  pub readonly lowerings: List<Lowering> = [],
  pub readonly contract_months: ContractMonths? = none,
  pub readonly lengthenings: List<Lengthening> = [],
}

pub fn Standing.new(recorded_on: Day) -> Standing {
  claim result.history
    == History { recorded_on, last_review: none, open_incident: none, open_exposure: none }
  claim result.reliance is none and result.lowerings.is_empty()
  claim result.contract_months is none and result.lengthenings.is_empty()

  Standing { history: History { recorded_on } }
}

// Losing the last service is a lowering, and a firm never forgets all of those.
pub fn Standing.was_ever_relied_on(self) -> Bool {
  @reliance is not none or not @lowerings.is_empty()
}

// `lowered_on` is set if the review is kept because it was overdue when `reliance` ended. It isn't
// for one that's kept from before a longer interval.
pub data Deadline { due: Due, reliance: Reliance, lowered_on: Date? = none }

// Returns the earliest review that was overdue when one of these intervals ended. In a tie, the
// last of them explains it.
fn first_missed(lengthenings: [Lengthening], history: History) -> Deadline? {
  claim never panics
  claim every past in lengthenings { keeps(result, past.missed(history)) }
  claim if result is some(deadline) {
    any past in lengthenings { past.explains(deadline, history) }
  }

  var earliest: Deadline? = none
  for at, past in lengthenings {
    invariant every done in 0..at { keeps(earliest, lengthenings[done].missed(history)) }

    missed = past.missed(history) else continue
    if earliest is some(found) and found.due.on < missed.due.on { continue }
    earliest = missed
  }

  earliest
}

// Returns the earliest review that the firm owes, or none if it owes none.
pub fn Standing.deadline(self) -> Deadline? {
  claim never panics
  claim if @reliance is some(current) {
    is_due_by(result, current.due(@history, @contract_months).on)
  }

  claim every lowering in @lowerings {
    missed = lowering.from.due(@history, lowering.contract_months).on
    missed >= lowering.on or is_due_by(result, missed)
  }

  claim every past in @lengthenings { keeps(result, past.missed(@history)) }
  claim if result is some(deadline) { @explains(deadline) }

  var earliest =
    @reliance.map(reliance => Deadline { due: reliance.due(@history, @contract_months), reliance })
  for at, lowering in @lowerings {
    invariant every done in 0..at {
      lost = @lowerings[done]
      missed = lost.from.due(@history, lost.contract_months).on
      missed >= lost.on or is_due_by(earliest, missed)
    }

    due = lowering.from.due(@history, lowering.contract_months)
    if not due.is_overdue(lowering.on) { continue }
    if earliest is some(found) {
      wins_a_tie = found.lowered_on is some(on) and on <= lowering.on
      if found.due.on < due.on or (found.due.on == due.on and not wins_a_tie) { continue }
    }

    earliest = Deadline { due, reliance: lowering.from, lowered_on: lowering.on }
  }

  missed = first_missed(@lengthenings, @history) else return earliest
  if earliest is some(found) and found.due.on <= missed.due.on { earliest } else { missed }
}

pub fn Standing.set_reliance(edit self, take reliance: Reliance?, today: Date) {
  claim @reliance == old reliance and @history == old @history
  claim @contract_months == old @contract_months
  claim @remembers(old self, today)

  // A review that's overdue stays due, and no later than it was.
  claim if (old self).deadline() is some(owed) and owed.due.on < today {
    is_due_by(@deadline(), owed.due.on)
  }

  if @reliance is some(from) and (reliance?.tier.rank else 0) < from.tier.rank {
    lowering = Lowering { from, on: today, contract_months: @contract_months }
    @lowerings.retain(earlier => not lowering.replaces(earlier))  // This keeps the list short.
    @lowerings.push(lowering)
  }

  @reliance = reliance
}

pub fn Standing.set_contract_months(edit self, months: ContractMonths?, today: Date) {
  claim self == Standing { ..old self, contract_months: months, lengthenings: @lengthenings }
  claim @remembers(old self, today)

  // A review that's overdue stays due, and no later than it was.
  claim if (old self).deadline() is some(owed) and owed.due.on < today {
    is_due_by(@deadline(), owed.due.on)
  }

  // A firm that no service relies on gains no deadline.
  claim if @reliance is none and (old self).deadline() is none { @deadline() is none }

  from = replace(edit @contract_months, months)
  reliance = @reliance else return
  if reliance.months(months) <= reliance.months(from) { return }

  // Even if no review looks overdue today, a late entry or a withdrawal may show that one was.
  lengthening = Lengthening { from, reliance, on: today }
  @lengthenings.retain(earlier => not lengthening.replaces(earlier))
  @lengthenings.push(lengthening)
}
