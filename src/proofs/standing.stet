// What follows from the claims about standings, for consistency.stet to build on.
part of standing

pub proof fn a_higher_tier_is_never_due_later(lower: Tier, higher: Tier, history: History) {
  require lower.rank <= higher.rank
  claim due_at(higher, history).on <= due_at(lower, history).on
}

pub proof fn no_contract_outranks_the_tier(
  reliance: Reliance,
  history: History,
  contract_months: ContractMonths?,
) {
  claim reliance.due(history, contract_months).on <= due_at(reliance.tier, history).on
}

// No change of interval or reliance hides an overdue review, even one that only comes to light
// afterward, when a late entry or a withdrawal gives the firm another history.
pub proof fn a_late_entry_finds_what_was_overdue(
  was: Standing,
  now: Standing,
  today: Date,
  history: History,
) {
  require now.remembers(was, today)
  claim if Standing { ..was, history }.deadline() is some(owed) and owed.due.on < today {
    is_due_by(Standing { ..now, history }.deadline(), owed.due.on)
  }
}

// Nor does a change of exposures, so long as the one that made the review due, if any, still
// counts.
pub proof fn an_overdue_review_lasts_as_long_as_its_cause(
  was: Standing,
  now: Standing,
  today: Date,
  owed: Deadline,
) {
  require now.remembers(was, today), was.deadline() == owed, owed.due.on < today
  require now.history == History { ..was.history, open_exposure: now.history.open_exposure }
  require owed.due.exposed_to is none
    or now.history.open_exposure is some(open) and open.date <= owed.due.counted_from
  claim is_due_by(now.deadline(), owed.due.on)

  prove is_due_by(Standing { ..was, history: now.history }.deadline(), owed.due.on)

  a_late_entry_finds_what_was_overdue(was, now, today, now.history)
}
