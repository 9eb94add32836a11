// Users read each firm's standing and count, which are worked out from the other tables. This says
// when they're right. `State.rules` has the proof that they always are.
import time
import ./entries
import ./fallout
import ./logbook
import ./policy { Tier }
import ./register { Register }
import ./standing { Day, Due, is_due_by, Standing }
import ./state { State }

// Whether what users read is right for the stored services, links and logs.
pub spec fn is_in_step(state: State) -> Bool {
  opaque
  has_every_firm(state)
    and is_traced(state)
    and follows_the_log(state)
    and follows_the_contracts(state)
}

pub proof fn a_new_server_is_in_step() { claim is_in_step(State {}) and has_no_stray_log(State {}) }

// No service relies on a firm that's due for review later than that service requires, or than the
// next tier up does if three or more services share the firm.
pub proof fn no_firm_is_reviewed_too_seldom(state: State, service: Text, firm: Text, tier: Tier) {
  require is_in_step(state), register.of(state).relies(service, firm)
  claim if state.services.row(service) is some(user)
      and (tier == user.criticality
        or (tier.rank == user.criticality.rank + 1 and register.of(state).count(firm) >= 3)) {
    state.standings.row(firm) is some(found)
      and is_due_by(found.deadline(), standing.due_at(tier, found.history).on)
  }

  if state.standings.row(firm) is some(found) and found.reliance is some(reliance) {
    standing.no_contract_outranks_the_tier(reliance, found.history, found.contract_months)
    if tier.rank <= reliance.tier.rank {
      standing.a_higher_tier_is_never_due_later(tier, reliance.tier, found.history)
    }
  }
}

// Nor is such a firm due later than its contract says, once it has been reviewed.
pub proof fn no_firm_is_due_after_its_contract(state: State, service: Text, firm: Text) {
  require is_in_step(state), state.services.row(service) is not none
  require register.of(state).relies(service, firm)
  claim if state.firms.row(firm)?.contract_months is some(months)
      and state.standings.row(firm) is some(found)
      and found.history.last_review is some(reviewed) {
    reviewed.plus_months(months) is some(end) and is_due_by(found.deadline(), end)
  }
}

// Whether every firm has the tier, the chain and the count that the stored links call for, and no
// service relies on anything else.
pub spec fn is_traced(state: State) -> Bool {
  every id: Text { has_traced(state, register.of(state), id) }
}

pub spec fn has_traced(state: State, stored: Register, id: Text) -> Bool {
  stored.rates(id, state.standings.row(id)?.reliance, state.service_counts.row(id) else 0)
}

// Whether each firm has a standing and a count, and nothing else has.
pub spec fn has_every_firm(state: State) -> Bool {
  every id: Text {
    is_firm = state.firms.row(id) is not none
    (state.standings.row(id) is not none) == is_firm
      and (state.service_counts.row(id) is not none) == is_firm
  }
}

// Whether each firm's deadlines count from the days that its log gives.
pub spec fn follows_the_log(state: State) -> Bool {
  every id: Text {
    if state.standings.row(id) is some(firm) { logbook.sums_up(state.log, id, firm.history) }
  }
}

// Whether each firm's deadlines go by the interval that's recorded for it.
pub spec fn follows_the_contracts(state: State) -> Bool {
  every id: Text {
    state.standings.row(id)?.contract_months == state.firms.row(id)?.contract_months
  }
}

// Whether every entry is about a firm that's recorded, so that a new firm starts with none.
pub spec fn has_no_stray_log(state: State) -> Bool {
  every firm: Text, id: Text {
    state.log.row((firm, id)) is none or state.firms.row(firm) is not none
  }
}

// Whether a change has kept the day that each firm was recorded, and has noted each tier that fell
// today and no other. The tiers that a firm has lost are therefore ones that it really had, and so
// is an old interval that it remembers.
pub spec fn keeps_the_past(before: State, after: State, today: Day) -> Bool {
  opaque
  every id: Text {
    if after.standings.row(id) is some(firm) {
      was = before.standings.row(id) else Standing(today)
      firm.history.recorded_on == was.history.recorded_on and firm.remembers(was, today)
    }
  }
}

// Whether a change to a firm's interval has left every tier, count and exposure as it was, and all
// that any other firm's deadline is worked out from.
pub spec fn confines_intervals(before: State, after: State) -> Bool {
  every id: Text {
    if before.firms.row(id)?.contract_months != after.firms.row(id)?.contract_months {
      moves_only_edited_firms(before, after) and every other: Text {
        other == id or before.firms.row(other) == after.firms.row(other)
      }
    }
  }
}

pub spec fn moves_only_edited_firms(before: State, after: State) -> Bool {
  opaque
  identical(after.exposures, before.exposures)
    and identical(after.follow_ups, before.follow_ups)
    and every id: Text {
      (was, now) = (before.standings.row(id), after.standings.row(id))
      now?.reliance == was?.reliance
        and (after.service_counts.row(id) else 0) == (before.service_counts.row(id) else 0)
        and (now == was or before.firms.row(id) != after.firms.row(id))
    }
}

// Whether the firm has a tier, or has lost one.
spec fn has_had_a_tier(state: State, id: Text) -> Bool {
  state.standings.row(id) is some(firm) and (firm.reliance is not none or firm.lowerings.size > 0)
}

pub proof fn a_firm_that_is_relied_on_has_had_a_tier(state: State, service: Text, firm: Text) {
  require is_in_step(state), state.services.row(service) is not none
  require register.of(state).relies(service, firm)

  claim has_had_a_tier(state, firm)
}

// Whether each firm that has had a tier is still recorded, as of the same day, and still shows it.
// With the lemma above, a firm that a service has ever relied on therefore stays for good.
pub spec fn keeps_firms_relied_on(before: State, after: State) -> Bool {
  opaque
  every id: Text {
    if has_had_a_tier(before, id) {
      after.firms.row(id) is not none
        and has_had_a_tier(after, id)
        and after.standings.row(id)?.history.recorded_on
          == before.standings.row(id)?.history.recorded_on
    }
  }
}

// Whether each review that was overdue is still due, and no later, unless that firm's log changed,
// or the subcontractor's incident that made it due was withdrawn.
pub spec fn keeps_overdue_reviews(before: State, after: State, today: Day) -> Bool {
  opaque
  every id: Text {
    if before.standings.row(id)?.deadline() is some(owed)
        and owed.due.on < today
        and has_same_log(before, after, id)
        and not withdraws_its_cause(before, after, id, owed.due) {
      is_due_by(after.standings.row(id)?.deadline(), owed.due.on)
    }
  }
}

spec fn withdraws_its_cause(before: State, after: State, firm: Text, due: Due) -> Bool {
  firm.size <= Size.max_items()
    and due.exposed_to is some(id)
    and before.exposures.row((firm, id)) is some(exposure)
    and after.log.row((exposure.source, id))?.withdrawn is not none
}

spec fn has_same_log(before: State, after: State, firm: Text) -> Bool {
  every id: Text {
    logbook.entry_at(before.log, firm, id) == logbook.entry_at(after.log, firm, id)
  }
}

// Whether each incident that was open still counts toward its firm's deadline, unless the change
// withdrew it, or logged a review that can have looked at it.
pub spec fn keeps_unseen_incidents(before: State, after: State) -> Bool {
  opaque
  every firm: Text, id: Text {
    if logbook.open_incident_at(before.log, firm, id) is some(day)
        and is_left_unseen(before, after, firm, id) {
      after.standings.row(firm)?.history.open_incident is some(first) and first <= day
    }
  }
}

// Whether this entry still stands, and every new review took place before it was logged and doesn't
// name it.
spec fn is_left_unseen(before: State, after: State, firm: Text, id: Text) -> Bool {
  incident = logbook.entry_at(before.log, firm, id) else return false
  logbook.entry_at(after.log, firm, id) == incident and every other: Text {
    if new_review_at(before, after, firm, other) is some(review) {
      review.date < time.date(incident.logged.at) and not review.names(id)
    }
  }
}

spec fn new_review_at(before: State, after: State, firm: Text, id: Text) -> entries.Review? {
  if logbook.entry_at(before.log, firm, id) == logbook.entry_at(after.log, firm, id) { return none }
  if logbook.fact_at(after.log, firm, id) is some(:review(review)) { some(review) } else { none }
}

pub spec fn logs_no_legacy_review(before: State, after: State) -> Bool {
  opaque
  every firm: Text, id: Text {
    if new_review_at(before, after, firm, id) is some(review) { not review.is_legacy }
  }
}

// Whether a change has only removed firms that owed no review.
pub spec fn removes_no_deadline(before: State, after: State) -> Bool {
  every id: Text {
    if before.firms.row(id) is not none and after.firms.row(id) is none {
      before.standings.row(id)?.deadline() is none
    }
  }
}

pub spec fn removes_no_firm_relied_on(before: State, after: State) -> Bool {
  every id: Text {
    if before.firms.row(id) is not none and after.firms.row(id) is none {
      not has_had_a_tier(before, id)
    }
  }
}

pub proof fn no_change_forgets_a_reliance(before: State, after: State, today: Day) {
  about keeps_the_past(before, after, today)

  require is_in_step(before), is_in_step(after)
  require keeps_the_past(before, after, today), removes_no_firm_relied_on(before, after)

  claim keeps_firms_relied_on(before, after)
}

pub proof fn no_change_erases_an_overdue_review(before: State, after: State, today: Day) {
  about keeps_overdue_reviews(before, after, today)

  require is_in_step(before), is_in_step(after)
  require keeps_the_past(before, after, today), removes_no_deadline(before, after)
  require fallout.is_tracked(before), fallout.is_tracked(after)
  require fallout.exposes_no_others(before, after, today)

  claim keeps_overdue_reviews(before, after, today)

  prove every id: Text {
    if before.standings.row(id) is some(was)
        and after.standings.row(id) is some(now)
        and has_same_log(before, after, id) {
      if was.deadline() is some(owed)
          and owed.due.on < today
          and not withdraws_its_cause(before, after, id, owed.due) {
        is_due_by(now.deadline(), owed.due.on)
      }
    }
  } by {
    if before.standings.row(id) is some(was) and after.standings.row(id) is some(now) {
      logbook.the_same_facts_sum_up_alike(before.log, after.log, id, was.history)
      logbook.a_log_has_one_sum(after.log, id, was.history, now.history)
      if was.deadline() is some(owed)
          and owed.due.on < today
          and not withdraws_its_cause(before, after, id, owed.due) {
        if owed.due.exposed_to is some(incident) {
          an_exposure_stays_open(before, after, today, id, incident)
        }

        standing.an_overdue_review_lasts_as_long_as_its_cause(was, now, today, owed)
      }
    }
  }
}

proof fn an_exposure_stays_open(before: State, after: State, today: Day, firm: Text, id: Text) {
  require fallout.is_followed_up(before), fallout.is_followed_up(after)
  require fallout.exposes_no_others(before, after, today), has_same_log(before, after, firm)
  require fallout.open_since(before.follow_ups, firm, id) is not none
  claim before.exposures.row((firm, id)) is some(exposure)
    and (after.log.row((exposure.source, id))?.withdrawn is not none
      or fallout.open_since(after.follow_ups, firm, id)
        == fallout.open_since(before.follow_ups, firm, id))

  if before.exposures.row((firm, id)) is some(exposure) {
    logbook.the_same_entries_close_alike(before.log, after.log, firm, id, exposure, none)
  }
}

pub proof fn no_change_clears_an_unseen_incident(before: State, after: State) {
  about keeps_unseen_incidents(before, after)

  require is_in_step(after), has_no_stray_log(after), logs_no_legacy_review(before, after)

  claim keeps_unseen_incidents(before, after)
}
