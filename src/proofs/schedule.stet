// What each part of an update does, and why a change to links that are on no chain needs no
// tracing.
part of schedule

// Whether this firm's rows have been added or removed along with it, and differ only by its
// interval.
spec fn follows_firm(before: State, after: State, id: Text, today: Day) -> Bool {
  (firm, count) = (after.standings.row(id), after.service_counts.row(id))
  recorded = after.firms.row(id) else return firm is none and count is none
  was = before.standings.row(id) else Standing(today)
  count == (before.service_counts.row(id) else 0)
    and firm is some(now)
    and now.history == was.history
    and now.reliance == was.reliance
    and now.lowerings == was.lowerings
    and (now.contract_months == recorded.contract_months
      or (before.firms.row(id) == recorded and now == was))
    and now.remembers(was, today)
}

// Whether these differ at most in their last review and their open incident.
spec fn differs_in_history(was: Standing?, now: Standing?) -> Bool {
  earlier = was else return now is none
  now is some(later)
    and later.history.recorded_on == earlier.history.recorded_on
    and later.history.open_exposure == earlier.history.open_exposure
    and later.reliance == earlier.reliance
    and later.lowerings == earlier.lowerings
    and later.contract_months == earlier.contract_months
    and later.lengthenings == earlier.lengthenings
}

// Whether these differ at most in their open exposure.
spec fn differs_in_exposure(was: Standing?, now: Standing?) -> Bool {
  earlier = was else return now is none
  now is some(later)
    and later.history == History { ..earlier.history, open_exposure: later.history.open_exposure }
    and later.reliance == earlier.reliance
    and later.lowerings == earlier.lowerings
    and later.contract_months == earlier.contract_months
    and later.lengthenings == earlier.lengthenings
}

// Whether each firm that's still recorded has the open exposure that it had, and a new one has
// none.
spec fn keeps_open_exposures(before: State, after: State) -> Bool {
  every id: Text {
    after.standings.row(id)?.history.open_exposure
      == if after.firms.row(id) is none {
        none
      } else {
        before.standings.row(id)?.history.open_exposure
      }
  }
}

proof fn exposures_change_nothing_else(before: State, was: State, now: State, today: Day) {
  require identical(now, State {
    ..was,
    exposures: now.exposures,
    follow_ups: now.follow_ups,
    standings: now.standings,
  })

  require every id: Text {
    differs_in_exposure(was.standings.row(id), now.standings.row(id))
  }

  claim if is_traced(was) { is_traced(now) }
  claim if is_in_step(was) { is_in_step(now) }
  claim if consistency.keeps_the_past(before, was, today) {
    consistency.keeps_the_past(before, now, today)
  }
}

// Whether this standing is `was` with another reliance, or the same one.
spec fn is_retraced(was: Standing?, now: Standing?, today: Day) -> Bool {
  earlier = was else return now is none
  now is some(later)
    and later.history == earlier.history
    and later.contract_months == earlier.contract_months
    and later.remembers(earlier, today)
}

proof fn a_retracing_keeps_the_past(before: State, was: State, now: State, today: Day) {
  require consistency.keeps_the_past(before, was, today)
  require every id: Text {
    if was.standings.row(id) is some(firm) {
      first = before.standings.row(id) else Standing(today)
      firm.reliance == first.reliance and firm.lowerings == first.lowerings
    }
  }

  require every id: Text {
    is_retraced(was.standings.row(id), now.standings.row(id), today)
  }

  claim consistency.keeps_the_past(before, now, today)
}

// Whether the only links that differ are from firms that no service relied on.
spec fn differs_off_the_chains(was: Register, now: Register) -> Bool {
  opaque
  identical(was.services, now.services)
    and every service: Text, firm: Text {
      joins(was.suppliers, service, firm) == joins(now.suppliers, service, firm)
    }
    and every user: Text, firm: Text {
      joins(was.subcontractors, user, firm) == joins(now.subcontractors, user, firm)
        or was.count(user) == 0
    }
}

proof fn chains_are_kept(was: Register, now: Register, at: Int, chain: [Text], firm: Text) {
  require differs_off_the_chains(was, now), 0 <= at < was.services.size
  claim was.has_chain(was.services[at].0, chain, firm)
    == now.has_chain(was.services[at].0, chain, firm)
  decreases chain.size

  if chain.size > 1 {
    spec service = was.services[at].0
    spec start = register.Chain { firms: chain[..chain.size - 1] }
    spec user = chain[chain.size - 2]
    chains_are_kept(was, now, at, start.firms, user)
    prove if was.has_chain(service, start.firms, user) {
      was.relies(service, user) and was.count(user) > 0
    }
  }
}

proof fn ratings_are_kept(
  was: Register,
  now: Register,
  firm: Text,
  reliance: standing.Reliance?,
  count: Int,
) {
  require differs_off_the_chains(was, now), was.rates(firm, reliance, count)
  claim now.rates(firm, reliance, count)

  prove every at in 0..was.services.size {
    was.relies(was.services[at].0, firm) == now.relies(was.services[at].0, firm)
  }

  if reliance is some(lead)
      and was.services.find_where(service => service.0 == lead.service) is some(at) {
    chains_are_kept(was, now, at, lead.chain, firm)
  }
}

proof fn same_rows_are_the_same_services(was: State, now: State) {
  require every id: Text { was.services.row(id) == now.services.row(id) }
  claim identical(was.services.entries(), now.services.entries())
}

spec fn is_unused(stored: Register, firm: Text) -> Bool {
  every user: Text {
    not joins(stored.suppliers, user, firm) and not joins(stored.subcontractors, user, firm)
  }
}

proof fn a_skip_keeps_the_tracing(before: State, after: State) {
  require is_traced(before), differs_off_the_chains(register.of(before), register.of(after))
  require every id: Text {
    rating_of(after, id) == rating_of(before, id)
      or (rating_of(after, id) == (none, 0) and is_unused(register.of(after), id))
  }

  claim is_traced(after)

  prove every id: Text { has_traced(after, register.of(after), id) } by {
    spec rating = rating_of(before, id)
    ratings_are_kept(register.of(before), register.of(after), id, rating.0, rating.1)
  }
}

spec fn rating_of(state: State, id: Text) -> (standing.Reliance?, Int) {
  (state.standings.row(id)?.reliance, state.service_counts.row(id) else 0)
}
