// Keeps each firm's standing in step with the other tables. It's part of every change, so no route
// can forget it.
import server/saved_state { Tx }
import ./entries
import ./network { Network, nothing_relies_on_a_stranger }
import ./register { Register }
import ./rules
import ./standing { Day, Standing }
import ./state { is_unchanged, State }

pub fn update(before: State, edit after: State, edit tx: Tx) {
  today = standing.day_of(tx.now)
  follow_firms(before, edit after, today)
  follow_log(before, edit after)

  if not may_change_tiers(before, after) { return }
  if not rules.keeps_links_whole(before, after) { return }

  retrace(edit after, today) catch _ {
    tx.guard_rule("chain quota", false, message: "The limit is 20 firms in one chain.")
  }
}

// A link from a firm that no service relies on is on no chain. Skipping those makes it quick to
// load a register from the bottom up.
fn may_change_tiers(before: State, after: State) -> Bool {
  not is_unchanged(before.services, after.services)
    or not is_unchanged(before.suppliers, after.suppliers)
    or state.changed_keys(before.subcontractors, after.subcontractors)
      .any(((user, _)) => { before.standings.get(user)?.reliance is not none })
}

fn follow_firms(before: State, edit after: State, today: Day) {
  for id in state.changed_keys(before.firms, after.firms) {
    if not after.firms.has(id) {
      after.standings.remove(id)
      after.service_counts.remove(id)
    } else if not before.firms.has(id) {
      after.standings.insert(id, Standing(today))
      after.service_counts.insert(id, 0)
    }
  }
}

fn follow_log(before: State, edit after: State) {
  for id in rules.firms_logged(before, after) {
    facts = after.facts_about(id)

    // If there's no such firm, `State.rules` is about to refuse the change.
    _ = after.standings.update(id, firm => {
      firm.history = entries.history_of(firm.history.recorded_on, facts)
    })
  }
}

// Whether every firm has the tier, the chain and the count that the stored links call for, and no
// service relies on anything else.
pub spec fn is_traced(state: State) -> Bool {
  every id: Text { has_traced(state, register.of(state), id) }
}

spec fn has_traced(state: State, stored: Register, id: Text) -> Bool {
  stored.rates(id, state.standings.row(id)?.reliance, state.service_counts.row(id) else 0)
}

// Whether each firm has a standing and a count, and nothing else has.
spec fn has_every_firm(state: State) -> Bool {
  every id: Text {
    is_firm = state.firms.row(id) is not none
    (state.standings.row(id) is not none) == is_firm
      and (state.service_counts.row(id) is not none) == is_firm
  }
}

// Whether this standing is `was` with another reliance, or the same one.
spec fn is_retraced(was: Standing?, now: Standing?, today: Day) -> Bool {
  earlier = was else return now is none
  now is some(later) and later.history == earlier.history and later.remembers(earlier, today)
}

// Traces the whole register again, and saves only the rows that differ.
fn retrace(edit state: State, today: Day) {
  claim identical(state, State {
    ..old state,
    standings: state.standings,
    service_counts: state.service_counts,
  })

  claim if has_every_firm(old state) { has_every_firm(state) and (fails or is_traced(state)) }
  claim every id: Text {
    is_retraced((old state).standings.row(id), state.standings.row(id), today)
  }

  network = Network(state)
  ratings = network.ratings()
  for number, rating in ratings {
    invariant every done in 0..number { has_traced(state, network.stored, network.firm_ids[done]) }
    invariant every id: Text {
      network.firm_ids[..number].has(id)
        or identical(state.standings.row(id), (old state).standings.row(id))
    }

    invariant if has_every_firm(old state) { has_every_firm(state) }
    invariant every id: Text {
      is_retraced((old state).standings.row(id), state.standings.row(id), today)
    }

    id = network.firm_ids[number]
    count = rating?.service_count else 0
    if count != state.service_count(id) { state.service_counts.put(id, count) }

    reliance = network.reliance(number, rating)
    var firm = state.standing_of(id)
    if firm.reliance == reliance { continue }
    firm.set_reliance(reliance, today)
    state.standings.put(id, firm)
  }

  prove every id: Text {
    if not network.firm_ids.has(id) { network.stored.rates(id, none, 0) }
  } by {
    nothing_relies_on_a_stranger(network, id)
  }
}
