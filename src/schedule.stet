// Keeps each firm's standing in step with the other tables. It's part of every change, so no route
// can forget it.
part proofs/schedule

import server/rules as server_rules
import server/saved_state { Tx }
import ./changes { changed_keys, is_unchanged }
import ./consistency {
  follows_the_log, has_every_firm, has_no_stray_log, has_traced, is_in_step, is_traced,
}
import ./fallout { counts_exposures, is_followed_up }
import ./follow_ups
import ./logbook
import ./network { Network, nothing_relies_on_a_stranger }
import ./register { joins, Register }
import ./rules
import ./spreading
import ./standing { Day, History, Standing }
import ./state { database, State }

// Whether `after` is `before` with a route's edits, which leave this module's tables alone.
pub spec fn is_edit_of(after: State, before: State) -> Bool {
  after.services.has_same_origin(before.services)
    and after.firms.has_same_origin(before.firms)
    and after.suppliers.has_same_origin(before.suppliers)
    and after.subcontractors.has_same_origin(before.subcontractors)
    and after.log.has_same_origin(before.log)
    and identical(after.exposures, before.exposures)
    and identical(after.follow_ups, before.follow_ups)
    and identical(after.standings, before.standings)
    and identical(after.service_counts, before.service_counts)
}

spec fn edits_only_firms(after: State, before: State) -> Bool {
  is_edit_of(after, before) and identical(after, State { ..before, firms: after.firms })
}

pub fn update(before: State, edit after: State, edit tx: Tx) {
  claim if is_edit_of(old after, before)
      and is_in_step(before)
      and has_no_stray_log(before)
      and tx.broken_rule is none {
    is_in_step(after) and consistency.keeps_the_past(before, after, standing.day_of(tx.now))
  }

  // A repair leaves the right tiers, whatever was stored.
  claim if is_edit_of(old after, before)
      and has_every_firm(before)
      and after.repairs != before.repairs
      and tx.broken_rule is none {
    is_traced(after)
  }

  claim if is_edit_of(old after, before) and tx.broken_rule is none {
    today = standing.day_of(tx.now)
    fallout.exposes_no_others(before, after, today)
      and fallout.exposes_every_user(before, after, today)
  }

  claim if is_edit_of(old after, before)
      and is_in_step(before)
      and fallout.is_tracked(before)
      and logbook.only_grows(before.log, after.log)
      and fallout.removes_no_exposed_firm(before, after)
      and tx.broken_rule is none {
    fallout.is_tracked(after)
  }

  claim if edits_only_firms(old after, before)
      and is_in_step(before)
      and consistency.removes_no_firm_relied_on(before, after)
      and tx.broken_rule is none {
    consistency.moves_only_edited_firms(before, after)
  }

  spec is_edit = is_edit_of(after, before)
  follow_register_and_log(before, edit after, edit tx)
  if tx.broken_rule is not none { return }

  today = standing.day_of(tx.now)
  spec traced = after
  spreading.update(before, edit after, today, edit tx) catch _ {
    tx.guard_rule("exposure quota", false, message: "The limit is 20,000 exposures in one write.")
    return
  }

  follow_ups.update(before, edit after)
  prove if is_edit
      and has_every_firm(before)
      and fallout.is_tracked(before)
      and fallout.removes_no_exposed_firm(before, after) {
    counts_exposures(State { ..after, follow_ups: before.follow_ups })
  }

  follow_exposures(before, edit after)
  proof exposures_change_nothing_else(before, traced, after, today)
}

// Does all of an update that isn't about exposures.
fn follow_register_and_log(before: State, edit after: State, edit tx: Tx) {
  claim identical(after, State {
    ..old after,
    standings: after.standings,
    service_counts: after.service_counts,
  })

  claim tx.now == old tx.now
  claim if is_edit_of(old after, before)
      and is_in_step(before)
      and has_no_stray_log(before)
      and tx.broken_rule is none {
    is_in_step(after) and consistency.keeps_the_past(before, after, standing.day_of(tx.now))
  }

  claim if is_edit_of(old after, before)
      and has_every_firm(before)
      and after.repairs != before.repairs
      and tx.broken_rule is none {
    is_traced(after)
  }

  claim if is_edit_of(old after, before) and has_every_firm(before) and tx.broken_rule is none {
    keeps_open_exposures(before, after)
  }

  claim if edits_only_firms(old after, before)
      and is_in_step(before)
      and consistency.removes_no_firm_relied_on(before, after)
      and tx.broken_rule is none {
    consistency.moves_only_edited_firms(before, after)
  }

  // A link with a missing end can't be traced, and nothing is about to be saved.
  rules.guard_links(before, after, edit tx)
  if tx.broken_rule is not none { return }

  today = standing.day_of(tx.now)
  spec edited = after
  follow_firms(before, edit after, today)
  prove if is_edit_of(edited, before) and is_in_step(before) and has_no_stray_log(before) {
    follows_the_log(State { ..after, log: before.log })
  }

  follow_log(before, edit after)
  prove if is_edit_of(edited, before) and is_in_step(before) {
    consistency.keeps_the_past(before, after, today)
  }

  if after.repairs == before.repairs and not may_change_tiers(before, after) {
    prove if is_edit_of(edited, before) and is_in_step(before) { is_traced(after) } by {
      a_skip_keeps_the_tracing(before, after)
    }

    return
  }

  spec untraced = after
  retrace(edit after, today) catch _ {
    tx.guard_rule("chain quota", false, message: "The limit is 20 firms in one chain.")
  }

  prove if is_edit_of(edited, before) and is_in_step(before) {
    consistency.keeps_the_past(before, after, today)
  } by {
    a_retracing_keeps_the_past(before, untraced, after, today)
  }
}

// Brings the stored tiers up to date, in case the release that saved them had another policy on
// sharing. Call it before serving. It writes nothing if they're right.
pub fn catch_up() {
  if is_up_to_date(database.state().value, standing.day_of(Clock.now())) { return }
  database.change(server_rules.no_caller(), (state, _) => state.repairs += 1)
  Log.line("the stored tiers were out of date, and have been traced again")
}

fn is_up_to_date(stored: State, today: Day) -> Bool {
  var traced = copy stored

  // allow(lost-edit): it's a dry run.
  retrace(edit traced, today) catch _ { return false }
  is_unchanged(stored.standings, traced.standings)
    and is_unchanged(stored.service_counts, traced.service_counts)
}

// A link from a firm that no service relies on is on no chain. Skipping those makes it quick to
// load a register from the bottom up.
fn may_change_tiers(before: State, after: State) -> Bool {
  claim if not result
      and is_traced(before)
      and after.services.has_same_origin(before.services)
      and after.suppliers.has_same_origin(before.suppliers)
      and after.subcontractors.has_same_origin(before.subcontractors) {
    differs_off_the_chains(register.of(before), register.of(after))
  }

  if not is_unchanged(before.services, after.services) { return true }
  if not is_unchanged(before.suppliers, after.suppliers) { return true }
  prove if after.services.has_same_origin(before.services) {
    identical(before.services.entries(), after.services.entries())
  } by {
    same_rows_are_the_same_services(before, after)
  }

  not after.subcontractors.all_changes(before.subcontractors, ((user, _), _, _) => {
    before.standings.get(user)?.reliance is none
  })
}

fn follow_firms(before: State, edit after: State, today: Day) {
  claim identical(after, State {
    ..old after,
    standings: after.standings,
    service_counts: after.service_counts,
  })

  claim if is_edit_of(old after, before) and has_every_firm(before) {
    every id: Text { follows_firm(before, after, id, today) }
  }

  changed = changed_keys(before.firms, after.firms)
  for id in changed {
    invariant if is_edit_of(old after, before) and has_every_firm(before) {
      every other: Text {
        if changed.has(other) and not _rest.has(other) {
          follows_firm(before, after, other, today)
        } else {
          identical(after.standings.row(other), before.standings.row(other))
            and after.service_counts.row(other) == before.service_counts.row(other)
        }
      }
    }

    recorded = after.firms.get(id) else {
      after.standings.remove(id)
      after.service_counts.remove(id)
      continue
    }

    if not before.firms.has(id) {
      after.standings.insert(id, Standing(today))
      after.service_counts.insert(id, 0)
    }

    var firm = after.standing_of(id)
    if firm.contract_months == recorded.contract_months { continue }
    firm.set_contract_months(recorded.contract_months, today)
    after.standings.put(id, firm)
  }
}

fn follow_log(before: State, edit after: State) {
  claim identical(after, State { ..old after, standings: after.standings })
  claim every id: Text {
    differs_in_history((old after).standings.row(id), after.standings.row(id))
  }

  claim if after.log.has_same_origin(before.log)
      and follows_the_log(State { ..old after, log: before.log }) {
    follows_the_log(after)
  }

  logged = rules.firms_logged(before, after)
  for id in logged {
    invariant every other: Text {
      if logged.has(other) and not _rest.has(other) {
        if after.standings.row(other) is some(firm) {
          logbook.sums_up(after.log, other, firm.history)
        }
      } else {
        identical(after.standings.row(other), (old after).standings.row(other))
      }
    }

    // If there's no such firm, `State.rules` is about to refuse the change.
    var firm = after.standings.get(id) else continue
    history = after.history_of(id, firm.history.recorded_on)
    firm.history = History { ..history, open_exposure: firm.history.open_exposure }
    after.standings.put(id, firm)
  }

  prove every id: Text {
    if after.log.has_same_origin(before.log)
        and not logged.has(id)
        and after.standings.row(id) is some(firm) {
      logbook.sums_up(before.log, id, firm.history) == logbook.sums_up(after.log, id, firm.history)
    }
  } by {
    if after.standings.row(id) is some(firm) {
      logbook.the_same_facts_sum_up_alike(before.log, after.log, id, firm.history)
    }
  }
}

// This reads no logs, since one incident can reach every firm.
fn follow_exposures(before: State, edit after: State) {
  claim identical(after, State { ..old after, standings: after.standings })
  claim every id: Text {
    differs_in_exposure((old after).standings.row(id), after.standings.row(id))
  }

  claim if after.follow_ups.has_same_origin(before.follow_ups)
      and counts_exposures(State { ..old after, follow_ups: before.follow_ups }) {
    counts_exposures(after)
  }

  claim if identical(after.follow_ups, before.follow_ups) { identical(after, old after) }

  followed = firms_followed_up(before, after)
  for id in followed {
    invariant every other: Text {
      differs_in_exposure((old after).standings.row(other), after.standings.row(other))
    }

    invariant every other: Text {
      if followed.has(other) and not _rest.has(other) {
        fallout.is_first_open(
          after.follow_ups,
          other,
          after.standings.row(other)?.history.open_exposure,
        )
      } else {
        identical(after.standings.row(other), (old after).standings.row(other))
      }
    }

    var firm = after.standing_of(id)
    first = after.first_open_exposure(id)
    if firm.history.open_exposure == first { continue }
    firm.history.open_exposure = first
    after.standings.put(id, firm)
  }
}

fn firms_followed_up(before: State, after: State) -> Set<Text> {
  claim every firm: Text, id: Text {
    if after.follow_ups.has_same_origin(before.follow_ups) and not result.has(firm) {
      before.follow_ups.row((id, firm)) == after.follow_ups.row((id, firm))
    }
  }

  Set.of(changed_keys(before.follow_ups, after.follow_ups).map(key => key.1))
}

// Traces the whole register again, and saves only the rows that differ.
fn retrace(edit state: State, today: Day) {
  claim identical(state, State {
    ..old state,
    standings: state.standings,
    service_counts: state.service_counts,
  })

  claim if has_every_firm(old state) { has_every_firm(state) and (fails or is_traced(state)) }
  claim every id: Text {
    is_retraced((old state).standings.row(id), state.standings.row(id), today)
  }

  network = Network(state)
  ratings = network.ratings()
  for number, rating in ratings {
    invariant every done in 0..number { has_traced(state, network.stored, network.firm_ids[done]) }
    invariant every id: Text {
      network.firm_ids[..number].has(id)
        or identical(state.standings.row(id), (old state).standings.row(id))
    }

    invariant if has_every_firm(old state) { has_every_firm(state) }
    invariant every id: Text {
      is_retraced((old state).standings.row(id), state.standings.row(id), today)
    }

    id = network.firm_ids[number]
    count = rating?.service_count else 0
    if count != state.service_count(id) { state.service_counts.put(id, count) }

    reliance = network.reliance(number, rating)
    var firm = state.standing_of(id)
    if firm.reliance == reliance { continue }
    firm.set_reliance(reliance, today)
    state.standings.put(id, firm)
  }

  prove every id: Text {
    if not network.firm_ids.has(id) { network.stored.rates(id, none, 0) }
  } by {
    nothing_relies_on_a_stranger(network, id)
  }
}
