// Keeps each firm's standing in step with the other tables. It's part of every change, so no route
// can forget it.
import server/saved_state { Tx }
import ./entries
import ./network { Network }
import ./rules
import ./standing { Day, Standing }
import ./state { is_unchanged, State }

pub fn update(before: State, edit after: State, edit tx: Tx) {
  today = standing.day_of(tx.now)
  follow_firms(before, edit after, today)
  follow_log(before, edit after)

  if not may_change_tiers(before, after) { return }
  if not rules.keeps_links_whole(before, after) { return }

  retrace(edit after, today) catch _ {
    tx.guard_rule("chain quota", false, message: "The limit is 20 firms in one chain.")
  }
}

// A link from a firm that no service relies on is on no chain. Skipping those makes it quick to
// load a register from the bottom up.
fn may_change_tiers(before: State, after: State) -> Bool {
  not is_unchanged(before.services, after.services)
    or not is_unchanged(before.suppliers, after.suppliers)
    or state.changed_keys(before.subcontractors, after.subcontractors)
      .any(((user, _)) => { before.standings.get(user)?.reliance is not none })
}

fn follow_firms(before: State, edit after: State, today: Day) {
  for id in state.changed_keys(before.firms, after.firms) {
    if not after.firms.has(id) {
      after.standings.remove(id)
      after.service_counts.remove(id)
    } else if not before.firms.has(id) {
      after.standings.insert(id, Standing(today))
      after.service_counts.insert(id, 0)
    }
  }
}

fn follow_log(before: State, edit after: State) {
  for id in rules.firms_logged(before, after) {
    facts = after.facts_about(id)

    // If there's no such firm, `State.rules` is about to refuse the change.
    _ = after.standings.update(id, firm => {
      firm.history = entries.history_of(firm.history.recorded_on, facts)
    })
  }
}

// Traces the whole register again, and saves only the rows that differ.
fn retrace(edit state: State, today: Day) {
  network = Network(state)
  for number, rating in network.ratings() {
    id = network.firm_ids[number]
    count = rating?.service_count else 0
    if count != state.service_count(id) { state.service_counts.put(id, count) }

    reliance = rating.map(found => network.reliance(found))
    var firm = state.standing_of(id)
    if firm.reliance == reliance { continue }
    firm.set_reliance(reliance, today)
    state.standings.put(id, firm)
  }
}
