// Users read each firm's standing and count, which are worked out from the other tables. This says
// when they're right. `State.rules` has the proof that they always are.
import ./logbook
import ./register { Register }
import ./state { State }

// Whether what users read is right for the stored services, links and logs.
pub spec fn is_in_step(state: State) -> Bool {
  opaque
  has_every_firm(state) and is_traced(state) and follows_the_log(state)
}

pub proof fn a_new_server_is_in_step() { claim is_in_step(State {}) and has_no_stray_log(State {}) }

// Whether every firm has the tier, the chain and the count that the stored links call for, and no
// service relies on anything else.
pub spec fn is_traced(state: State) -> Bool {
  every id: Text { has_traced(state, register.of(state), id) }
}

pub spec fn has_traced(state: State, stored: Register, id: Text) -> Bool {
  stored.rates(id, state.standings.row(id)?.reliance, state.service_counts.row(id) else 0)
}

// Whether each firm has a standing and a count, and nothing else has.
pub spec fn has_every_firm(state: State) -> Bool {
  every id: Text {
    is_firm = state.firms.row(id) is not none
    (state.standings.row(id) is not none) == is_firm
      and (state.service_counts.row(id) is not none) == is_firm
  }
}

// Whether each firm's deadlines count from the days that its log gives.
pub spec fn follows_the_log(state: State) -> Bool {
  every id: Text {
    if state.standings.row(id) is some(firm) { logbook.sums_up(state.log, id, firm.history) }
  }
}

// Whether every entry is about a firm that's recorded, so that a new firm starts with none.
pub spec fn has_no_stray_log(state: State) -> Bool {
  every firm: Text, id: Text {
    state.log.row((firm, id)) is none or state.firms.row(firm) is not none
  }
}
