// Which exposures there have to be, and where each stands, for claims to use. Like register.stet,
// it shares no code with what it judges.
import time
import ./exposure { Exposure, FollowUp }
import ./logbook { entry_at, is_first_closer, major_at }
import ./policy { ContractMonths, Tier }
import ./register { leads }
import ./standing { Day, OpenExposure }
import ./state { FollowUps, State }

// Whether this is a major incident that stands, and was logged no more than 30 days ago.
pub spec fn is_recent(state: State, source: Text, id: Text, today: Day) -> Bool {
  major_at(state.log, source, id) is some(entry)
    and today.day_number() <= time.date(entry.logged.at).day_number() + 30
}

// Whether it's recent, or else this change logged it.
pub spec fn is_spreading(before: State, after: State, source: Text, id: Text, today: Day) -> Bool {
  major_at(after.log, source, id) is not none
    and (before.log.row((source, id)) is none or is_recent(after, source, id, today))
}

// Whether the firm uses another firm by this chain, which is short enough to expose it.
pub spec fn is_near(state: State, chain: [Text], firm: Text, source: Text) -> Bool {
  firm != source and chain.size <= 20 and leads(state.subcontractors, chain, firm, source)
}

// Whether a new exposure has a real chain to the firm of a major incident, and the right days.
pub spec fn is_founded(state: State, firm: Text, id: Text, exposure: Exposure, today: Day) -> Bool {
  entry = major_at(state.log, exposure.source, id) else return false
  is_near(state, exposure.chain, firm, exposure.source)
    and entry.fact is :incident(incident)
    and exposure.incident_date == incident.date
    and exposure.exposed_on == max(today, time.date(entry.logged.at))
}

// Whether a change has kept each exposure as it was, and has made none without a reason.
pub spec fn exposes_no_others(before: State, after: State, today: Day) -> Bool {
  opaque
  every firm: Text, id: Text {
    if before.exposures.row((firm, id)) is not none {
      after.exposures.row((firm, id)) == before.exposures.row((firm, id))
    } else if after.exposures.row((firm, id)) is some(exposure) {
      is_founded(after, firm, id, exposure, today)
        and is_spreading(before, after, exposure.source, id, today)
    }
  }
}

// Whether each firm that's near a new incident is exposed, and so is each that has gained a chain
// to a recent one.
pub spec fn exposes_every_user(before: State, after: State, today: Day) -> Bool {
  opaque
  every source: Text, id: Text, firm: Text, chain: List<Text> {
    if is_spreading(before, after, source, id, today)
        and is_near(after, chain, firm, source)
        and (before.log.row((source, id)) is none or not is_near(before, chain, firm, source)) {
      after.exposures.row((firm, id)) is not none
    }
  }
}

// Whether each exposure has a follow-up until its incident is withdrawn, which names the first
// entry that closes it.
pub spec fn is_followed_up(state: State) -> Bool {
  opaque
  every firm: Text, id: Text {
    follow_up = state.follow_ups.row((id, firm))
    if state.exposures.row((firm, id)) is some(exposure) {
      state.log.row((exposure.source, id)) is some(incident)
        and if incident.withdrawn is none {
          follow_up is some(found)
            and found.incident_date == exposure.incident_date
            and is_first_closer(state.log, firm, id, exposure, found.closed_by)
        } else {
          follow_up is none
        }
    } else {
      follow_up is none
    }
  }
}

// Whether this is an open exposure of the firm, and none has an earlier incident.
pub spec fn is_first_open(follow_ups: FollowUps, firm: Text, first: OpenExposure?) -> Bool {
  every id: Text {
    if open_since(follow_ups, firm, id) is some(date) { first is some(open) and open.date <= date }
  }
    and (first is none
      or first is some(open) and open_since(follow_ups, firm, open.incident) == open.date)
}

// The incident's date, if the firm has an open exposure to it.
pub spec fn open_since(follow_ups: FollowUps, firm: Text, id: Text) -> Day? {
  if max(firm.size, id.size) > Size.max_items() { return none }
  follow_up = try follow_ups.row((id, firm))
  if follow_up.closed_by is none { follow_up.incident_date } else { none }
}

// Whether each firm's deadlines count from its earliest open exposure.
pub spec fn counts_exposures(state: State) -> Bool {
  opaque
  every firm: Text {
    is_first_open(state.follow_ups, firm, state.standings.row(firm)?.history.open_exposure)
  }
}

pub spec fn is_tracked(state: State) -> Bool { is_followed_up(state) and counts_exposures(state) }

pub proof fn a_new_server_is_tracked() { claim is_tracked(State {}) }

// An exposure whose incident stands, and that nothing in its firm's log closes, makes that firm due
// no later than an incident of its own would, in any tier and under any contract.
pub proof fn an_open_exposure_counts(state: State, firm: Text, id: Text, exposure: Exposure) {
  require is_tracked(state), max(firm.size, id.size) <= Size.max_items()
  require state.exposures.row((firm, id)) == exposure
  require entry_at(state.log, exposure.source, id) is not none
  require every other: Text { not logbook.closes_at(state.log, firm, other, id, exposure) }
  claim state.standings.row(firm) is some(found) and every tier: Tier, interval: ContractMonths? {
    standing.due_at(tier, found.history, interval).on.day_number()
      <= exposure.incident_date.day_number() + tier.notice_days
  }
}

pub spec fn removes_no_exposed_firm(before: State, after: State) -> Bool {
  every firm: Text, id: Text {
    if before.firms.row(firm) is not none and after.firms.row(firm) is none {
      before.exposures.row((firm, id)) is none
    }
  }
}
