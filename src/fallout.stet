// Which exposures a change has to make, and which it may, for claims to use. Like register.stet, it
// shares no code with what it judges.
import time
import ./exposure { Exposure }
import ./logbook { major_at }
import ./register { leads }
import ./standing { Day }
import ./state { State }

// Whether this is a major incident that stands, and was logged no more than 30 days ago.
pub spec fn is_recent(state: State, source: Text, id: Text, today: Day) -> Bool {
  major_at(state.log, source, id) is some(entry)
    and today.day_number() <= time.date(entry.logged.at).day_number() + 30
}

// Whether it's recent, or else this change logged it.
pub spec fn is_spreading(before: State, after: State, source: Text, id: Text, today: Day) -> Bool {
  major_at(after.log, source, id) is not none
    and (before.log.row((source, id)) is none or is_recent(after, source, id, today))
}

// Whether the firm uses another firm by this chain, which is short enough to expose it.
pub spec fn is_near(state: State, chain: [Text], firm: Text, source: Text) -> Bool {
  firm != source and chain.size <= 20 and leads(state.subcontractors, chain, firm, source)
}

// Whether a new exposure has a real chain to the firm of a major incident, and the right days.
pub spec fn is_founded(state: State, firm: Text, id: Text, exposure: Exposure, today: Day) -> Bool {
  entry = major_at(state.log, exposure.source, id) else return false
  is_near(state, exposure.chain, firm, exposure.source)
    and entry.fact is :incident(incident)
    and exposure.incident_date == incident.date
    and exposure.exposed_on == max(today, time.date(entry.logged.at))
}

// Whether a change has kept each exposure as it was, and has made none without a reason.
pub spec fn exposes_no_others(before: State, after: State, today: Day) -> Bool {
  opaque
  every firm: Text, id: Text {
    if before.exposures.row((firm, id)) is not none {
      after.exposures.row((firm, id)) == before.exposures.row((firm, id))
    } else if after.exposures.row((firm, id)) is some(exposure) {
      is_founded(after, firm, id, exposure, today)
        and is_spreading(before, after, exposure.source, id, today)
    }
  }
}

// Whether each firm that's near a new incident is exposed, and so is each that has gained a chain
// to a recent one.
pub spec fn exposes_every_user(before: State, after: State, today: Day) -> Bool {
  opaque
  every source: Text, id: Text, firm: Text, chain: List<Text> {
    if is_spreading(before, after, source, id, today)
        and is_near(after, chain, firm, source)
        and (before.log.row((source, id)) is none or not is_near(before, chain, firm, source)) {
      after.exposures.row((firm, id)) is not none
    }
  }
}
