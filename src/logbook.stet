// What a firm's stored log means, for claims to use. Like register.stet, it shares no code with
// what it judges.
import ./entries { Entry, Fact }
import ./exposure { Exposure }
import ./standing { History }
import ./state { LogTable }

// The entry with this id, unless it has been withdrawn. Ids are in the order that they were logged.
pub spec fn entry_at(log: LogTable, firm: Text, id: Text) -> Entry? {
  if max(firm.size, id.size) > Size.max_items() { return none }
  entry = try log.row((firm, id))
  if entry.withdrawn is none { some(entry) } else { none }
}

// Whether no entry has been removed, and no withdrawal undone.
pub spec fn only_grows(was: LogTable, now: LogTable) -> Bool {
  every firm: Text, id: Text {
    if was.row((firm, id)) is some(earlier) {
      now.row((firm, id)) is some(later)
        and (earlier.withdrawn is none or later.withdrawn is not none)
    }
  }
}

pub spec fn fact_at(log: LogTable, firm: Text, id: Text) -> Fact? { entry_at(log, firm, id)?.fact }

// Whether these are the firm's entries that stand, in order, each with its id.
pub spec fn lists(log: LogTable, firm: Text, kept: [(Text, Entry)]) -> Bool {
  every at in 0..kept.size { entry_at(log, firm, kept[at].0) == kept[at].1 }
    and every i in 0..kept.size {
      every j in 0..i { kept[j].0 < kept[i].0 }
    }
    and every id: Text {
      entry_at(log, firm, id) is none or any row in kept { row.0 == id }
    }
}

pub spec fn review_at(log: LogTable, firm: Text, id: Text) -> standing.Day? {
  if fact_at(log, firm, id) is some(:review(review)) { some(review.date) } else { none }
}

// The entry's date, if it's an incident that no review has covered.
pub spec fn open_incident_at(log: LogTable, firm: Text, id: Text) -> standing.Day? {
  entry = try entry_at(log, firm, id)
  :incident(incident) = entry.fact else return none
  is_covered = any later: Text {
    id < later
      and fact_at(log, firm, later) is some(:review(review))
      and review.answers(id, incident, entry.logged.at)
  }

  if is_covered { none } else { some(incident.date) }
}

// Whether this has the firm's latest review and its earliest open incident.
pub spec fn sums_up(log: LogTable, firm: Text, history: History) -> Bool {
  opaque
  every id: Text {
    if review_at(log, firm, id) is some(day) { history.last_review is some(last) and day <= last }
  }
    and (history.last_review is none
      or any id: Text { review_at(log, firm, id) == history.last_review })
    and every id: Text {
      if open_incident_at(log, firm, id) is some(day) {
        history.open_incident is some(first) and first <= day
      }
    }
    and (history.open_incident is none
      or any id: Text { open_incident_at(log, firm, id) == history.open_incident })
}

pub proof fn facts_sum_up(log: LogTable, firm: Text, kept: [(Text, Entry)], history: History) {
  require lists(log, firm, kept)
  require entries.is_last_review(kept, 0, history.last_review),
    entries.is_first_open_incident(kept, 0, history.open_incident)
  claim sums_up(log, firm, history)
}

pub proof fn the_same_facts_sum_up_alike(
  was: LogTable,
  now: LogTable,
  firm: Text,
  history: History,
) {
  require every id: Text { entry_at(was, firm, id) == entry_at(now, firm, id) }
  claim sums_up(was, firm, history) == sums_up(now, firm, history)
}

pub proof fn a_log_has_one_sum(log: LogTable, firm: Text, one: History, other: History) {
  require sums_up(log, firm, one), sums_up(log, firm, other)
  claim one.last_review == other.last_review and one.open_incident == other.open_incident
}

// The entry, if it's a major incident that hasn't been withdrawn.
pub spec fn major_at(log: LogTable, firm: Text, id: Text) -> Entry? {
  entry = try entry_at(log, firm, id)
  if entry.fact is :incident(incident) and incident.severity is :major { entry } else { none }
}

// Whether an entry in the exposed firm's log closes this exposure to that incident.
pub spec fn closes(id: Text, entry: Entry, incident: Text, exposure: Exposure) -> Bool {
  if id <= exposure.began { return false }
  match entry.fact {
    :review(review) if review.date >= exposure.incident_date => {
      review.date >= exposure.exposed_on or review.names(incident)
    }
    :assessment(found) if found.date >= exposure.incident_date => found.incident == incident
    else => false
  }
}

pub spec fn closes_at(
  log: LogTable,
  firm: Text,
  id: Text,
  incident: Text,
  exposure: Exposure,
) -> Bool {
  entry_at(log, firm, id) is some(entry) and closes(id, entry, incident, exposure)
}

// Whether `closer` is the first of the firm's entries that closes the exposure, or none if none
// does.
pub spec fn is_first_closer(
  log: LogTable,
  firm: Text,
  incident: Text,
  exposure: Exposure,
  closer: Text?,
) -> Bool {
  opaque
  (closer is none or closer is some(first) and closes_at(log, firm, first, incident, exposure))
    and every id: Text {
      if closes_at(log, firm, id, incident, exposure) { closer is some(first) and first <= id }
    }
}

pub proof fn the_same_entries_close_alike(
  was: LogTable,
  now: LogTable,
  firm: Text,
  incident: Text,
  exposure: Exposure,
  closer: Text?,
) {
  require every id: Text { entry_at(was, firm, id) == entry_at(now, firm, id) }
  require is_first_closer(was, firm, incident, exposure, closer)
  claim is_first_closer(now, firm, incident, exposure, closer)
}

// Whether one of the firm's own audit reports covers the day with this number.
pub spec fn covers(log: LogTable, firm: Text, day: Int) -> Bool {
  any id: Text {
    fact_at(log, firm, id) is some(:audit_report(report))
      and report.from.day_number() <= day <= report.to.day_number()
  }
}
