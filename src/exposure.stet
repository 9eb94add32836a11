// A firm's exposure to a major incident of a firm that it uses, and what closes that.
import ./entries { Entry }
import ./logbook
import ./standing { Day }
import ./state { LogTable }

pub data Exposure {
  source: Text,  // The firm whose log has the incident.
  incident_date: Day,
  chain: List<Text>,  // From the exposed firm to `source`.
  exposed_on: Day,

  // An id that was made as it began, so just the entries with later ids were logged afterward.
  began: Text,
}

// Where an exposure stands. `closed_by` is the id of the first entry that closes it.
pub data FollowUp { incident_date: Day, closed_by: Text? = none }

// Whether this entry, which is in the exposed firm's log and hasn't been withdrawn, closes it.
fn Exposure.is_closed_by(self, incident: Text, id: Text, entry: Entry) -> Bool {
  claim result == logbook.closes(id, entry, incident, self)

  id > @began and match entry.fact {
    :review(review) => {
      is_named = review.covers is some(ids) and ids.has(incident)
      review.date >= @incident_date and (review.date >= @exposed_on or is_named)
    }
    :assessment(assessment) => assessment.incident == incident and assessment.date >= @incident_date
    :incident(_) | :audit_report(_) => false
  }
}

// A firm's entries that haven't been withdrawn, in the order of logging. A firm may have thousands
// of those and of exposures, so the other fields let a search skip the entries that can't close
// one.
pub type Closers {
  pub readonly log: List<(Text, Entry)>,
  review_dates: List<Day?>,
  first_naming: Map<Text, Size>,  // By incident, a position in `log`.
}
  claim @review_dates.size == @log.size
  claim every at, date in @review_dates { date == review_date(@log[at].1) }
  claim notes_the_named(@first_naming, @log)

spec fn notes_the_named(first_naming: Map<Text, Size>, log: [(Text, Entry)]) -> Bool {
  every at in 0..log.size {
    every incident: Text {
      is_named = match log[at].1.fact {
        :review(review) => review.names(incident)
        :assessment(assessment) => assessment.incident == incident
        :incident(_) | :audit_report(_) => false
      }

      if is_named { first_naming.get(incident) is some(first) and first <= at }
    }
  }
}

pub fn Closers.new(take log: List<(Text, Entry)>) -> Closers {
  claim identical(result.log, old log)

  var first_naming = Map<Text, Size>()
  for at, (_, entry) in log {
    invariant notes_the_named(first_naming, log[..at])
    invariant every incident: Text {
      if first_naming.get(incident) is some(first) { first < at }
    }

    if entry.fact is :review(review) and review.covers is some(ids) {
      note_named(edit first_naming, ids.value, at)
    } else if entry.fact is :assessment(assessment) {
      note_named(edit first_naming, [assessment.incident], at)
    }
  }

  review_dates = log.map(row => review_date(row.1))
  Closers { log, review_dates, first_naming }
}

fn note_named(edit first_naming: Map<Text, Size>, incidents: [Text], at: Size) {
  for done, incident in incidents {
    invariant every other: Text {
      was = (old first_naming).get(other)
      first_naming.get(other)
        == if was is none and incidents[..done].has(other) { some(at) } else { was }
    }

    if not first_naming.has(incident) { first_naming[incident] = at }
  }
}

fn review_date(entry: Entry) -> Day? {
  if entry.fact is :review(review) { review.date } else { none }
}

// Returns the id of the first entry that closes this exposure to that incident.
pub fn Closers.first(self, incident: Text, exposure: Exposure) -> Text? {
  claim every log: LogTable, firm: Text {
    if logbook.lists(log, firm, @log) {
      logbook.is_first_closer(log, firm, incident, exposure, result)
    }
  }

  named_from = @first_naming.get(incident) else @log.size
  for at, date in @review_dates {
    invariant every done in 0..at {
      not logbook.closes(@log[done].0, @log[done].1, incident, exposure)
    }

    may_close = at >= named_from or (date is some(day) and day >= exposure.exposed_on)
    if may_close and exposure.is_closed_by(incident, @log[at].0, @log[at].1) { return @log[at].0 }
  }

  none
}
