// A firm's exposure to a major incident of a firm that it uses, and what closes that.
import ./entries { Entry }
import ./standing { Day }

pub data Exposure {
  source: Text,  // The firm whose log has the incident.
  incident_date: Day,
  chain: List<Text>,  // From the exposed firm to `source`.
  exposed_on: Day,

  // An id that was made as it began, so just the entries with later ids were logged afterward.
  began: Text,
}

// Where an exposure stands. `closed_by` is the id of the first entry that closes it.
pub data FollowUp { incident_date: Day, closed_by: Text? = none }

// Whether this entry, which is in the exposed firm's log and hasn't been withdrawn, closes it.
fn Exposure.is_closed_by(self, incident: Text, id: Text, entry: Entry) -> Bool {
  id > @began and match entry.fact {
    :review(review) => {
      is_named = review.covers is some(ids) and ids.has(incident)
      review.date >= @incident_date and (review.date >= @exposed_on or is_named)
    }
    :assessment(assessment) => assessment.incident == incident and assessment.date >= @incident_date
    :incident(_) | :audit_report(_) => false
  }
}

// A firm's entries that haven't been withdrawn, in the order of logging. A firm may have thousands
// of those and of exposures, so the other fields let a search skip the entries that can't close
// one.
pub type Closers {
  pub readonly log: List<(Text, Entry)>,
  review_dates: List<Day?>,
  first_naming: Map<Text, Size>,  // By incident, a position in `log`.
}

pub fn Closers.new(take log: List<(Text, Entry)>) -> Closers {
  var first_naming = Map<Text, Size>()
  for at, (_, entry) in log {
    if entry.fact is :review(review) and review.covers is some(ids) {
      note_named(edit first_naming, ids.value, at)
    } else if entry.fact is :assessment(assessment) {
      note_named(edit first_naming, [assessment.incident], at)
    }
  }

  review_dates = log.map(row => review_date(row.1))
  Closers { log, review_dates, first_naming }
}

fn note_named(edit first_naming: Map<Text, Size>, incidents: [Text], at: Size) {
  for incident in incidents {
    if not first_naming.has(incident) { first_naming[incident] = at }
  }
}

fn review_date(entry: Entry) -> Day? {
  if entry.fact is :review(review) { review.date } else { none }
}

// Returns the id of the first entry that closes this exposure to that incident.
pub fn Closers.first(self, incident: Text, exposure: Exposure) -> Text? {
  named_from = @first_naming.get(incident) else @log.size
  for at, date in @review_dates {
    may_close = at >= named_from or (date is some(day) and day >= exposure.exposed_on)
    if may_close and exposure.is_closed_by(incident, @log[at].0, @log[at].1) { return @log[at].0 }
  }

  none
}
