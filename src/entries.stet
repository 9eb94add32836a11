// What risk officers log about a firm, and what that adds up to.
import json { Json }
import time { Date }
import server/store
import ./standing { Day, History }
import ./texts { Summary }

pub type Severity = ordinary | major

pub data Incident { date: Day, summary: Summary, severity: Severity = :ordinary }
pub Incident is Json { omits_defaults = true }

pub data Review {
  date: Day,
  summary: Summary,

  // The ids of the incidents that it names, if there are any. They're shared, or each read of a
  // firm's whole log would copy up to two million of them.
  covers: Frozen<List<Text>>? = none,

  // A review that an earlier release saved covers an incident however late that was logged. Those
  // were saved without this field, so its default is what marks them. A new review has to say
  // false.
  is_legacy: Bool = true,
}

pub Review is Json { skip is_legacy }
pub Review is store.Row

pub spec fn Review.names(self, id: Text) -> Bool { @covers is some(ids) and ids.has(id) }

// The period that an audit report covers, with both ends included.
pub data Report is Json { from: Day, to: Day, summary: Summary }
  where from <= to, "`from` can't be after `to`"

pub fn Report.days(self) -> Int { @to.day_number() - @from.day_number() + 1 }

// A finding that the firm wasn't affected by the major incident with this id, which is another's.
pub data Assessment is Json { date: Day, summary: Summary, incident: Text }

pub type Fact = review(Review) | incident(Incident) | audit_report(Report) | assessment(Assessment)
pub Fact is Json { tag = :member("kind") }

// The latest day that it says anything about.
pub fn Fact.last_day(self) -> Day {
  match self {
    :review(review) => review.date
    :incident(incident) => incident.date
    :audit_report(report) => report.to
    :assessment(assessment) => assessment.date
  }
}

// Who did something, and when.
pub data Stamp is Json { staff_id: Text, name: Text, at: Moment }

pub data Withdrawal is Json { reason: Summary, logged: Stamp }

// An entry that was a mistake is withdrawn. It then counts for nothing, but can still be read.
pub data Entry { fact: Fact, logged: Stamp, withdrawn: Withdrawal? = none }

// Returns the incident, if this is a major one that hasn't been withdrawn.
pub fn Entry.major_incident(self) -> Incident? {
  :incident(incident) = @fact else return none
  if incident.severity is :major and @withdrawn is none { incident } else { none }
}

// Whether a review covers an incident that comes before it in the log. One that comes to light late
// still brings a review forward, since one that took place before then may not have looked at it.
pub spec fn Review.answers(self, id: Text, incident: Incident, logged_at: Moment) -> Bool {
  incident.date <= @date and (time.date(logged_at) <= @date or @names(id) or @is_legacy)
}

pub spec fn is_open_incident(log: [(Text, Entry)], at: Size) -> Bool {
  at < log.size and log[at].1.fact is :incident(incident) and every later in at + 1..log.size {
    if log[later].1.fact is :review(review) {
      not review.answers(log[at].0, incident, log[at].1.logged.at)
    }
  }
}

// `log` has a firm's entries that haven't been withdrawn, with their ids, in the order of logging.
pub fn history_of(recorded_on: Day, log: [(Text, Entry)]) -> History {
  claim result.recorded_on == recorded_on
  claim is_last_review(log, 0, result.last_review)
  claim is_first_open_incident(log, 0, result.open_incident)

  var history = History { recorded_on }, last_legacy: Day? = none, last_naming = Map<Text, Day>()
  for at, (id, entry) in reverse log {
    // Going backwards, these are the latest of the reviews that could cover this entry.
    invariant is_last_review(log, at, history.last_review)
    invariant is_last_legacy_review(log, at, last_legacy)
    invariant every named: Text {
      is_last_review_naming(log, at, named, last_naming.get(named))
    }

    match entry.fact {
      :review(review) => {
        history.last_review = latest(history.last_review, review.date)
        if review.is_legacy { last_legacy = latest(last_legacy, review.date) }
        if review.covers is some(ids) { note_named(edit last_naming, ids.value, review.date) }
      }
      :incident(Incident { date, .. }) => {
        is_covered = reaches(history.last_review, max(time.date(entry.logged.at), date))
          or reaches(last_naming.get(id), date)
          or reaches(last_legacy, date)
        if not is_covered {
          history.open_incident = min(history.open_incident else date, date)
        }
      }
      :audit_report(_) | :assessment(_) => {}
    }
  }

  history
}

// Notes that a review on this day names these incidents.
fn note_named(edit last_naming: Map<Text, Day>, ids: [Text], day: Day) {
  for at, id in ids {
    invariant every other: Text {
      was = (old last_naming).get(other)
      if ids[..at].has(other) {
        last_naming.get(other) == latest(was, day)
      } else {
        last_naming.get(other) == was
      }
    }

    last_naming[id] = latest(last_naming.get(id), day)
  }
}

fn latest(so_far: Day?, day: Day) -> Day { max(so_far else day, day) }

fn reaches(reviewed: Day?, day: Date) -> Bool { reviewed is some(last) and last >= day }

// Whether `day` is the latest of the reviews from `from` on, or none if there aren't any.
pub spec fn is_last_review(log: [(Text, Entry)], from: Size, day: Day?) -> Bool {
  every at in from..log.size {
    if log[at].1.fact is :review(review) { day is some(last) and review.date <= last }
  }
    and (day is none
      or any at in from..log.size { log[at].1.fact is :review(review) and day == review.date })
}

spec fn is_last_legacy_review(log: [(Text, Entry)], from: Size, day: Day?) -> Bool {
  every at in from..log.size {
    if log[at].1.fact is :review(review) and review.is_legacy {
      day is some(last) and review.date <= last
    }
  }
    and (day is none or any at in from..log.size {
      log[at].1.fact is :review(review) and review.is_legacy and day == review.date
    })
}

spec fn is_last_review_naming(log: [(Text, Entry)], from: Size, id: Text, day: Day?) -> Bool {
  every at in from..log.size {
    if log[at].1.fact is :review(review) and review.names(id) {
      day is some(last) and review.date <= last
    }
  }
    and (day is none or any at in from..log.size {
      log[at].1.fact is :review(review) and review.names(id) and day == review.date
    })
}

// The same for the earliest of the open incidents.
pub spec fn is_first_open_incident(log: [(Text, Entry)], from: Size, day: Day?) -> Bool {
  every at in from..log.size {
    if log[at].1.fact is :incident(incident) and is_open_incident(log, at) {
      day is some(first) and first <= incident.date
    }
  }
    and (day is none or any at in from..log.size {
      log[at].1.fact is :incident(incident) and is_open_incident(log, at) and day == incident.date
    })
}
