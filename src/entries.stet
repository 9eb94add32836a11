// What risk officers log about a firm, and what that adds up to.
import json { Json }
import ./standing { Day, History }

pub type Summary = Text
  where not it.is_blank() and it.char_count() <= 2_000, "must be 1 to 2,000 characters"

// A review or an incident.
pub data Event is Json { date: Day, summary: Summary }

// The period that an audit report covers, with both ends included.
pub data Report is Json { from: Day, to: Day, summary: Summary }
  where from <= to, "`from` can't be after `to`"

pub type Fact = review(Event) | incident(Event) | audit_report(Report)
pub Fact is Json { tag = :member("kind") }

// The latest day that it says anything about.
pub fn Fact.last_day(self) -> Day {
  match self {
    :review(event) | :incident(event) => event.date
    :audit_report(report) => report.to
  }
}

// Who did something, and when.
pub data Stamp is Json { staff_id: Text, name: Text, at: Moment }

pub data Withdrawal is Json { reason: Summary, logged: Stamp }

// An entry that was a mistake is withdrawn. It then counts for nothing, but can still be read.
pub data Entry { fact: Fact, logged: Stamp, withdrawn: Withdrawal? = none }

// A review covers an incident only if it's logged after it, and isn't dated before it. So an
// incident that comes to light late still brings a review forward.
pub spec fn is_open_incident(facts: [Fact], at: Size) -> Bool {
  at < facts.size and facts[at] is :incident(incident) and every later in at + 1..facts.size {
    if facts[later] is :review(review) { review.date < incident.date }
  }
}

// `facts` are in the order that they were logged.
pub fn history_of(recorded_on: Day, facts: [Fact]) -> History {
  claim result.recorded_on == recorded_on
  claim is_last_review(facts, 0, result.last_review)
  claim is_first_open_incident(facts, 0, result.open_incident)

  var history = History { recorded_on }
  for at, fact in reverse facts {
    // Going backwards, `last_review` is the latest of the reviews that could cover this fact.
    invariant is_last_review(facts, at, history.last_review)

    match fact {
      :review(Event { date, .. }) => history.last_review = max(history.last_review else date, date)
      :incident(Event { date, .. }) => {
        if history.last_review is some(reviewed) and reviewed >= date { continue }
        history.open_incident = min(history.open_incident else date, date)
      }
      :audit_report(_) => {}
    }
  }

  history
}

// Whether `day` is the latest of the reviews from `from` on, or none if there aren't any.
pub spec fn is_last_review(facts: [Fact], from: Size, day: Day?) -> Bool {
  every at in from..facts.size {
    if facts[at] is :review(review) { day is some(last) and review.date <= last }
  }
    and (day is none
      or any at in from..facts.size { facts[at] is :review(review) and day == review.date })
}

// The same for the earliest of the open incidents.
pub spec fn is_first_open_incident(facts: [Fact], from: Size, day: Day?) -> Bool {
  every at in from..facts.size {
    if facts[at] is :incident(incident) and is_open_incident(facts, at) {
      day is some(first) and first <= incident.date
    }
  }
    and (day is none or any at in from..facts.size {
      facts[at] is :incident(incident) and is_open_incident(facts, at) and day == incident.date
    })
}
