// When a review is due, given one tier, one interval and a firm's history.
part of standing

// A day that has come. The limit leaves room in the calendar for a deadline after it.
pub type Day = Date where it.year < 9_990, "can't be in the future"

pub fn day_of(now: Moment) -> Day {
  Day.of(time.date(now)) else panic("the clock is thousands of years fast")
}

// Another firm's major incident, by its date and its entry's id.
pub data OpenExposure { date: Day, incident: Text }

// The days that deadlines count from. `open_incident` is that of the earliest incident that no
// review has covered. `open_exposure` is the earliest too, and in a tie the one that was logged
// first.
pub data History {
  recorded_on: Day,
  last_review: Day? = none,
  open_incident: Day? = none,
  open_exposure: OpenExposure? = none,
}

pub type Trigger = first_review | periodic_review | incident | subcontractor_incident
pub Trigger is Json

// `exposed_to` is the incident's id, if the trigger is a subcontractor's. `contract_months` is the
// contract's interval, if that set the date.
pub data Due {
  on: Date,
  trigger: Trigger,
  counted_from: Date,
  exposed_to: Text? = none,
  contract_months: ContractMonths? = none,
}

// A review can still be done on the day that it's due.
pub fn Due.is_overdue(self, today: Date) -> Bool {
  claim result == (today > @on)

  @on < today
}

// Returns when a firm with this history is due for review, if it's in this tier. An `interval`
// takes the place of the tier's months.
pub fn due_at(tier: Tier, history: History, interval: ContractMonths? = none) -> Due {
  claim never panics
  claim history.last_review is none
    or history.last_review is some(day)
      and day.plus_months(interval else tier.months) is some(end)
      and result.on <= end
  claim history.last_review is not none
    or history.recorded_on.plus_days(tier.notice_days) is some(end) and result.on <= end
  claim history.open_incident is none
    or history.open_incident is some(day)
      and day.plus_days(tier.notice_days) is some(end)
      and result.on <= end
  claim history.open_exposure is none
    or history.open_exposure is some(open)
      and open.date.plus_days(tier.notice_days) is some(end)
      and result.on <= end

  // It's no earlier than it has to be, and says which of those set it.
  claim match result.trigger {
    :first_review => history.last_review is none and result.counted_from == history.recorded_on
    :periodic_review => history.last_review == result.counted_from
    :incident => history.open_incident == result.counted_from
    :subcontractor_incident => history.open_exposure?.date == result.counted_from
  }

  claim result.exposed_to
    == if result.trigger is :subcontractor_incident {
      history.open_exposure?.incident
    } else {
      none
    }

  claim result.contract_months == if result.trigger is :periodic_review { interval } else { none }
  claim result.on
    == if result.trigger is :periodic_review {
      result.counted_from.plus_months(interval else tier.months)
    } else {
      result.counted_from.plus_days(tier.notice_days)
    }

  var due = if history.last_review is some(day) {
    periodic_review(day, tier, interval)
  } else {
    due_after(history.recorded_on, :first_review, tier)
  }

  if history.open_incident is some(day) {
    urgent = due_after(day, :incident, tier)
    if urgent.on < due.on { due = urgent }
  }

  if history.open_exposure is some(open) {
    urgent = due_after(open.date, :subcontractor_incident, tier)
    if urgent.on < due.on { due = Due { ..urgent, exposed_to: open.incident } }
  }

  due
}

fn periodic_review(reviewed: Day, tier: Tier, interval: ContractMonths?) -> Due {
  months = interval else tier.months
  on = reviewed.plus_months(months) else panic("a Day leaves room for a deadline")
  Due { on, trigger: :periodic_review, counted_from: reviewed, contract_months: interval }
}

// For each of the other triggers.
fn due_after(day: Day, trigger: Trigger, tier: Tier) -> Due {
  on = day.plus_days(tier.notice_days) else panic("a Day leaves room for a deadline")
  Due { on, trigger, counted_from: day }
}
