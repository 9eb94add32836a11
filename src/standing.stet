// Where one firm stands, and when that makes its next review due.
import json { Json }
import time { Date }
import server/store
import ./policy { Tier }

// Why a firm has its tier. `service` is the most critical of those that rely on it, and `chain` has
// the firms from that service's supplier down to this one.
pub data Reliance { tier: Tier, service: Text, criticality: Tier, chain: List<Text> }

// A day that has come. The limit leaves room in the calendar for a deadline after it.
pub type Day = Date where it.year < 9_990, "can't be in the future"

pub fn day_of(now: Moment) -> Day {
  Day.of(time.date(now)) else panic("the clock is thousands of years fast")
}

// Another firm's major incident, by its date and its entry's id.
pub data OpenExposure { date: Day, incident: Text }

// The days that deadlines count from. `open_incident` is that of the earliest incident that no
// review has covered. `open_exposure` is the earliest too, and in a tie the one that was logged
// first.
pub data History {
  recorded_on: Day,
  last_review: Day? = none,
  open_incident: Day? = none,
  open_exposure: OpenExposure? = none,
}

pub type Trigger = first_review | periodic_review | incident | subcontractor_incident
pub Trigger is Json

// `exposed_to` is the incident's id, if the trigger is a subcontractor's.
pub data Due { on: Date, trigger: Trigger, counted_from: Date, exposed_to: Text? = none }

// A review can still be done on the day that it's due.
pub fn Due.is_overdue(self, today: Date) -> Bool {
  claim result == (today > @on)

  @on < today
}

// Returns when a firm with this history is due for review, if it's in this tier.
pub fn due_at(tier: Tier, history: History) -> Due {
  claim never panics
  claim history.last_review is none
    or history.last_review is some(day)
      and day.plus_months(tier.months) is some(end)
      and result.on <= end
  claim history.last_review is not none
    or history.recorded_on.plus_days(tier.notice_days) is some(end) and result.on <= end
  claim history.open_incident is none
    or history.open_incident is some(day)
      and day.plus_days(tier.notice_days) is some(end)
      and result.on <= end
  claim history.open_exposure is none
    or history.open_exposure is some(open)
      and open.date.plus_days(tier.notice_days) is some(end)
      and result.on <= end

  // It's no earlier than it has to be, and says which of those set it.
  claim match result.trigger {
    :first_review => history.last_review is none and result.counted_from == history.recorded_on
    :periodic_review => history.last_review == result.counted_from
    :incident => history.open_incident == result.counted_from
    :subcontractor_incident => history.open_exposure?.date == result.counted_from
  }

  claim result.exposed_to
    == if result.trigger is :subcontractor_incident {
      history.open_exposure?.incident
    } else {
      none
    }

  claim result.on
    == if result.trigger is :periodic_review {
      result.counted_from.plus_months(tier.months)
    } else {
      result.counted_from.plus_days(tier.notice_days)
    }

  var due = if history.last_review is some(day) {
    due_after(day, :periodic_review, tier)
  } else {
    due_after(history.recorded_on, :first_review, tier)
  }

  if history.open_incident is some(day) {
    urgent = due_after(day, :incident, tier)
    if urgent.on < due.on { due = urgent }
  }

  if history.open_exposure is some(open) {
    urgent = due_after(open.date, :subcontractor_incident, tier)
    if urgent.on < due.on { due = Due { ..urgent, exposed_to: open.incident } }
  }

  due
}

fn due_after(day: Day, trigger: Trigger, tier: Tier) -> Due {
  on = match trigger {
    :periodic_review => day.plus_months(tier.months)
    :first_review | :incident | :subcontractor_incident => day.plus_days(tier.notice_days)
  }

  Due { on: on else panic("a Day leaves room for a deadline"), trigger, counted_from: day }
}

pub proof fn a_higher_tier_is_never_due_later(lower: Tier, higher: Tier, history: History) {
  require lower.rank <= higher.rank
  claim due_at(higher, history).on <= due_at(lower, history).on
}

// A tier that the firm lost, and the day that it did.
pub data Lowering { from: Reliance, on: Date }

// No deadline is stored. It's worked out from these facts, so it comes out right even when a review
// or an incident is logged late. `reliance` is none while no service relies on the firm.
pub type Standing {
  pub history: History,
  pub readonly reliance: Reliance? = none,
  pub readonly lowerings: List<Lowering> = [],
}

pub Standing is store.Row

pub fn Standing.new(recorded_on: Day) -> Standing {
  claim result.history
    == History { recorded_on, last_review: none, open_incident: none, open_exposure: none }
  claim result.reliance is none and result.lowerings.is_empty()

  Standing { history: History { recorded_on } }
}

// Losing the last service is a lowering, and a firm never forgets all of those.
pub fn Standing.was_ever_relied_on(self) -> Bool {
  @reliance is not none or not @lowerings.is_empty()
}

// `lowered_on` is set if `reliance` has ended, and the review was already overdue by then.
pub data Deadline { due: Due, reliance: Reliance, lowered_on: Date? = none }

// Whether there's a deadline on or before this day.
pub spec fn is_due_by(deadline: Deadline?, day: Date) -> Bool {
  deadline is some(found) and found.due.on <= day
}

// Whether the firm really has or had the tier that this deadline names, and owes a review for it.
spec fn Standing.explains(self, deadline: Deadline) -> Bool {
  deadline.due == due_at(deadline.reliance.tier, @history)
    and if deadline.lowered_on is some(on) {
      deadline.due.on < on and @lowerings.has(Lowering { from: deadline.reliance, on })
    } else {
      @reliance == deadline.reliance
    }
}

// Returns the earliest review that the firm owes, or none if it owes none.
pub fn Standing.deadline(self) -> Deadline? {
  claim never panics
  claim if @reliance is some(current) { is_due_by(result, due_at(current.tier, @history).on) }
  claim every lowering in @lowerings {
    missed = due_at(lowering.from.tier, @history).on
    missed >= lowering.on or is_due_by(result, missed)
  }

  claim if result is some(deadline) { @explains(deadline) }

  var earliest =
    @reliance.map(reliance => Deadline { due: due_at(reliance.tier, @history), reliance })
  for lowering in @lowerings {
    due = due_at(lowering.from.tier, @history)
    if not due.is_overdue(lowering.on) { continue }
    if earliest is some(found) and found.due.on <= due.on { continue }
    earliest = Deadline { due, reliance: lowering.from, lowered_on: lowering.on }
  }

  earliest
}

// Whether a change from this reliance to that one lowers a firm's tier, or leaves it with none.
spec fn is_lower(from: Reliance, to: Reliance?) -> Bool {
  to is none or to is some(next) and next.tier.months > from.tier.months
}

// Whether this remembers all that `was` did, and just what has happened since: at most one change
// of reliance, made today.
pub spec fn Standing.remembers(self, was: Standing, today: Date) -> Bool {
  lost = if was.reliance is some(from) and is_lower(from, @reliance) {
    some(Lowering { from, on: today })
  } else {
    none
  }

  records_the_loss = if lost is some(lowering) { @lowerings.has(lowering) }
  invents_none = every lowering in @lowerings { was.lowerings.has(lowering) or lost == lowering }
  forgets_none = every earlier in was.lowerings {
    any kept in @lowerings {
      kept.from.tier == earlier.from.tier and kept.on >= earlier.on
    }
  }

  records_the_loss and invents_none and forgets_none
}

pub fn Standing.set_reliance(edit self, take reliance: Reliance?, today: Date) {
  claim @reliance == old reliance and @history == old @history
  claim @remembers(old self, today)

  // A review that's overdue stays due, and no later than it was.
  claim if (old self).deadline() is some(owed) and owed.due.on < today {
    is_due_by(@deadline(), owed.due.on)
  }

  if @reliance is some(from) and (reliance?.tier.rank else 0) < from.tier.rank {
    // This lowering holds whatever an earlier one from the same tier did, so the list stays short.
    @lowerings.retain(earlier => earlier.from.tier != from.tier or earlier.on > today)
    @lowerings.push(Lowering { from, on: today })
  }

  @reliance = reliance
}

// No change of reliance hides an overdue review, even one that only comes to light afterward, when
// a late entry or a withdrawal gives the firm another history.
pub proof fn a_late_entry_finds_what_was_overdue(
  was: Standing,
  now: Standing,
  today: Date,
  history: History,
) {
  require now.remembers(was, today)
  claim if Standing { ..was, history }.deadline() is some(owed) and owed.due.on < today {
    is_due_by(Standing { ..now, history }.deadline(), owed.due.on)
  }
}

// Nor does a change of exposures, so long as the one that made the review due, if any, still
// counts.
pub proof fn an_overdue_review_lasts_as_long_as_its_cause(
  was: Standing,
  now: Standing,
  today: Date,
  owed: Deadline,
) {
  require now.remembers(was, today), was.deadline() == owed, owed.due.on < today
  require now.history == History { ..was.history, open_exposure: now.history.open_exposure }
  require owed.due.exposed_to is none
    or now.history.open_exposure is some(open) and open.date <= owed.due.counted_from
  claim is_due_by(now.deadline(), owed.due.on)

  prove due_at(owed.reliance.tier, now.history).on <= owed.due.on
  prove is_due_by(Standing { ..was, history: now.history }.deadline(), owed.due.on)

  a_late_entry_finds_what_was_overdue(was, now, today, now.history)
}
