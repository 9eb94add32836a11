// Where one firm stands, and when that makes its next review due.
import json { Json }
import time { Date }
import server/store
import ./policy { ContractMonths, Tier }

// Why a firm has its tier. `service` is the most critical of those that rely on it, and `chain` has
// the firms from that service's supplier down to this one.
pub data Reliance { tier: Tier, service: Text, criticality: Tier, chain: List<Text> }

// A day that has come. The limit leaves room in the calendar for a deadline after it.
pub type Day = Date where it.year < 9_990, "can't be in the future"

pub fn day_of(now: Moment) -> Day {
  Day.of(time.date(now)) else panic("the clock is thousands of years fast")
}

// Another firm's major incident, by its date and its entry's id.
pub data OpenExposure { date: Day, incident: Text }

// The days that deadlines count from. `open_incident` is that of the earliest incident that no
// review has covered. `open_exposure` is the earliest too, and in a tie the one that was logged
// first.
pub data History {
  recorded_on: Day,
  last_review: Day? = none,
  open_incident: Day? = none,
  open_exposure: OpenExposure? = none,
}

pub type Trigger = first_review | periodic_review | incident | subcontractor_incident
pub Trigger is Json

// `exposed_to` is the incident's id, if the trigger is a subcontractor's. `contract_months` is the
// contract's interval, if that set the date.
pub data Due {
  on: Date,
  trigger: Trigger,
  counted_from: Date,
  exposed_to: Text? = none,
  contract_months: ContractMonths? = none,
}

// A review can still be done on the day that it's due.
pub fn Due.is_overdue(self, today: Date) -> Bool {
  claim result == (today > @on)

  @on < today
}

// Returns when a firm with this history is due for review, if it's in this tier. An `interval`
// takes the place of the tier's months.
pub fn due_at(tier: Tier, history: History, interval: ContractMonths? = none) -> Due {
  claim never panics
  claim history.last_review is none
    or history.last_review is some(day)
      and day.plus_months(interval else tier.months) is some(end)
      and result.on <= end
  claim history.last_review is not none
    or history.recorded_on.plus_days(tier.notice_days) is some(end) and result.on <= end
  claim history.open_incident is none
    or history.open_incident is some(day)
      and day.plus_days(tier.notice_days) is some(end)
      and result.on <= end
  claim history.open_exposure is none
    or history.open_exposure is some(open)
      and open.date.plus_days(tier.notice_days) is some(end)
      and result.on <= end

  // It's no earlier than it has to be, and says which of those set it.
  claim match result.trigger {
    :first_review => history.last_review is none and result.counted_from == history.recorded_on
    :periodic_review => history.last_review == result.counted_from
    :incident => history.open_incident == result.counted_from
    :subcontractor_incident => history.open_exposure?.date == result.counted_from
  }

  claim result.exposed_to
    == if result.trigger is :subcontractor_incident {
      history.open_exposure?.incident
    } else {
      none
    }

  claim result.contract_months == if result.trigger is :periodic_review { interval } else { none }
  claim result.on
    == if result.trigger is :periodic_review {
      result.counted_from.plus_months(interval else tier.months)
    } else {
      result.counted_from.plus_days(tier.notice_days)
    }

  var due = if history.last_review is some(day) {
    periodic_review(day, tier, interval)
  } else {
    due_after(history.recorded_on, :first_review, tier)
  }

  if history.open_incident is some(day) {
    urgent = due_after(day, :incident, tier)
    if urgent.on < due.on { due = urgent }
  }

  if history.open_exposure is some(open) {
    urgent = due_after(open.date, :subcontractor_incident, tier)
    if urgent.on < due.on { due = Due { ..urgent, exposed_to: open.incident } }
  }

  due
}

fn periodic_review(reviewed: Day, tier: Tier, interval: ContractMonths?) -> Due {
  months = interval else tier.months
  on = reviewed.plus_months(months) else panic("a Day leaves room for a deadline")
  Due { on, trigger: :periodic_review, counted_from: reviewed, contract_months: interval }
}

// For each of the other triggers.
fn due_after(day: Day, trigger: Trigger, tier: Tier) -> Due {
  on = day.plus_days(tier.notice_days) else panic("a Day leaves room for a deadline")
  Due { on, trigger, counted_from: day }
}

// Returns when a firm that's relied on like this is due for review, under that contract.
pub fn Reliance.due(self, history: History, contract_months: ContractMonths?) -> Due {
  due_at(@tier, history, policy.allowed_interval(@tier, contract_months))
}

// Returns the months between such a firm's periodic reviews.
fn Reliance.months(self, contract_months: ContractMonths?) -> Int {
  policy.allowed_interval(@tier, contract_months) else @tier.months
}

pub proof fn a_higher_tier_is_never_due_later(lower: Tier, higher: Tier, history: History) {
  require lower.rank <= higher.rank
  claim due_at(higher, history).on <= due_at(lower, history).on
}

pub proof fn no_contract_outranks_the_tier(
  reliance: Reliance,
  history: History,
  contract_months: ContractMonths?,
) {
  claim reliance.due(history, contract_months).on <= due_at(reliance.tier, history).on
}

// A tier that the firm lost, the day that it did, and its contract's interval then.
pub data Lowering { from: Reliance, on: Date, contract_months: ContractMonths? = none }

// Whether this is from the same tier, and holds every review that the other does.
fn Lowering.replaces(self, other: Lowering) -> Bool {
  @from.tier == other.from.tier
    and @on >= other.on
    and @from.months(@contract_months) <= other.from.months(other.contract_months)
}

// The interval and the reliance that a firm had until this day, when a change to its contract
// lengthened the time between its reviews.
pub data Lengthening { from: ContractMonths?, reliance: Reliance, on: Date }

// Whether this holds every review that the other does.
fn Lengthening.replaces(self, other: Lengthening) -> Bool {
  @on >= other.on and @reliance.months(@from) <= other.reliance.months(other.from)
}

// Returns the periodic review that was overdue by then, if one was.
fn Lengthening.missed(self, history: History) -> Deadline? {
  interval = policy.allowed_interval(@reliance.tier, @from)
  due = periodic_review(try history.last_review, @reliance.tier, interval)
  if due.is_overdue(@on) { Deadline { due, reliance: @reliance } } else { none }
}

// No deadline is stored. It's worked out from these facts, so it comes out right even when a review
// or an incident is logged late. `reliance` is none while no service relies on the firm.
pub type Standing {
  pub history: History,
  pub readonly reliance: Reliance? = none,
  pub readonly lowerings: List<Lowering> = [],
  pub readonly contract_months: ContractMonths? = none,
  pub readonly lengthenings: List<Lengthening> = [],
}

pub Standing is store.Row {
  version = 2

  fn upgrade(take old: StandingV1) -> Standing {
    Standing {
      history: old.history,
      reliance: old.reliance,
      lowerings: old.lowerings,
      contract_months: old.contract_months,
      lengthenings: if old.lengthening is some(kept) { [kept] } else { [] },
    }
  }
}

// A standing as earlier releases saved it.
data StandingV1 {
  history: History,
  reliance: Reliance? = none,
  lowerings: List<Lowering> = [],
  contract_months: ContractMonths? = none,
  lengthening: Lengthening? = none,
}

pub StandingV1 is store.Row

pub fn Standing.new(recorded_on: Day) -> Standing {
  claim result.history
    == History { recorded_on, last_review: none, open_incident: none, open_exposure: none }
  claim result.reliance is none and result.lowerings.is_empty()
  claim result.contract_months is none and result.lengthenings.is_empty()

  Standing { history: History { recorded_on } }
}

// Losing the last service is a lowering, and a firm never forgets all of those.
pub fn Standing.was_ever_relied_on(self) -> Bool {
  @reliance is not none or not @lowerings.is_empty()
}

// `lowered_on` is set if the review is kept because it was overdue when `reliance` ended. It isn't
// for one that's kept from before a longer interval.
pub data Deadline { due: Due, reliance: Reliance, lowered_on: Date? = none }

// Whether there's a deadline on or before this day.
pub spec fn is_due_by(deadline: Deadline?, day: Date) -> Bool {
  deadline is some(found) and found.due.on <= day
}

// Whether the review that was owed, if any, is still due, and no later.
spec fn keeps(deadline: Deadline?, owed: Deadline?) -> Bool {
  if owed is some(review) { is_due_by(deadline, review.due.on) }
}

// Whether the firm really has or had the tier and the interval that this deadline names, and owes a
// review for them.
spec fn Standing.explains(self, deadline: Deadline) -> Bool {
  Deadline { due, reliance, lowered_on } = deadline
  if lowered_on is some(on) {
    return due.on < on and any lost in @lowerings {
      lost.from == reliance
        and lost.on == on
        and due == reliance.due(@history, lost.contract_months)
    }
  }

  (@reliance == reliance and due == reliance.due(@history, @contract_months))
    or any past in @lengthenings { past.explains(deadline, @history) }
}

// Whether the deadline is a periodic review that was overdue by this interval when it ended.
spec fn Lengthening.explains(self, deadline: Deadline, history: History) -> Bool {
  reviews_only = History { ..history, open_incident: none, open_exposure: none }
  deadline == Deadline { due: @reliance.due(reviews_only, @from), reliance: @reliance }
    and deadline.due.trigger is :periodic_review
    and deadline.due.on < @on
}

// Returns the earliest review that was overdue when one of these intervals ended. In a tie, the
// last of them explains it.
fn first_missed(lengthenings: [Lengthening], history: History) -> Deadline? {
  claim never panics
  claim every past in lengthenings { keeps(result, past.missed(history)) }
  claim if result is some(deadline) {
    any past in lengthenings { past.explains(deadline, history) }
  }

  var earliest: Deadline? = none
  for at, past in lengthenings {
    invariant every done in 0..at { keeps(earliest, lengthenings[done].missed(history)) }

    missed = past.missed(history) else continue
    if earliest is some(found) and found.due.on < missed.due.on { continue }
    earliest = missed
  }

  earliest
}

// Returns the earliest review that the firm owes, or none if it owes none.
pub fn Standing.deadline(self) -> Deadline? {
  claim never panics
  claim if @reliance is some(current) {
    is_due_by(result, current.due(@history, @contract_months).on)
  }

  claim every lowering in @lowerings {
    missed = lowering.from.due(@history, lowering.contract_months).on
    missed >= lowering.on or is_due_by(result, missed)
  }

  claim every past in @lengthenings { keeps(result, past.missed(@history)) }
  claim if result is some(deadline) { @explains(deadline) }

  var earliest =
    @reliance.map(reliance => Deadline { due: reliance.due(@history, @contract_months), reliance })
  for at, lowering in @lowerings {
    invariant every done in 0..at {
      lost = @lowerings[done]
      missed = lost.from.due(@history, lost.contract_months).on
      missed >= lost.on or is_due_by(earliest, missed)
    }

    due = lowering.from.due(@history, lowering.contract_months)
    if not due.is_overdue(lowering.on) { continue }
    if earliest is some(found) {
      wins_a_tie = found.lowered_on is some(on) and on <= lowering.on
      if found.due.on < due.on or (found.due.on == due.on and not wins_a_tie) { continue }
    }

    earliest = Deadline { due, reliance: lowering.from, lowered_on: lowering.on }
  }

  missed = first_missed(@lengthenings, @history) else return earliest
  if earliest is some(found) and found.due.on <= missed.due.on { earliest } else { missed }
}

// Whether a change from this reliance to that one lowers a firm's tier, or leaves it with none.
spec fn is_lower(from: Reliance, to: Reliance?) -> Bool {
  next = to else return true
  next.tier.months > from.tier.months
}

// Whether this remembers all that `was` did, and just what has happened since: at most one change
// of interval and then one of reliance, made today.
pub spec fn Standing.remembers(self, was: Standing, today: Date) -> Bool {
  lost = if was.reliance is some(from) and is_lower(from, @reliance) {
    some(Lowering { from, on: today, contract_months: @contract_months })
  } else {
    none
  }

  records_the_loss = if lost is some(lowering) { @lowerings.has(lowering) }
  invents_none = every lowering in @lowerings { was.lowerings.has(lowering) or lost == lowering }
  forgets_none = every earlier in was.lowerings {
    any kept in @lowerings {
      kept.from.tier == earlier.from.tier
        and kept.on >= earlier.on
        and kept.from.months(kept.contract_months) <= earlier.from.months(earlier.contract_months)
    }
  }

  records_the_loss and invents_none and forgets_none and @remembers_intervals(was, today)
}

// The same for old intervals. It doesn't go by the history, which a late entry may change.
spec fn Standing.remembers_intervals(self, was: Standing, today: Date) -> Bool {
  reliance = was.reliance else return @lengthenings == was.lengthenings
  if reliance.months(@contract_months) <= reliance.months(was.contract_months) {
    return @lengthenings == was.lengthenings
  }

  ended = Lengthening { from: was.contract_months, reliance, on: today }
  invents_none = every past in @lengthenings { was.lengthenings.has(past) or past == ended }
  forgets_none = every earlier in was.lengthenings {
    @lengthenings.has(earlier)
      or (today >= earlier.on
        and reliance.months(was.contract_months) <= earlier.reliance.months(earlier.from))
  }

  @lengthenings.has(ended) and invents_none and forgets_none
}

pub fn Standing.set_reliance(edit self, take reliance: Reliance?, today: Date) {
  claim @reliance == old reliance and @history == old @history
  claim @contract_months == old @contract_months
  claim @remembers(old self, today)

  // A review that's overdue stays due, and no later than it was.
  claim if (old self).deadline() is some(owed) and owed.due.on < today {
    is_due_by(@deadline(), owed.due.on)
  }

  if @reliance is some(from) and (reliance?.tier.rank else 0) < from.tier.rank {
    lowering = Lowering { from, on: today, contract_months: @contract_months }
    @lowerings.retain(earlier => not lowering.replaces(earlier))  // This keeps the list short.
    @lowerings.push(lowering)
  }

  @reliance = reliance
}

pub fn Standing.set_contract_months(edit self, months: ContractMonths?, today: Date) {
  claim self == Standing { ..old self, contract_months: months, lengthenings: @lengthenings }
  claim @remembers(old self, today)

  // A review that's overdue stays due, and no later than it was.
  claim if (old self).deadline() is some(owed) and owed.due.on < today {
    is_due_by(@deadline(), owed.due.on)
  }

  // A firm that no service relies on gains no deadline.
  claim if @reliance is none and (old self).deadline() is none { @deadline() is none }

  from = replace(edit @contract_months, months)
  reliance = @reliance else return
  if reliance.months(months) <= reliance.months(from) { return }

  // Even if no review looks overdue today, a late entry or a withdrawal may show that one was.
  lengthening = Lengthening { from, reliance, on: today }
  @lengthenings.retain(earlier => not lengthening.replaces(earlier))
  @lengthenings.push(lengthening)
}

// No change of interval or reliance hides an overdue review, even one that only comes to light
// afterward, when a late entry or a withdrawal gives the firm another history.
pub proof fn a_late_entry_finds_what_was_overdue(
  was: Standing,
  now: Standing,
  today: Date,
  history: History,
) {
  require now.remembers(was, today)
  claim if Standing { ..was, history }.deadline() is some(owed) and owed.due.on < today {
    is_due_by(Standing { ..now, history }.deadline(), owed.due.on)
  }
}

// Nor does a change of exposures, so long as the one that made the review due, if any, still
// counts.
pub proof fn an_overdue_review_lasts_as_long_as_its_cause(
  was: Standing,
  now: Standing,
  today: Date,
  owed: Deadline,
) {
  require now.remembers(was, today), was.deadline() == owed, owed.due.on < today
  require now.history == History { ..was.history, open_exposure: now.history.open_exposure }
  require owed.due.exposed_to is none
    or now.history.open_exposure is some(open) and open.date <= owed.due.counted_from
  claim is_due_by(now.deadline(), owed.due.on)

  prove is_due_by(Standing { ..was, history: now.history }.deadline(), owed.due.on)

  a_late_entry_finds_what_was_overdue(was, now, today, now.history)
}
