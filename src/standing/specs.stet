// The terms of the claims about standings. None of this runs.
part of standing

// Whether there's a deadline on or before this day.
pub spec fn is_due_by(deadline: Deadline?, day: Date) -> Bool {
  deadline is some(found) and found.due.on <= day
}

spec fn is_owed_by(owed: Owed?, day: Date) -> Bool { owed is some(found) and found.due.on <= day }

// Whether the firm really has or had the tier and the interval that this deadline names, and owes a
// review for them.
spec fn Standing.explains(self, deadline: Deadline) -> Bool {
  Deadline { due, reliance, lowered_on } = deadline
  if lowered_on is some(on) {
    return due.on < on and any lost in @lowerings {
      lost.reliance == reliance
        and lost.until == on
        and due == reliance.due(@history, lost.contract_months)
    }
  }

  (@reliance == reliance and due == reliance.due(@history, @contract_months))
    or any past in @lengthenings { past.explains(deadline, @history) }
}

// Whether the deadline is a periodic review that was overdue by this interval when it ended.
spec fn Lengthening.explains(self, deadline: Deadline, history: History) -> Bool {
  reviews_only = History { ..history, open_incident: none, open_exposure: none }
  deadline == Deadline { due: @reliance.due(reviews_only, @contract_months), reliance: @reliance }
    and deadline.due.trigger is :periodic_review
    and deadline.due.on < @until
}

// Whether a change from this reliance to that one lowers a firm's tier, or leaves it with none.
spec fn is_lower(from: Reliance, to: Reliance?) -> Bool {
  next = to else return true
  next.tier.months > from.tier.months
}

// Whether this remembers all that `was` did, and just what has happened since: at most one change
// of interval and then one of reliance, made today.
pub spec fn Standing.remembers(self, was: Standing, today: Date) -> Bool {
  lost = if was.reliance is some(from) and is_lower(from, @reliance) {
    some(Lowering { reliance: from, contract_months: @contract_months, until: today })
  } else {
    none
  }

  records_the_loss = if lost is some(lowering) { @lowerings.has(lowering) }
  invents_none = every lowering in @lowerings { was.lowerings.has(lowering) or lost == lowering }
  forgets_none = every earlier in was.lowerings {
    any kept in @lowerings {
      kept.reliance.tier == earlier.reliance.tier
        and kept.until >= earlier.until
        and kept.reliance.months(kept.contract_months)
          <= earlier.reliance.months(earlier.contract_months)
    }
  }

  records_the_loss and invents_none and forgets_none and @remembers_intervals(was, today)
}

// The same for old intervals. It doesn't go by the history, which a late entry may change.
spec fn Standing.remembers_intervals(self, was: Standing, today: Date) -> Bool {
  reliance = was.reliance else return @lengthenings == was.lengthenings
  if reliance.months(@contract_months) <= reliance.months(was.contract_months) {
    return @lengthenings == was.lengthenings
  }

  ended = Lengthening { reliance, contract_months: was.contract_months, until: today }
  invents_none = every past in @lengthenings { was.lengthenings.has(past) or past == ended }
  forgets_none = every earlier in was.lengthenings {
    @lengthenings.has(earlier)
      or (today >= earlier.until
        and reliance.months(was.contract_months)
          <= earlier.reliance.months(earlier.contract_months))
  }

  @lengthenings.has(ended) and invents_none and forgets_none
}
