// What each part of following up does.
part of follow_ups

// Whether `after` has the follow-ups of `before`, and has only added to its logs and its exposures.
pub spec fn is_later_than(after: State, before: State) -> Bool {
  after.log.has_same_origin(before.log)
    and after.exposures.has_same_origin(before.exposures)
    and identical(after.follow_ups, before.follow_ups)
    and logbook.only_grows(before.log, after.log)
    and every firm: Text, id: Text {
      if before.exposures.row((firm, id)) is not none {
        after.exposures.row((firm, id)) == before.exposures.row((firm, id))
      } else if after.exposures.row((firm, id)) is some(exposure) {
        logbook.entry_at(after.log, exposure.source, id) is not none
      }
    }
}

pub spec fn only_follows_up(was: State, now: State) -> Bool {
  identical(now, State { ..was, follow_ups: now.follow_ups })
    and now.follow_ups.has_same_origin(was.follow_ups)
}

// Whether the exposure has a follow-up that's open, and should be.
spec fn is_opened(state: State, firm: Text, id: Text) -> Bool {
  max(firm.size, id.size) <= Size.max_items()
    and state.exposures.row((firm, id)) is some(exposure)
    and state.follow_ups.row((id, firm)) is some(follow_up)
    and follow_up.incident_date == exposure.incident_date
    and follow_up.closed_by is none
    and is_first_closer(state.log, firm, id, exposure, none)
}

spec fn only_ends_withdrawn(was: State, now: State) -> Bool {
  every firm: Text, id: Text {
    now.follow_ups.row((id, firm)) == was.follow_ups.row((id, firm))
      or (now.follow_ups.row((id, firm)) is none
        and was.exposures.row((firm, id)) is some(exposure)
        and was.log.row((exposure.source, id))?.withdrawn is not none)
  }
}

// Whether this entry has no follow-ups left, if it has been withdrawn.
spec fn is_ended(state: State, source: Text, id: Text) -> Bool {
  max(source.size, id.size) > Size.max_items() or every firm: Text {
    if state.log.row((source, id))?.withdrawn is not none
        and state.exposures.row((firm, id))?.source == source {
      state.follow_ups.row((id, firm)) is none
    }
  }
}

spec fn differs_in_closers(was: State, now: State) -> Bool {
  every firm: Text, id: Text {
    now.follow_ups.row((id, firm))?.incident_date == was.follow_ups.row((id, firm))?.incident_date
  }
}

spec fn has_its_closer(state: State, firm: Text, id: Text) -> Bool {
  if max(firm.size, id.size) > Size.max_items() { return true }
  exposure = state.exposures.row((firm, id)) else return true
  follow_up = state.follow_ups.row((id, firm)) else return true
  is_first_closer(state.log, firm, id, exposure, follow_up.closed_by)
}
