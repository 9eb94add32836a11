// Keeps each exposure's follow-up in step with the logs.
part proofs/follow_ups

import ./changes { changed_keys }
import ./exposure { Closers, FollowUp }
import ./fallout { is_followed_up }
import ./logbook { is_first_closer }
import ./rules
import ./state { State }

pub fn update(before: State, edit after: State) {
  claim only_follows_up(old after, after)
  claim if is_followed_up(before) and is_later_than(old after, before) { is_followed_up(after) }
  claim if identical(after.log, before.log) and identical(after.exposures, before.exposures) {
    identical(after, old after)
  }

  open_new(before, edit after)
  end_withdrawn(before, edit after)
  spec unclosed = after
  logged = rules.firms_logged(before, after)
  for firm in logged {
    invariant only_follows_up(unclosed, after) and differs_in_closers(unclosed, after)
    invariant every other: Text, id: Text {
      if logged.has(other) and not _rest.has(other) {
        has_its_closer(after, other, id)
      } else {
        after.follow_ups.row((id, other)) == unclosed.follow_ups.row((id, other))
      }
    }

    find_closers(edit after, firm)
  }

  prove every firm: Text, id: Text {
    if is_followed_up(before) and is_later_than(old after, before) {
      has_its_closer(after, firm, id)
    }
  } by {
    if not logged.has(firm)
        and before.exposures.row((firm, id)) is some(exposure)
        and before.follow_ups.row((id, firm)) is some(follow_up) {
      logbook.the_same_entries_close_alike(
        before.log, after.log, firm, id, exposure, follow_up.closed_by,
      )
    }
  }
}

fn open_new(before: State, edit after: State) {
  claim only_follows_up(old after, after)
  claim if after.exposures.has_same_origin(before.exposures) {
    every firm: Text, id: Text {
      if before.exposures.row((firm, id)) is none and after.exposures.row((firm, id)) is not none {
        is_opened(after, firm, id)
      } else {
        after.follow_ups.row((id, firm)) == (old after).follow_ups.row((id, firm))
      }
    }
  }

  changed = changed_keys(before.exposures, after.exposures)
  for (firm, incident) in changed {
    invariant every other: Text, id: Text {
      if changed.has((other, id))
          and not _rest.has((other, id))
          and before.exposures.row((other, id)) is none {
        is_opened(after, other, id)
      } else {
        after.follow_ups.row((id, other)) == (old after).follow_ups.row((id, other))
      }
    }

    // If it isn't new, `State.rules` is about to refuse the change.
    if before.exposures.has((firm, incident)) { continue }
    exposure = after.exposure_of(firm, incident)
    if after.has_entry_after(firm, exposure.began) { panic("a new id comes after every entry's") }

    after.follow_ups.insert((incident, firm), FollowUp { incident_date: exposure.incident_date })
  }
}

fn end_withdrawn(before: State, edit after: State) {
  claim only_follows_up(old after, after) and only_ends_withdrawn(old after, after)
  claim if after.log.has_same_origin(before.log) {
    every source: Text, id: Text {
      if before.log.row((source, id)) != after.log.row((source, id)) { is_ended(after, source, id) }
    }
  }

  changed = changed_keys(before.log, after.log)
  for (source, incident) in changed {
    invariant every key: (Text, Text) {
      if changed.has(key) and not _rest.has(key) { is_ended(after, key.0, key.1) }
    }

    if after.log.get((source, incident))?.withdrawn is not none {
      end(edit after, source, incident)
    }
  }
}

fn end(edit state: State, source: Text, incident: Text) {
  proved require state.log.row((source, incident))?.withdrawn is not none
  claim only_follows_up(old state, state) and only_ends_withdrawn(old state, state)
  claim is_ended(state, source, incident)

  keys = state.follow_ups.all().under(incident).keys()
  for at, (_, firm) in keys {
    invariant only_follows_up(old state, state) and only_ends_withdrawn(old state, state)
    invariant every done in 0..at {
      state.exposures.row((keys[done].1, incident))?.source != source
        or state.follow_ups.row(keys[done]) is none
    }

    // No two entries share an id, but a proof doesn't know that.
    if state.exposure_of(firm, incident).source == source {
      state.follow_ups.remove((incident, firm))
    }
  }
}

// Works out anew which entry closes each of the firm's exposures, and saves the rows that differ.
fn find_closers(edit state: State, firm: Text) {
  claim only_follows_up(old state, state) and differs_in_closers(old state, state)
  claim every id: Text { has_its_closer(state, firm, id) }
  claim every other: Text, id: Text {
    other == firm or state.follow_ups.row((id, other)) == (old state).follow_ups.row((id, other))
  }

  keys = state.exposures.all().under(firm).keys()
  if keys.is_empty() { return }

  closers = Closers(state.entries_about(firm))
  for at, (_, incident) in keys {
    invariant every done in 0..at { has_its_closer(state, firm, keys[done].1) }

    follow_up = state.follow_ups.get((incident, firm)) else continue
    closed_by = closers.first(incident, state.exposure_of(firm, incident))
    if closed_by == follow_up.closed_by { continue }
    state.follow_ups.put((incident, firm), FollowUp { ..follow_up, closed_by })
  }
}
