// Keeps each exposure's follow-up in step with the logs.
import ./exposure { Closers, FollowUp }
import ./rules
import ./state { changed_keys, State }

pub fn update(before: State, edit after: State) {
  open_new(before, edit after)
  end_withdrawn(before, edit after)
  for firm in rules.firms_logged(before, after) { find_closers(edit after, firm) }
}

fn open_new(before: State, edit after: State) {
  for (firm, incident) in changed_keys(before.exposures, after.exposures) {
    // If it isn't new, `State.rules` is about to refuse the change.
    if before.exposures.has((firm, incident)) { continue }
    incident_date = after.exposure_of(firm, incident).incident_date
    after.follow_ups.insert((incident, firm), FollowUp { incident_date })
  }
}

fn end_withdrawn(before: State, edit after: State) {
  for (source, incident) in changed_keys(before.log, after.log) {
    if after.log.get((source, incident))?.withdrawn is none { continue }
    for key in after.follow_ups.all().under(incident).keys() { after.follow_ups.remove(key) }
  }
}

// Works out anew which entry closes each of the firm's exposures, and saves the rows that differ.
fn find_closers(edit state: State, firm: Text) {
  if state.exposures.count_under(firm) == 0 { return }

  closers = Closers(state.entries_about(firm))
  for (_, incident) in state.exposures.all().under(firm).keys() {
    follow_up = state.follow_ups.get((incident, firm)) else continue
    closed_by = closers.first(incident, state.exposure_of(firm, incident))
    if closed_by == follow_up.closed_by { continue }
    state.follow_ups.put((incident, firm), FollowUp { ..follow_up, closed_by })
  }
}
